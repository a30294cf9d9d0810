// The rules of a turn, as terms for the claims in page.stet and app.stet. None of this is built.
// It's written apart from the code that it judges, and calls none of that code's helpers, so that
// one slip can't change both.
import ./grid { Direction, Grid, Spot }
import ./page { Beast, Depth, Move, Page, Report }
import ./parchment { Age, Parchment, Terrain }

// What the map on top has there, or none at a hole.
pub spec fn on_top(parchment: Parchment, wear: Grid<Depth>, spot: Spot) -> Terrain? {
  match wear.at(spot) {
    0 => parchment.terrain(:surveyors, spot)
    1 => parchment.terrain(:kings, spot)
    2 => parchment.terrain(:monks, spot)
    3 => parchment.terrain(:giants, spot)
    else => none
  }
}

// Whether one of these beasts is awake on that cell.
pub spec fn is_held(beasts: [Beast], wear: Grid<Depth>, spot: Spot) -> Bool {
  any beast in beasts { beast.spot == spot and Int(beast.age) == wear.at(spot) }
}

pub spec fn report_of(page: Page, move: Move) -> Report {
  if page.outcome != :walking { return :refused(:page_over) }

  match move {
    :step(direction) => report_of_step(page, direction)
    :face(_) => :faced
    :scrape => report_of_scrape(page)
    :wait => :waited
  }
}

spec fn report_of_step(page: Page, direction: Direction) -> Report {
  target = page.pilgrim.next(direction) else return :refused(:edge)
  ground = on_top(page.parchment, page.wear, target) else return :refused(:page_over)
  match ground {
    :lake | :forest | :crag | :wall => :refused(:blocked(ground))
    :river(flow) if target.next(flow) == page.pilgrim => :refused(:upstream)
    _ if is_held(page.beasts, page.wear, target) => :refused(:beast_there)
    :door(twin) if leads_back(page, twin, target) => :used_door
    else => :walked
  }
}

// Whether `twin` shows the other end of `door`, on the same map.
spec fn leads_back(page: Page, twin: Spot, door: Spot) -> Bool {
  page.wear.at(twin) == page.wear.at(door)
    and on_top(page.parchment, page.wear, twin) == :door(door)
}

spec fn report_of_scrape(page: Page) -> Report {
  target = page.pilgrim.next(page.facing) else return :refused(:edge)
  if is_held(page.beasts, page.wear, target) { return :refused(:beast_there) }
  if page.scrapes_left > 0 { :scraped } else { :refused(:no_scrapes_left) }
}

// Whether she can begin to scrape `spot`, the cell ahead, down to this map.
pub spec fn can_delve(page: Page, spot: Spot, age: Age) -> Bool {
  report_of(page, :scrape) == :scraped
    and page.wear.at(spot) < Int(age) <= page.wear.at(spot) + page.scrapes_left
}

// She has reached that map, or else a beast or a river has stopped her short of it.
pub spec fn is_delve_over(page: Page, spot: Spot, age: Age) -> Bool {
  is_stopped = page.outcome == :caught
    or is_held(page.beasts, page.wear, spot)
    or page.pilgrim.next(page.facing) != spot
  page.wear.at(spot) == Int(age) or (page.wear.at(spot) < Int(age) and is_stopped)
}

// Where a step leaves her, before any river has carried her.
pub spec fn end_of_step(page: Page, direction: Direction) -> Spot {
  target = page.pilgrim.next(direction) else return page.pilgrim
  match (report_of_step(page, direction), on_top(page.parchment, page.wear, target)) {
    (:walked, _) => target
    (:used_door, some(:door(twin))) => twin
    else => page.pilgrim
  }
}

// Where she is, and the direction that she faces.
pub spec data Stance { spot: Spot, facing: Direction }

// Where a ride of at most `cells` sets her down.
pub spec fn carried(parchment: Parchment, wear: Grid<Depth>, from: Stance, cells: Int) -> Stance {
  decreases cells

  if cells > 0
      and on_top(parchment, wear, from.spot) is some(:river(flow))
      and from.spot.next(flow) is some(next)
      and wear.at(next) == wear.at(from.spot)
      and on_top(parchment, wear, next) is some(:river(_)) {
    carried(parchment, wear, Stance { spot: next, facing: flow }, cells - 1)
  } else {
    from
  }
}

// She acts, and then a river carries her. `wear` is as her act left it, so a scrape that breaks a
// dam sets her moving in the same turn.
pub spec fn stance_after(page: Page, move: Move, wear: Grid<Depth>) -> Stance {
  acted = match move {
    :step(facing) if page.outcome == :walking => Stance { spot: end_of_step(page, facing), facing }
    :face(facing) if page.outcome == :walking => Stance { spot: page.pilgrim, facing }
    else => Stance { spot: page.pilgrim, facing: page.facing }
  }

  if goes_on(page, move) { carried(page.parchment, wear, acted, grid.cell_count) } else { acted }
}

// Whether the rivers and the beasts get their turn. They don't if her move took no time, or has
// already won the page or torn it.
pub spec fn goes_on(page: Page, move: Move) -> Bool {
  match (report_of(page, move), move) {
    (:faced | :refused(_), _) => false
    (:scraped, _) =>
      page.pilgrim.next(page.facing) is some(target) and page.wear.at(target) < Int(Age.giants)
    (_, :step(direction)) =>
      on_top(page.parchment, page.wear, end_of_step(page, direction)) != :shrine
    else => true
  }
}

// Each beast has stayed, or has gone one step between two exposed cells of its own age.
pub spec fn follow_their_age(before: [Beast], after: [Beast], wear: Grid<Depth>) -> Bool {
  after.size == before.size and every i in 0..before.size {
    (from, to, depth) = (before[i].spot, after[i].spot, Int(before[i].age))
    is_one_step = (from.x - to.x).abs() + (from.y - to.y).abs() == 1
    after[i].age == before[i].age
      and (to == from or (is_one_step and wear.at(from) == depth and wear.at(to) == depth))
  }
}

// Only a beast that was crouched has moved.
pub spec fn have_warned(before: [Beast], after: [Beast]) -> Bool {
  after.size == before.size
    and every i in 0..before.size { before[i].is_crouched or after[i].spot == before[i].spot }
}

// Each beast that's exposed has sprung, or is crouched to.
pub spec fn have_stirred(before: [Beast], after: [Beast], wear: Grid<Depth>) -> Bool {
  after.size == before.size and every i in 0..before.size {
    if wear.at(before[i].spot) == Int(before[i].age) {
      after[i].is_crouched or after[i].spot != before[i].spot
    }
  }
}

// The beasts from `first` on take their turns in order, until one of them has her.
pub spec fn hunted(
  parchment: Parchment,
  wear: Grid<Depth>,
  beasts: [Beast],
  pilgrim: Spot,
  first: Int,
) -> [Beast] {
  decreases beasts.size - first

  if first < 0 or first >= beasts.size or is_held(beasts, wear, pilgrim) { return beasts }

  moved = beast_after(parchment, wear, beasts, pilgrim, beasts[first])
  hunted(parchment, wear, beasts.with_item_at(first, moved), pilgrim, first + 1)
}

// A covered beast sleeps. An exposed one crouches, and in its next turn springs one cell closer to
// her: across the longer gap if it can, and east or west in a tie. If both directions are shut, it
// stays crouched.
spec fn beast_after(
  parchment: Parchment,
  wear: Grid<Depth>,
  beasts: [Beast],
  pilgrim: Spot,
  beast: Beast,
) -> Beast {
  if wear.at(beast.spot) != Int(beast.age) { return beast }

  if beast.is_crouched and spring_of(parchment, wear, beasts, pilgrim, beast) is some(spot) {
    Beast { ..beast, spot, is_crouched: false }
  } else {
    Beast { ..beast, is_crouched: true }
  }
}

pub spec fn spring_of(
  parchment: Parchment,
  wear: Grid<Depth>,
  beasts: [Beast],
  pilgrim: Spot,
  beast: Beast,
) -> Spot? {
  (dx, dy) = (pilgrim.x - beast.spot.x, pilgrim.y - beast.spot.y)
  across = if dx == 0 {
    none
  } else {
    landing(parchment, wear, beasts, beast, if dx > 0 { :east } else { :west })
  }

  along = if dy == 0 {
    none
  } else {
    landing(parchment, wear, beasts, beast, if dy > 0 { :south } else { :north })
  }

  if dx.abs() >= dy.abs() { across else along } else { along else across }
}

// The cell in that direction, if it's exposed dry land of the beast's own age with no beast on it.
spec fn landing(
  parchment: Parchment,
  wear: Grid<Depth>,
  beasts: [Beast],
  beast: Beast,
  direction: Direction,
) -> Spot? {
  spot = try beast.spot.next(direction)
  is_open = wear.at(spot) == Int(beast.age)
    and on_top(parchment, wear, spot) is some(:meadow | :orchard | :road)
    and not is_held(beasts, wear, spot)
  if is_open { spot } else { none }
}
