// Reckons how far the shrine is from each piece of ground, to steer the search for a way. It allows
// for currents but not for beasts. A wrong distance can make the search miss a way, but never lie.
import ./grid { Direction, Grid, Spot }
import ./page { Page }
import ./parchment { Age, age_count }
import ./traces

// Fewer scrapes always count as nearer, however many steps they take.
pub data Distance { scrapes: Size, steps: Size }
Distance is Ordered

// One map's ground on one cell.
type Footing { spot: Spot, age: Age }

// For each cell, the maps on which she could stand there, and which can be read.
pub type OpenGround = Grid<[Bool; age_count]>

pub fn open_ground(page: Page) -> OpenGround {
  var found = Grid.filled([false; age_count])
  for spot in grid.all_spots {
    for depth, age in Age.all {
      found.rows[spot.y][spot.x][depth] =
        page.parchment.terrain(age, spot).bears_pilgrim() and traces.shows(page, age, spot)
    }
  }

  found
}

pub type Bearings { distances: [Grid<Distance?>; age_count] }

// Returns none if the shrine seems out of reach from where she stands, with the scrapes she has.
pub fn Bearings.from_pilgrim(self, page: Page) -> Distance? {
  distance = try @distances[page.wear.at(page.pilgrim)].at(page.pilgrim)
  if distance.scrapes <= page.scrapes_left { distance } else { none }
}

// Whether a scrape of this cell, which is beside her, may leave fewer still to make. It may if it
// dams a river, or if ground below it is on a cheapest way.
pub fn Bearings.favor_scraping(self, page: Page, spot: Spot) -> Bool {
  now = @from_pilgrim(page) else return false
  page.ground(spot) is some(:river(_)) or Age.all[page.wear.at(spot) + 1..].any(age => {
    below = Footing { spot, age }
    spare = now.scrapes - (Int(age) - page.wear.at(spot))
    @is_within(below, spare)
      or (remaining_twin(page, below) is some(twin)
        and is_exposed(page, twin)
        and @is_within(twin, spare))
  })
}

fn Bearings.is_within(self, footing: Footing, scrapes: Int) -> Bool {
  @distances[Int(footing.age)].at(footing.spot) is some(distance) and distance.scrapes <= scrapes
}

// Works back from the shrine by Dijkstra's search. `open` is from this page or an earlier state of
// it, so ink that has only just come to show can be left out.
pub fn Bearings.new(page: Page, open: OpenGround) -> Bearings {
  var distances = [Grid.filled<Distance?>(none); age_count], waiting = Heap<(Distance, Footing)>()
  for spot in grid.all_spots {
    if page.ground(spot) == :shrine and page.age_at(spot) is some(age) {
      waiting.push((Distance { scrapes: 0, steps: 0 }, Footing { spot, age }), is_nearer)
      distances[Int(age)].set(spot, Distance { scrapes: 0, steps: 0 })
    }
  }

  while waiting.pop(is_nearer) is some((distance, to)) {
    if distances[Int(to.age)].at(to.spot) != distance { continue }

    for_each_approach(page, open, to, (from, scrapes) => {
      further = Distance { scrapes: distance.scrapes + scrapes, steps: distance.steps + 1 }
      if further.scrapes > page.scrapes_left { return }
      if distances[Int(from.age)].at(from.spot) is some(known) and known <= further { return }

      distances[Int(from.age)].set(from.spot, further)
      waiting.push((further, from), is_nearer)
    })
  }

  Bearings { distances }
}

fn is_nearer(a: (Distance, Footing), b: (Distance, Footing)) -> Bool { a.0 < b.0 }

// Visits each footing from which she could come straight to this one, with the scrapes it takes.
fn for_each_approach(page: Page, open: OpenGround, to: Footing, visit: fn(Footing, Size)) {
  // An open door is no hindrance, since she can usually step back through it, or scrape it shut.
  if is_exposed(page, to)
      and remaining_twin(page, to) is some(twin)
      and open.at(twin.spot)[Int(twin.age)] {
    for_each_step_onto(page, open, twin, visit)
  }

  for_each_step_onto(page, open, to, visit)
}

fn for_each_step_onto(page: Page, open: OpenGround, to: Footing, visit: fn(Footing, Size)) {
  layers = Int(to.age) - page.wear.at(to.spot)
  for side in Direction.all {
    spot = to.spot.next(side) else continue
    if page.parchment.terrain(to.age, to.spot) == :river(side) { continue }

    for age in Age.all[page.wear.at(spot)..] {
      if not open.at(spot)[Int(age)] { continue }

      // To leave a river in midstream, she'd first have to dam it with a scrape.
      from = Footing { spot, age }
      visit(from, layers + if carried_to(page, from) is some(next) and next != to { 1 } else { 0 })
    }
  }
}

fn is_exposed(page: Page, footing: Footing) -> Bool {
  page.wear.at(footing.spot) == Int(footing.age)
}

// Returns none unless this is a door whose twin is still on the page.
fn remaining_twin(page: Page, door: Footing) -> Footing? {
  spot = try page.parchment.twin_of(door.age, door.spot)
  if page.wear.at(spot) <= Int(door.age) { Footing { spot, age: door.age } } else { none }
}

// Returns the next cell that a current would take her to from here.
fn carried_to(page: Page, from: Footing) -> Footing? {
  :river(flow) = page.parchment.terrain(from.age, from.spot) else return none
  next = Footing { spot: try from.spot.next(flow), age: from.age }
  if is_exposed(page, next) and page.ground(next.spot) is some(:river(_)) { next } else { none }
}
