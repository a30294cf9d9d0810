// Reckons how far the shrine is from each piece of ground, to steer the search for a way. It allows
// for currents and doors but not for beasts, and nothing rests on its being right.
import ./grid { Direction, Grid, Spot }
import ./page { Page }
import ./parchment { Age, age_count }
import ./traces

// Fewer scrapes always count as nearer, however many steps they take.
pub data Distance { scrapes: Size, steps: Size }
Distance is Ordered

// One map's ground on one cell.
type Footing { spot: Spot, age: Age }

pub type Bearings { distances: [Grid<Distance?>; age_count] }

// Returns none if the shrine seems out of reach from where she stands, with the scrapes she has.
pub fn Bearings.from_pilgrim(self, page: Page) -> Distance? {
  distance = try @distances[page.wear.at(page.pilgrim)].at(page.pilgrim)
  if distance.scrapes <= page.scrapes_left { distance } else { none }
}

// Works back from the shrine by Dijkstra's search. It uses only ground that could be read on
// `asked`, which is this page or an earlier state of it.
pub fn Bearings.new(page: Page, asked: Page) -> Bearings {
  var distances = [Grid.filled<Distance?>(none); age_count], waiting = Heap<(Distance, Footing)>()
  for spot in grid.all_spots {
    if page.ground(spot) == :shrine and page.age_at(spot) is some(age) {
      waiting.push((Distance { scrapes: 0, steps: 0 }, Footing { spot, age }), is_nearer)
      distances[Int(age)].set(spot, Distance { scrapes: 0, steps: 0 })
    }
  }

  while waiting.pop(is_nearer) is some((distance, to)) {
    if distances[Int(to.age)].at(to.spot) != distance { continue }

    for_each_approach(page, to, (from, scrapes) => {
      further = Distance { scrapes: distance.scrapes + scrapes, steps: distance.steps + 1 }
      if further.scrapes > page.scrapes_left { return }
      if distances[Int(from.age)].at(from.spot) is some(known) and known <= further { return }
      if not traces.shows(asked, from.age, from.spot) { return }

      distances[Int(from.age)].set(from.spot, further)
      waiting.push((further, from), is_nearer)
    })
  }

  Bearings { distances }
}

fn is_nearer(a: (Distance, Footing), b: (Distance, Footing)) -> Bool { a.0 < b.0 }

// Visits each footing from which she could come straight to this one, with the scrapes it takes.
fn for_each_approach(page: Page, to: Footing, visit: fn(Footing, Size)) {
  // An open door sets her down on its twin, and never on itself.
  if twin_of(page, to) is some(twin) {
    if is_exposed(page, to) { for_each_step_onto(page, twin, visit) }
    if is_exposed(page, twin) { return }
  }

  for_each_step_onto(page, to, visit)
}

fn for_each_step_onto(page: Page, to: Footing, visit: fn(Footing, Size)) {
  layers = Int(to.age) - page.wear.at(to.spot)
  for side in Direction.all {
    spot = to.spot.next(side) else continue
    if page.parchment.terrain(to.age, to.spot) == :river(side) { continue }

    for age in Age.all[page.wear.at(spot)..] {
      if not page.parchment.terrain(age, spot).bears_pilgrim() { continue }

      // To leave a river in midstream, she'd first have to dam it with a scrape.
      from = Footing { spot, age }
      visit(from, layers + if carried_to(page, from) is some(next) and next != to { 1 } else { 0 })
    }
  }
}

fn is_exposed(page: Page, footing: Footing) -> Bool {
  page.wear.at(footing.spot) == Int(footing.age)
}

// Returns none unless this is a door whose twin is still on the page.
fn twin_of(page: Page, door: Footing) -> Footing? {
  :door(spot) = page.parchment.terrain(door.age, door.spot) else return none
  is_left = page.wear.at(spot) <= Int(door.age)
    and page.parchment.terrain(door.age, spot) == :door(door.spot)
  if is_left { Footing { spot, age: door.age } } else { none }
}

// Returns the next cell that a current would take her to from here.
fn carried_to(page: Page, from: Footing) -> Footing? {
  :river(flow) = page.parchment.terrain(from.age, from.spot) else return none
  next = Footing { spot: try from.spot.next(flow), age: from.age }
  if is_exposed(page, next) and page.ground(next.spot) is some(:river(_)) { next } else { none }
}
