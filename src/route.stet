// Lays a route across a landscape from west to east, and redraws the maps to fit it. The route is
// stretches of the newest map's meadow, with a crossing through an older map between each two.
import random { Rng }
import ./grid { Spot }
import ./landscape { Landscape, blob, wander }
import ./page { Beast, Depth }
import ./parchment { Age, Terrain }

// What a crossing takes her through.
pub table Feature | length: Int {
  road            | 5
  orchard         | 3
  river           | 9
  door            | 8
  lair            | 5
  den             | 6
}

pub data Crossing { feature: Feature, age: Age }

// A cell that she stands on. `worn` layers are gone from it when the page begins.
pub data Foothold {
  spot: Spot,
  age: Age,
  terrain: Terrain,
  worn: Depth = 0,
  has_beast: Bool = false,
}

// From her start to the shrine.
pub data Route { footholds: List<Foothold> }

pub fn Route.start(self) -> Spot { @footholds[0].spot }

// Returns the cell of each scrape that the route needs, in order.
pub fn Route.scrapes(self) -> List<Spot> {
  @footholds.flat_map(hold => List.filled(Int(hold.age) - hold.worn, hold.spot))
}

pub fn Route.beasts(self) -> List<Beast> {
  @footholds.filter(hold => hold.has_beast).map(hold => Beast { age: hold.age, spot: hold.spot })
}

const min_meadow_length = 2

// Returns none if the line that it drew is too short for these crossings.
pub fn lay(edit rng: Rng, edit land: Landscape, crossings: [Crossing]) -> Route? {
  start = Spot { x: 1, y: rng.between(2, grid.height - 3) }
  line = wander(edit rng, start, :east, max_swerve: 6).filter(spot => spot.x < grid.width - 1)
  meadow_cells = line.size - crossings.sum(crossing => crossing.feature.length)
  meadow_lengths = try share_out(edit rng, meadow_cells, crossings.size + 1)

  var footholds = List<Foothold>(), at = 0
  for i, length in meadow_lengths {
    for spot in line[at..at + length] {
      footholds.push(Foothold { spot, age: :surveyors, terrain: :meadow })
    }

    land.cover(:surveyors, blob(edit rng, line[at + length / 2], 1), :meadow)
    at += length
    crossing = crossings.get(i) else break
    end = at + crossing.feature.length
    footholds.append(draw_crossing(edit rng, edit land, crossing, line[at..=end]))
    at = end
  }

  // The footholds go in last, since the scenery of one crossing may lie across another.
  for hold in footholds { draw_foothold(edit land, hold) }
  for age in Age.all { land.cover(age, [line[line.size - 1]], :shrine) }
  Route { footholds }
}

// Rivers that were drawn across each other can meet head on or make a ring, and would never set her
// down. This ends each such loop in a lake, on a cell that the route doesn't need.
pub fn end_circling_rivers(edit land: Landscape, route: Route) {
  for age in Age.all {
    for spot in grid.all_spots {
      if land.flows_back_to(age, spot)
          and not route.footholds.any(hold => hold.spot == spot and hold.age == age) {
        land.cover(age, [spot], :lake)
      }
    }
  }
}

fn share_out(edit rng: Rng, cells: Int, meadows: Int) -> List<Int>? {
  if cells < meadows * min_meadow_length { return none }

  var lengths = List.filled(meadows, min_meadow_length)
  for _ in meadows * min_meadow_length..cells { lengths[rng.below(meadows)] += 1 }
  lengths
}

// Every layer that she has to scrape off is one that she couldn't have crossed, and the one that
// she needs shows through them.
fn draw_foothold(edit land: Landscape, hold: Foothold) {
  for age in Age.all[..Int(hold.age)] { land.overgrow(age, hold.spot) }
  land.cover(hold.age, [hold.spot], hold.terrain)
  land.parchment.ink_heavily(hold.age, hold.spot)
  land.wear_down([hold.spot], hold.worn)
}

// Draws a crossing's scenery, and returns its footholds. `line` ends with the meadow after it.
fn draw_crossing(
  edit rng: Rng,
  edit land: Landscape,
  crossing: Crossing,
  line: [Spot],
) -> List<Foothold> {
  cells = line[..line.size - 1]
  match crossing.feature {
    :road => draw_road(edit rng, edit land, crossing.age, cells)
    :orchard => draw_orchard(edit rng, edit land, crossing.age, cells)
    :river => draw_river(edit rng, edit land, crossing.age, line)
    :door => draw_door(edit land, crossing.age, cells[0], cells[cells.size - 1])
    :lair => draw_lair(edit rng, edit land, crossing.age, cells)
    :den => draw_den(edit rng, edit land, crossing.age, cells)
  }
}

// The road runs on past both ends of the crossing, so the traces don't give away which part to use.
// An old road would cost too much to uncover, so the middle of it is worn down to one layer.
fn draw_road(edit rng: Rng, edit land: Landscape, age: Age, cells: [Spot]) -> List<Foothold> {
  land.cover(age, wander(edit rng, cells[0], :west).first_items(9), :road)
  land.cover(age, wander(edit rng, cells[cells.size - 1], :east).first_items(9), :road)

  thin = Depth(Int(age) - 1)
  patch = blob(edit rng, cells[cells.size / 2], 1)
  land.wear_down(patch, thin)
  cells.map(spot => Foothold {
    spot,
    age,
    terrain: :road,
    worn: if patch.has(spot) { thin } else { 0 },
  })
}

fn draw_orchard(edit rng: Rng, edit land: Landscape, age: Age, cells: [Spot]) -> List<Foothold> {
  land.cover(age, blob(edit rng, cells[cells.size / 2], 1), :orchard)
  cells.map(spot => Foothold { spot, age, terrain: :orchard })
}

// The river lies exposed, but for the cell where she steps in and one dam along the way.
fn draw_river(edit rng: Rng, edit land: Landscape, age: Age, line: [Spot]) -> List<Foothold> {
  land.draw_river(age, wander(edit rng, line[0], :north).reversed())
  land.draw_river(age, wander(edit rng, line[line.size - 1], :south))

  dam = rng.between(3, line.size - 4)
  var footholds = List<Foothold>()
  for i, spot in line[..line.size - 1] {
    worn = if i == 0 { 0 } else if i == dam { Int(age) - 1 } else { Int(age) }
    if worn == Int(age) { land.wear_down(blob(edit rng, spot, 0), Depth(worn)) }
    flow = spot.directions_to(line[i + 1])[0]
    footholds.push(Foothold { spot, age, terrain: :river(flow), worn: Depth(worn) })
  }

  footholds
}

// She has to find the door in a covered prison. Its twin lies exposed, further along the route.
fn draw_door(edit land: Landscape, age: Age, door: Spot, twin: Spot) -> List<Foothold> {
  land.draw_prison(age, door)
  land.cover(age, landscape.square(twin, 1), :wall)
  land.wear_down(landscape.square(twin, 1), Depth(Int(age)))
  [
    Foothold { spot: door, age, terrain: :door(twin) },
    Foothold { spot: twin, age, terrain: :door(door), worn: Depth(Int(age)) },
  ]
}

// An exposed clearing, with a beast awake in it and room to lure it aside.
fn draw_lair(edit rng: Rng, edit land: Landscape, age: Age, cells: [Spot]) -> List<Foothold> {
  middle = cells[cells.size / 2]
  draw_clearing(edit rng, edit land, age, middle)
  cells.map(spot => Foothold {
    spot,
    age,
    terrain: :meadow,
    worn: Depth(Int(age)),
    has_beast: spot == middle,
  })
}

// The exit from this clearing has a beast asleep under it. She has to wake it, and slip past.
fn draw_den(edit rng: Rng, edit land: Landscape, age: Age, cells: [Spot]) -> List<Foothold> {
  draw_clearing(edit rng, edit land, age, cells[cells.size - 4])
  cells.map(spot => {
    has_beast = spot == cells[cells.size - 1]
    worn = Depth(if has_beast { Int(age) - 1 } else { Int(age) })
    Foothold { spot, age, terrain: :meadow, worn, has_beast }
  })
}

fn draw_clearing(edit rng: Rng, edit land: Landscape, age: Age, center: Spot) {
  clearing = blob(edit rng, center, 2)
  land.cover(age, clearing, :meadow)
  land.wear_down(clearing, Depth(Int(age)))
}
