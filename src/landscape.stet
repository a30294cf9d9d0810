// Draws four unrelated maps, and wears a few patches through them. It takes no care that they can
// be crossed.
import random { Rng }
import ./grid { Direction, Grid, Spot }
import ./page { Depth }
import ./parchment { Age, Parchment, Terrain }

// A page that's still being drawn.
pub data Landscape {
  parchment: Parchment,
  wear: Grid<Depth>,
  // Each map as it was before anything was cleared, all lake, forest and crag.
  wilds: Parchment,
}

const wild_terrains: List<Terrain> = [:lake, :forest, :crag]
const regions_per_map = 9
const worn_patches = 4

pub fn Landscape.new(edit rng: Rng) -> Landscape {
  wilds = draw_wilds(edit rng)
  var land = Landscape { parchment: wilds, wear: Grid.filled<Depth>(0), wilds }
  for age in Age.all {
    land.settle(edit rng, age)
    land.vary_ink(edit rng, age)
  }

  for _ in 0..worn_patches { land.wear_patch(edit rng) }
  land
}

// Each cell takes the terrain of the nearest region's center.
fn draw_wilds(edit rng: Rng) -> Parchment {
  var wilds = Parchment.filled(:lake)
  for age in Age.all {
    centers = List.filled_by(regions_per_map, _ => any_spot(edit rng))
    for spot in grid.all_spots {
      region = centers.find_min_by(center => squared_distance(center, spot))
        else panic("a map has regions")
      wilds.draw(age, spot, wild_terrains[region % wild_terrains.size])
    }
  }

  wilds
}

// The newest map has the most open ground. The older ones are worth scraping for their roads.
fn Landscape.settle(edit self, edit rng: Rng, age: Age) {
  (meadows, orchards) = if age is :surveyors { (8, 1) } else { (2, 3) }
  for _ in 0..meadows { @cover(age, blob(edit rng, any_spot(edit rng), 2), :meadow) }
  for _ in 0..orchards { @cover(age, blob(edit rng, any_spot(edit rng), 1), :orchard) }

  @draw_river(age, wander(edit rng, Spot { x: rng.below(grid.width), y: 0 }, :south))
  if age is :surveyors { return }

  road = wander(edit rng, Spot { x: rng.below(grid.width), y: grid.height - 1 }, :north)
  @cover(age, road, :road)
  (cell, gate) = (any_spot(edit rng), any_spot(edit rng))
  if cell != gate {
    @draw_prison(age, cell)
    @draw_door(age, cell, gate)
  }
}

// Roads, rivers and doors were mostly drawn with a full pen, and the ground between them less
// often.
fn Landscape.vary_ink(edit self, edit rng: Rng, age: Age) {
  for spot in grid.all_spots {
    chance = if @parchment.terrain(age, spot).is_landmark() { 0.9 } else { 0.55 }
    if rng.chance(chance) { @parchment.ink_heavily(age, spot) }
  }
}

// The patch is deepest in its middle.
fn Landscape.wear_patch(edit self, edit rng: Rng) {
  center = any_spot(edit rng)
  depth = Depth(rng.between(1, 2))
  @wear_down(blob(edit rng, center, 1), depth)
  @wear_down(blob(edit rng, center, 0), depth + 1)
}

pub fn Landscape.cover(edit self, age: Age, spots: [Spot], terrain: Terrain) {
  for spot in spots { @parchment.draw(age, spot, terrain) }
}

// Puts back the lake, forest or crag that was first drawn there.
pub fn Landscape.overgrow(edit self, age: Age, spot: Spot) {
  @parchment.draw(age, spot, @wilds.terrain(age, spot))
}

pub fn Landscape.wear_down(edit self, spots: [Spot], depth: Depth) {
  for spot in spots { @wear.set(spot, depth) }
}

// The river flows along `course`, and ends beside its last cell, which is left as it was.
pub fn Landscape.draw_river(edit self, age: Age, course: [Spot]) {
  for i in 1..course.size {
    @parchment.draw(age, course[i - 1], :river(course[i - 1].directions_to(course[i])[0]))
  }
}

// Whether the water that leaves this cell comes round to it again.
pub fn Landscape.flows_back_to(self, age: Age, source: Spot) -> Bool {
  var at = source
  for _ in 0..grid.cell_count {
    :river(flow) = @parchment.terrain(age, at) else return false
    at = at.next(flow) else return false
    if at == source { return true }
  }

  false
}

// A yard of three cells by three, with a wall around it.
pub fn Landscape.draw_prison(edit self, age: Age, center: Spot) {
  @cover(age, square(center, 2), :wall)
  @cover(age, square(center, 1), :meadow)
}

pub fn Landscape.draw_door(edit self, age: Age, one: Spot, other: Spot) {
  @parchment.draw(age, one, :door(other))
  @parchment.draw(age, other, :door(one))
}

pub fn any_spot(edit rng: Rng) -> Spot {
  Spot { x: rng.below(grid.width), y: rng.below(grid.height) }
}

fn squared_distance(a: Spot, b: Spot) -> Int { (a.x - b.x).pow(2) + (a.y - b.y).pow(2) }

pub fn square(center: Spot, radius: Int) -> List<Spot> {
  var spots = List<Spot>()
  for dy in -radius..=radius {
    for dx in -radius..=radius {
      if grid.spot_at(center.x + dx, center.y + dy) is some(spot) { spots.push(spot) }
    }
  }

  spots
}

// A disk with a ragged rim, which reaches up to a cell past `radius`.
pub fn blob(edit rng: Rng, center: Spot, radius: Int) -> List<Spot> {
  square(center, radius + 1).filter(
    spot => squared_distance(center, spot) <= rng.between(radius.pow(2), (radius + 1).pow(2))
  )
}

// A winding line from `from` to the edge of the page. It goes two cells forward between swerves, so
// it never runs alongside itself.
pub fn wander(edit rng: Rng, from: Spot, heading: Direction, max_swerve: Int = 2) -> List<Spot> {
  var line: List<Spot> = [from], at = from
  loop {
    for _ in 0..2 {
      at = at.next(heading) else return line
      line.push(at)
    }

    side = if rng.chance(0.5) { heading.clockwise() } else { heading.clockwise().opposite() }
    for _ in 0..rng.between(0, max_swerve) {
      next = at.next(side) else break
      if next.next(side) is none { break }  // A swerve stays off the page's outermost cells.
      at = next
      line.push(at)
    }
  }
}
