// The four maps that have been drawn on a page, one over another. They never change during play.
import ./grid { Direction, Grid, Spot }

// Newest first, so an age's position is the number of layers that cover it on an unworn page.
pub table Age | title: Str  | beast: Str {
  surveyors   | "Surveyors" | "hound"
  kings       | "Kings"     | "lion"
  monks       | "Monks"     | "bear"
  giants      | "Giants"    | "wyrm"
}

pub const age_count = 4

pub type Terrain =
  | meadow
  | orchard
  | road
  | shrine
  | river(flow: Direction)
  | door(twin: Spot)
  | lake
  | forest
  | crag
  | wall

pub table Terrain.noun(self) -> Str {
  :meadow   => "meadow"
  :orchard  => "orchard"
  :road     => "road"
  :shrine   => "shrine"
  :river(_) => "river"
  :door(_)  => "door"
  :lake     => "lake"
  :forest   => "forest"
  :crag     => "crag"
  :wall     => "wall"
}

pub table Terrain.bears_pilgrim(self) -> Bool {
  :meadow or :orchard or :road or :shrine or :river(_) or :door(_) => true
  :lake or :forest or :crag or :wall                               => false
}

pub fn Terrain.is_landmark(self) -> Bool { self is :road | :river(_) | :door(_) }

pub fn Terrain.bears_beast(self) -> Bool { self is :meadow | :orchard | :road }

pub type Parchment { maps: [Grid<Terrain>; age_count], heavy_ink: [Grid<Bool>; age_count] }

pub fn Parchment.filled(terrain: Terrain) -> Parchment {
  Parchment { maps: [Grid.filled(terrain); age_count], heavy_ink: [Grid.filled(false); age_count] }
}

pub fn Parchment.terrain(self, age: Age, spot: Spot) -> Terrain { @maps[Int(age)].at(spot) }

// Returns the other end of this map's door, however worn the page is. It's none if there's no door
// here, or if its twin has been drawn over and doesn't lead back.
pub fn Parchment.twin_of(self, age: Age, spot: Spot) -> Spot? {
  :door(twin) = @terrain(age, spot) else return none
  if @terrain(age, twin) == :door(spot) { twin } else { none }
}

pub fn Parchment.draw(edit self, age: Age, spot: Spot, terrain: Terrain) {
  @maps[Int(age)].set(spot, terrain)
}

pub fn Parchment.has_heavy_ink(self, age: Age, spot: Spot) -> Bool { @heavy_ink[Int(age)].at(spot) }

pub fn Parchment.ink_heavily(edit self, age: Age, spot: Spot) {
  @heavy_ink[Int(age)].set(spot, true)
}
