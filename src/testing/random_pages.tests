// Draws pages at random, for tests of what seldom comes up in a book.
import random { Rng }
import /src/grid { Direction, Spot }
import /src/page { Beast, Depth, Page }
import /src/parchment { Age, Terrain }
import ./sketch { Drawing, at }

// Every terrain but a door and the shrine.
pub const scenery: List<Terrain> = [Terrain.meadow, :orchard, :road, :lake, :forest, :wall, :crag]
  + Direction.all.map(flow => Terrain.river(flow))

// A page with anything anywhere, and far more beasts and doors than a book has.
pub fn jumble(seed: u32) -> Page {
  var rng = random.new(seed), drawing = Drawing {}
  for spot in grid.all_spots {
    drawing.wear.set(spot, Depth(max(rng.between(-1, 3), 0)))
    for age in Age.all {
      draw_in_any_ink(edit rng, edit drawing, age, spot, any_scenery(edit rng))
    }
  }

  for age in Age.all {
    for ends in rng.sample(grid.all_spots, 16).chunks(2) { drawing.add_door(age, ends[0], ends[1]) }
  }

  [start, shrine] = rng.sample(grid.all_spots, 2) else panic("a page has two cells")
  for age in Age.all {
    settle(edit drawing, age, start, shrine, beds: rng.sample(grid.all_spots, 60))
  }

  drawing.page(start, 9)
}

// A page of four cells by three, which is small enough to play in every possible way.
pub fn nook(seed: u32) -> Page {
  var rng = random.new(seed), drawing = Drawing {}
  (spots, start, shrine) = (corner(4, 3), at(0, 0), at(3, 2))
  for spot in spots { drawing.wear.set(spot, Depth(max(rng.between(-2, 2), 0))) }
  for age in Age.all {
    for spot in spots {
      drawn = if rng.chance(0.2) { :meadow } else { any_scenery(edit rng) }

      // Rivers that only run east and south have ends, as a book's do.
      terrain = if drawn is :river(:north | :west) { :lake } else { drawn }
      draw_in_any_ink(edit rng, edit drawing, age, spot, terrain)
    }

    [door, twin, bed] = rng.sample(spots[1..spots.size - 1], 3) else panic("it has three cells")
    drawing.add_door(age, door, twin)
    settle(edit drawing, age, start, shrine, beds: [bed])
  }

  drawing.page(start, rng.below(3))
}

// A page of five cells by three, where she has to scrape across a lake with beasts about.
pub fn lair(seed: u32) -> Page {
  var rng = random.new(seed), drawing = Drawing {}
  (spots, start, shrine) = (corner(5, 3), at(0, 0), at(4, 2))
  for spot in spots {
    if rng.chance(0.3) { drawing.wear.set(spot, 1) }
    for age in Age.all {
      is_lake = spot.x == 3 and Int(age) <= 1 + rng.below(2)
      terrain: Terrain = if rng.chance(0.85) { :meadow } else { :river(:south) }
      drawing.parchment.draw(age, spot, if is_lake { :lake } else { terrain })
      drawing.parchment.ink_heavily(age, spot)
    }
  }

  for age in Age.all {
    settle(edit drawing, age, start, shrine, beds: rng.sample(spots[1..], 2))
  }

  drawing.page(start, 4)
}

// Returns the same page with her on this cell, or none if she can't stand there.
pub fn stood_on(page: Page, spot: Spot, allowance: Size = 9) -> Page? {
  if page.ground(spot)?.bears_pilgrim() != true or page.has_awake_beast(spot) { return none }

  Page.new(page.parchment, page.wear, page.beasts, spot, allowance)
}

pub fn without_beasts(page: Page) -> Page {
  Page.new(page.parchment, page.wear, [], page.pilgrim, page.scrapes_left)
}

fn corner(columns: Int, rows: Int) -> List<Spot> {
  grid.all_spots.filter(spot => spot.x < columns and spot.y < rows)
}

fn any_scenery(edit rng: Rng) -> Terrain { scenery[rng.below(scenery.size)] }

fn draw_in_any_ink(edit rng: Rng, edit drawing: Drawing, age: Age, spot: Spot, terrain: Terrain) {
  drawing.parchment.draw(age, spot, terrain)
  if rng.chance(0.5) { drawing.parchment.ink_heavily(age, spot) }
}

// Gives one map her start, the shrine, and a beast on each of `beds` that could have one.
fn settle(edit drawing: Drawing, age: Age, start: Spot, shrine: Spot, beds: [Spot]) {
  drawing.parchment.draw(age, start, :meadow)
  drawing.parchment.draw(age, shrine, :shrine)
  for spot in beds {
    is_bed =
      drawing.wear.at(spot) <= Int(age) and drawing.parchment.terrain(age, spot).bears_beast()
    if is_bed and spot != start { drawing.beasts.push(Beast { age, spot }) }
  }
}
