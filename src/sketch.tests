// Builds pages for tests, from a few characters for each map or at random.
import random
import ./grid { Direction, Grid, Spot }
import ./page { Beast, Depth, Move, Page }
import ./parchment { Age, Parchment, Terrain }

table terrain_for(mark: Char) -> Terrain {
  '.' or 'B' => :meadow
  'o'        => :orchard
  '='        => :road
  '+'        => :shrine
  '>'        => :river(:east)
  '<'        => :river(:west)
  'v'        => :river(:south)
  '~'        => :lake
  'f'        => :forest
  '#'        => :wall
  else       => :crag
}

// Each map is drawn from the top left corner, newest first, with a slash between its rows. All the
// rest is crag. The pilgrim starts in that corner. `worn` is drawn the same way, and has a digit
// for the layers that each cell has lost.
// Two Ds in one map are the ends of a door, and a B is a beast in a meadow.
pub fn sketch(maps: [Str], worn: Str = "", allowance: Size = 9) -> Page {
  var parchment = Parchment.filled(:crag), beasts = List<Beast>()
  for depth, map in maps {
    age = Age.all[depth]
    for (spot, mark) in marks(map) {
      parchment.draw(age, spot, terrain_for(mark))
      if mark == 'B' { beasts.push(Beast { age, spot }) }
    }

    if marks(map).filter(((_, mark)) => mark == 'D') is [(one, _), (other, _)] {
      parchment.draw(age, one, :door(other))
      parchment.draw(age, other, :door(one))
    }
  }

  var wear = Grid.filled<Depth>(0)
  for (spot, mark) in marks(worn) {
    wear.set(spot, Depth(mark.to_digit(10) else panic("no digit")))
  }

  Page.new(parchment, wear, beasts, at(0, 0), allowance)
}

// A page with anything anywhere, and far more beasts and doors than a book has.
pub fn jumble(seed: u32) -> Page {
  var rng = random.new(seed), parchment = Parchment.filled(:crag)
  var wear = Grid.filled<Depth>(0), beasts = List<Beast>()
  for spot in grid.all_spots {
    wear.set(spot, Depth(max(rng.between(-1, 3), 0)))
    for age in Age.all {
      parchment.draw(age, spot, scenery[rng.below(scenery.size)])
      if rng.chance(0.5) { parchment.ink_heavily(age, spot) }
    }
  }

  for age in Age.all {
    for ends in rng.sample(grid.all_spots, 16).chunks(2) {
      parchment.draw(age, ends[0], :door(ends[1]))
      parchment.draw(age, ends[1], :door(ends[0]))
    }
  }

  [start, shrine] = rng.sample(grid.all_spots, 2) else panic("a page has two cells")
  for age in Age.all {
    parchment.draw(age, start, :meadow)
    parchment.draw(age, shrine, :shrine)
    for spot in rng.sample(grid.all_spots, 60) {
      is_bed = wear.at(spot) <= Int(age) and parchment.terrain(age, spot).bears_beast()
      if is_bed and spot != start { beasts.push(Beast { age, spot }) }
    }
  }

  Page.new(parchment, wear, beasts, start, 9)
}

// A random page of four cells by three, which is small enough to play in every possible way.
pub fn nook(seed: u32) -> Page {
  var rng = random.new(seed), parchment = Parchment.filled(:crag)
  var wear = Grid.filled<Depth>(0), beasts = List<Beast>()
  spots = grid.all_spots.filter(spot => spot.x < 4 and spot.y < 3)
  (start, shrine) = (at(0, 0), at(3, 2))
  for spot in spots { wear.set(spot, Depth(max(rng.between(-2, 2), 0))) }
  for age in Age.all {
    for spot in spots {
      terrain = if rng.chance(0.2) { :meadow } else { scenery[rng.below(scenery.size)] }

      // Rivers that only run east and south have ends, as a book's do.
      parchment.draw(age, spot, if terrain is :river(:north | :west) { :lake } else { terrain })
      if rng.chance(0.5) { parchment.ink_heavily(age, spot) }
    }

    [door, twin, bed] = rng.sample(spots[1..spots.size - 1], 3) else panic("it has three cells")
    parchment.draw(age, door, :door(twin))
    parchment.draw(age, twin, :door(door))
    parchment.draw(age, start, :meadow)
    parchment.draw(age, shrine, :shrine)
    if wear.at(bed) <= Int(age) and parchment.terrain(age, bed).bears_beast() {
      beasts.push(Beast { age, spot: bed })
    }
  }

  Page.new(parchment, wear, beasts, start, rng.below(3))
}

// A random page of five cells by three, where she has to scrape across a lake with beasts about.
pub fn lair(seed: u32) -> Page {
  var rng = random.new(seed), parchment = Parchment.filled(:crag)
  var wear = Grid.filled<Depth>(0), beasts = List<Beast>()
  spots = grid.all_spots.filter(spot => spot.x < 5 and spot.y < 3)
  for spot in spots {
    if rng.chance(0.3) { wear.set(spot, 1) }
    for age in Age.all {
      is_lake = spot.x == 3 and Int(age) <= 1 + rng.below(2)
      terrain: Terrain = if rng.chance(0.85) { :meadow } else { :river(:south) }
      parchment.draw(age, spot, if is_lake { :lake } else { terrain })
      parchment.ink_heavily(age, spot)
    }
  }

  (start, shrine) = (at(0, 0), at(4, 2))
  for age in Age.all {
    parchment.draw(age, start, :meadow)
    parchment.draw(age, shrine, :shrine)
    for bed in rng.sample(spots[1..], 2) {
      if wear.at(bed) <= Int(age) and parchment.terrain(age, bed).bears_beast() {
        beasts.push(Beast { age, spot: bed })
      }
    }
  }

  Page.new(parchment, wear, beasts, start, 4)
}

// Plays the page in every way, and returns the fewest scrapes that win it. Unless `reads_all`, she
// stays off any ground that's too faint to read at first.
pub fn cheapest_win(first: Page, reads_all: Bool) -> Int? {
  var waiting: List<Page> = [first], seen = Set<(Grid<Depth>, Spot, List<Beast>)>()
  var costs = List<Int>()
  while waiting.pop() is some(page) {
    if not reads_all and is_faint(first, page, page.pilgrim) { continue }
    if page.outcome == :arrived { costs.push(first.scrapes_left - page.scrapes_left) }
    if page.outcome != :walking or not seen.add((page.wear, page.pilgrim, page.beasts)) { continue }

    for turn in "w d s a . W_ D_ S_ A_".words() {
      entered = if move_for(turn.char_list()[0]) is :step(way) {
        page.pilgrim.next(way)
      } else {
        none
      }

      if not reads_all and entered is some(spot) and is_faint(first, page, spot) { continue }
      waiting.push(after(page, turn))
    }
  }

  costs.min()
}

// Whether what's now exposed there was too faint to read at first.
pub fn is_faint(first: Page, now: Page, spot: Spot) -> Bool {
  depth = Int(now.wear.at(spot))
  depth - first.wear.at(spot) > 1 and not first.parchment.has_heavy_ink(Age.all[depth], spot)
}

// Every terrain but a door and the shrine.
pub const scenery: List<Terrain> =
  ".o=~f#^".char_list().map(terrain_for) + Direction.all.map(flow => Terrain.river(flow))

fn marks(map: Str) -> List<(Spot, Char)> {
  var found = List<(Spot, Char)>()
  for y, row in map.split('/').list() {
    for x, mark in row.char_list() { found.push((at(x, y), mark)) }
  }

  found
}

pub fn at(x: Int, y: Int) -> Spot { Spot { x, y } }

table move_for(key: Char) -> Move {
  'w'  => :step(:north)
  'd'  => :step(:east)
  's'  => :step(:south)
  'a'  => :step(:west)
  'W'  => :turn(:north)
  'D'  => :turn(:east)
  'S'  => :turn(:south)
  'A'  => :turn(:west)
  '.'  => :wait
  '_'  => :scrape
  else => panic("no such move")
}

// Plays the game's own keys for walking, facing and waiting, with _ for Space.
pub fn after(take page: Page, keys: Str) -> Page {
  for key in keys.chars { _ = page.play(move_for(key)) }
  page
}
