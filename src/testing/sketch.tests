// Builds a page from a few characters for each map, and plays moves on it.
import /src/book { Puzzle }
import /src/grid { Grid, Spot }
import /src/page { Beast, Depth, Move, Page }
import /src/parchment { Age, Parchment, Terrain }

// A page that a test is still drawing. It begins as unworn crag.
pub data Drawing {
  parchment: Parchment = Parchment.filled(:crag),
  wear: Grid<Depth> = Grid.filled<Depth>(0),
  beasts: List<Beast> = [],
}

pub fn Drawing.add_door(edit self, age: Age, one: Spot, other: Spot) {
  @parchment.draw(age, one, :door(other))
  @parchment.draw(age, other, :door(one))
}

pub fn Drawing.page(self, start: Spot, allowance: Size) -> Page {
  Page.new(@parchment, @wear, @beasts, start, allowance)
}

table terrain_for(mark: Char) -> Terrain {
  '.' or 'B' => :meadow
  'o'        => :orchard
  '='        => :road
  '+'        => :shrine
  '>'        => :river(:east)
  '<'        => :river(:west)
  'v'        => :river(:south)
  '~'        => :lake
  'f'        => :forest
  '#'        => :wall
  else       => :crag
}

// Each map is drawn from the top left corner, newest first, with a slash between its rows. All the
// rest is crag. The pilgrim starts in that corner. `worn` is drawn the same way, and has a digit
// for the layers that each cell has lost.
// Two Ds in one map are the ends of a door, and a B is a beast in a meadow.
pub fn sketch(maps: [Str], worn: Str = "", allowance: Size = 9) -> Page {
  var drawing = Drawing {}
  for depth, map in maps {
    age = Age.all[depth]
    for (spot, mark) in marks(map) {
      drawing.parchment.draw(age, spot, terrain_for(mark))
      if mark == 'B' { drawing.beasts.push(Beast { age, spot }) }
    }

    if marks(map).filter(((_, mark)) => mark == 'D') is [(one, _), (other, _)] {
      drawing.add_door(age, one, other)
    }
  }

  for (spot, mark) in marks(worn) {
    drawing.wear.set(spot, Depth(mark.to_digit(10) else panic("no digit")))
  }

  drawing.page(at(0, 0), allowance)
}

fn marks(map: Str) -> List<(Spot, Char)> {
  var found = List<(Spot, Char)>()
  for y, row in map.split('/').list() {
    for x, mark in row.char_list() { found.push((at(x, y), mark)) }
  }

  found
}

// A page that's from no book has no route.
pub fn without_route(take page: Page) -> Puzzle { Puzzle { page, solution: [] } }

pub fn at(x: Int, y: Int) -> Spot { Spot { x, y } }

pub table move_for(key: Char) -> Move {
  'w'  => :step(:north)
  'd'  => :step(:east)
  's'  => :step(:south)
  'a'  => :step(:west)
  'W'  => :face(:north)
  'D'  => :face(:east)
  'S'  => :face(:south)
  'A'  => :face(:west)
  '.'  => :wait
  '_'  => :scrape
  else => panic("no such move")
}

// Plays the game's own keys for walking, facing and waiting, with _ for Space.
pub fn after(take page: Page, keys: Str) -> Page {
  for key in keys.chars { _ = page.play(move_for(key)) }
  page
}
