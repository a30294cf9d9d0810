// Builds small pages for tests, from a few characters for each map.
import ./grid { Grid, Spot }
import ./page { Beast, Depth, Move, Page }
import ./parchment { Age, Parchment, Terrain }

table terrain_for(mark: Char) -> Terrain {
  '.' or 'B' => :meadow
  'o'        => :orchard
  '='        => :road
  '+'        => :shrine
  '>'        => :river(:east)
  '<'        => :river(:west)
  'v'        => :river(:south)
  '~'        => :lake
  'f'        => :forest
  '#'        => :wall
  else       => :crag
}

// Each map is drawn from the top left corner, newest first, with a slash between its rows. All the
// rest is crag. The pilgrim starts in that corner. `worn` is drawn the same way, and has a digit
// for the layers that each cell has lost.
// Two Ds in one map are the ends of a door, and a B is a beast in a meadow.
pub fn sketch(maps: [Str], worn: Str = "", allowance: Size = 9) -> Page {
  var parchment = Parchment.filled(:crag), beasts = List<Beast>()
  for depth, map in maps {
    age = Age.all[depth]
    for (spot, mark) in marks(map) {
      parchment.draw(age, spot, terrain_for(mark))
      if mark == 'B' { beasts.push(Beast { age, spot }) }
    }

    if marks(map).filter(((_, mark)) => mark == 'D') is [(one, _), (other, _)] {
      parchment.draw(age, one, :door(other))
      parchment.draw(age, other, :door(one))
    }
  }

  var wear = Grid.filled<Depth>(0)
  for (spot, mark) in marks(worn) {
    wear.set(spot, Depth(mark.to_digit(10) else panic("no digit")))
  }

  Page.new(parchment, wear, beasts, at(0, 0), allowance)
}

fn marks(map: Str) -> List<(Spot, Char)> {
  var found = List<(Spot, Char)>()
  for y, row in map.split('/').list() {
    for x, mark in row.char_list() { found.push((at(x, y), mark)) }
  }

  found
}

pub fn at(x: Int, y: Int) -> Spot { Spot { x, y } }

table move_for(letter: Char) -> Move {
  'n'  => :step(:north)
  'e'  => :step(:east)
  's'  => :step(:south)
  'w'  => :step(:west)
  'N'  => :turn(:north)
  'E'  => :turn(:east)
  'S'  => :turn(:south)
  'W'  => :turn(:west)
  'z'  => :wait
  'x'  => :scrape
  else => panic("no such move")
}

pub fn after(take page: Page, moves: Str) -> Page {
  for letter in moves.chars { _ = page.play(move_for(letter)) }
  page
}
