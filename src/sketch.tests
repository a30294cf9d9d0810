// Builds small pages for tests, from a few characters for each map.
import ./grid { Spot }
import ./page { Move, Page }
import ./parchment { Age, Parchment, Terrain }

table terrain_for(mark: Char) -> Terrain {
  '.'  => :meadow
  'o'  => :orchard
  '='  => :road
  '+'  => :shrine
  '~'  => :lake
  'f'  => :forest
  '#'  => :wall
  else => :crag
}

// Each map is drawn from the top left corner, newest first, with a slash between its rows. All the
// rest is crag. The pilgrim starts in that corner.
pub fn sketch(maps: [Str]) -> Page {
  var parchment = Parchment.filled(:crag)
  for depth, map in maps {
    for (spot, mark) in marks(map) { parchment.draw(Age.all[depth], spot, terrain_for(mark)) }
  }

  Page.new(parchment, at(0, 0))
}

fn marks(map: Str) -> List<(Spot, Char)> {
  var found = List<(Spot, Char)>()
  for y, row in map.split('/').list() {
    for x, mark in row.char_list() { found.push((at(x, y), mark)) }
  }

  found
}

pub fn at(x: Int, y: Int) -> Spot { Spot { x, y } }

table move_for(letter: Char) -> Move {
  'n'  => :step(:north)
  'e'  => :step(:east)
  's'  => :step(:south)
  'w'  => :step(:west)
  else => panic("no such move")
}

pub fn after(take page: Page, moves: Str) -> Page {
  for letter in moves.chars { _ = page.play(move_for(letter)) }
  page
}
