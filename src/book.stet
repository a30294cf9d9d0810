// Makes the pages of a book, each around a route.
import random { Rng }
import ./guide
import ./landscape { Landscape }
import ./page { Move, Page }
import ./route { Crossing, Route }
import ./shortcuts

// A page as it begins, and moves that win it.
pub data Puzzle { page: Page, solution: List<Move> }

const crossings: List<Crossing> = [
  Crossing { way: :orchard, age: :kings },
  Crossing { way: :river, age: :monks },
  Crossing { way: :door, age: :giants },
  Crossing { way: :road, age: :kings },
]

const spare_scrapes = 5

pub fn make_puzzle(seed: u32) -> Puzzle {
  claim guide.wins(result.page, result.solution)

  var rng = random.new(seed)
  loop {
    if draft(edit rng) is some(puzzle) and guide.wins(puzzle.page, puzzle.solution) {
      return puzzle
    }
  }
}

// Returns none if this draft came out badly.
fn draft(edit rng: Rng) -> Puzzle? {
  var land = Landscape.new(edit rng)
  planned = try route.lay(edit rng, edit land, crossings)
  if not shortcuts.close(edit rng, edit land, planned) { return none }

  scrapes = planned.scrapes()
  page = Page.new(land.parchment, land.wear, [], planned.start(), scrapes.size + spare_scrapes)
  Puzzle { page, solution: try guide.find_moves(page, scrapes) }
}
