// Makes the pages of a book, each around a route.
import random { Rng }
import ./chapters { Chapter, PageNumber, chapter }
import ./grid { Spot }
import ./guide
import ./landscape { Landscape }
import ./page { Beast, Move, Page }
import ./parchment { Age }
import ./route { Route }
import ./shortcuts
import ./tolls

// A page as it begins, and moves that win it.
pub data Puzzle { page: Page, solution: List<Move> }

pub fn make_puzzle(seed: u32, number: PageNumber) -> Puzzle {
  claim guide.wins(result.page, result.solution)

  // Every way to win needs a scrape, and spends all of the allowance but what's to spare.
  claim result.page.scrapes_left > chapter(number).spare_scrapes
    and tolls.costs_at_least(result.page, result.page.scrapes_left - chapter(number).spare_scrapes)

  plan = chapter(number)
  var rng = random.stream(seed, number)
  loop {
    puzzle = draft(edit rng, plan) else continue
    cost = puzzle.page.scrapes_left - plan.spare_scrapes
    is_tight = cost > 0 and tolls.costs_at_least(puzzle.page, cost)
    if is_tight and guide.wins(puzzle.page, puzzle.solution) { return puzzle }
  }
}

// Returns none if this draft came out badly.
fn draft(edit rng: Rng, plan: Chapter) -> Puzzle? {
  var crossings = copy plan.crossings
  rng.shuffle(edit crossings)

  var land = Landscape.new(edit rng)
  planned = try route.lay(edit rng, edit land, crossings)
  if not shortcuts.close(edit rng, edit land, planned) { return none }

  scrapes = planned.scrapes()
  beasts = planned.beasts() + rng.sample(beds_beside(land, planned), plan.sleepers)
  route.end_circling_rivers(edit land, planned)

  allowance = scrapes.size + plan.spare_scrapes
  page = Page.new(land.parchment, land.wear, beasts, planned.start(), allowance)
  if not planned.beasts().is_empty() and not beasts_matter(page, scrapes) { return none }

  Puzzle { page, solution: try guide.find_moves(page, scrapes) }
}

// A page with a lair is dull if she can walk it as though the lair were empty.
fn beasts_matter(page: Page, scrapes: [Spot]) -> Bool {
  emptied = Page.new(page.parchment, page.wear, [], page.pilgrim, page.scrapes_left)
  guide.find_moves(emptied, scrapes) is some(stroll) and not guide.wins(page, stroll)
}

// Returns each place where a beast could sleep under ground that a player might try by mistake.
fn beds_beside(land: Landscape, planned: Route) -> List<Beast> {
  grid.all_spots.filter_map(spot => {
    distance = try planned.footholds.map(hold => hold.spot.distance(spot)).min()
    showing_or_below = Age.all[land.wear.at(spot)..]
    age = try showing_or_below.first_where(age => land.parchment.terrain(age, spot).bears_pilgrim())
    is_bed = Int(age) > land.wear.at(spot) and land.parchment.terrain(age, spot).bears_beast()
    if is_bed and 1 <= distance <= 3 { Beast { age, spot } } else { none }
  })
}
