// The rules for delving: scraping the cell ahead down to the map that's held to the light. It isn't
// a move of its own, but a run of ordinary scrapes.
import ./grid { Direction, Spot }
import ./page { Page }
import ./parchment { Age }

// A cell, and the map to scrape it down to.
pub data Delve { spot: Spot, age: Age }

pub type Refusal =
  | no_map_held
  | cannot_scrape(page.Refusal)
  | not_beneath(Age)
  | too_few_scrapes(needed: Int)

// `held` is the map that's held to the light, if there is one.
pub fn plan(page: Page, held: Age?) -> Delve {
  age = held else fail Refusal.no_map_held
  if page.scrape_refusal() is some(refusal) { fail Refusal.cannot_scrape(refusal) }

  spot = page.ahead() else panic("a scrape at the edge is refused")
  layers = Int(age) - page.wear.at(spot)
  if layers <= 0 { fail Refusal.not_beneath(age) }
  if layers > page.scrapes_left { fail Refusal.too_few_scrapes(layers) }

  Delve { spot, age }
}

// Scrapes layer after layer, and returns the page as it was before the last of them.
pub fn Delve.carry_out(self, edit page: Page) -> Page {
  var before_last = copy page
  while @goes_on(page) {
    // This is why an x leaves the page just as that many presses of Space would.
    invariant page == after_scrapes(old page, (old page).scrapes_left - page.scrapes_left)

    before_last = page
    _ = page.play(:scrape)
  }

  before_last
}

// A layer on the way down may get her caught, put a beast on the cell, or free a river that carries
// her off. Scraping on after that would be refused, or would wear some other cell.
fn Delve.goes_on(self, page: Page) -> Bool {
  page.wear.at(@spot) < Int(@age) and page.ahead() == @spot and page.scrape_refusal() is none
}

// Whether this cell is beside her, and facing it and delving would get her caught. It finds out by
// doing so on a copy, so that a hint's warning can't disagree with x.
pub fn would_be_caught(page: Page, spot: Spot, age: Age) -> Bool {
  towards = Direction.all.first_where(side => page.pilgrim.next(side) == spot) else return false

  var tried = copy page
  _ = tried.play(:face(towards))
  planned = plan(tried, age) catch _ { return false }  // A refused x takes no turn.
  _ = planned.carry_out(edit tried)
  tried.outcome is :caught
}

// The page after this many presses of Space.
pub spec fn after_scrapes(page: Page, count: Int) -> Page {
  decreases count

  if count <= 0 { return page }

  var scraped = after_scrapes(page, count - 1)
  _ = scraped.play(:scrape)
  scraped
}
