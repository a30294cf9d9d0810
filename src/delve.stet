// The rules for delving: scraping the cell ahead down to the map that's held to the light. It isn't
// a move of its own, but a run of ordinary scrapes.
import ./grid { Spot }
import ./page { Page }
import ./parchment { Age }

// A cell, and the map to scrape it down to.
pub data Delve { spot: Spot, age: Age }

pub type Refusal =
  | no_map_held
  | cannot_scrape(page.Refusal)
  | not_beneath(Age)
  | too_few_scrapes(needed: Int)

// `held` is the map that's held to the light, if there is one.
pub fn plan(page: Page, held: Age?) -> Delve {
  age = held else fail Refusal.no_map_held
  if page.scrape_refusal() is some(refusal) { fail Refusal.cannot_scrape(refusal) }

  spot = page.ahead() else panic("a scrape at the edge is refused")
  layers = Int(age) - page.wear.at(spot)
  if layers <= 0 { fail Refusal.not_beneath(age) }
  if layers > page.scrapes_left { fail Refusal.too_few_scrapes(layers) }

  Delve { spot, age }
}

// A layer on the way down may get her caught, put a beast on the cell, or free a river that carries
// her off. Scraping on after that would be refused, or would wear some other cell.
pub fn Delve.goes_on(self, page: Page) -> Bool {
  page.wear.at(@spot) < Int(@age) and page.ahead() == @spot and page.scrape_refusal() is none
}
