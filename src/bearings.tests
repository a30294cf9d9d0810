import ./book
import ./chapters { PageNumber, chapter }
import ./testing/sketch { after, sketch }

fn scrapes_needed(page: Page) -> Int? {
  Bearings.new(page, open_ground(page)).from_pilgrim(page)?.scrapes
}

test "the shrine is as far as the cheapest way, however long that is" {
  page = sketch([".~+/...", "^="])
  expect Bearings.new(page, open_ground(page)).from_pilgrim(page)
    == Distance { scrapes: 0, steps: 4 }
  expect scrapes_needed(sketch([".~~+", "^=="])) == 2
  expect scrapes_needed(sketch([".~~+", "^=="], allowance: 1)) is none
}

test "ink that was too faint to read is no use, even once it shows" {
  page = sketch([".~+", "^#", "^="])
  scraped = after(page, "_")
  expect scrapes_needed(page) is none and scrapes_needed(scraped) == 1
  expect Bearings.new(scraped, open_ground(page)).from_pilgrim(scraped) is none
}

test "a river only goes downstream, and crossing it takes a dam" {
  expect scrapes_needed(sketch([".>>+"])) == 0
  expect scrapes_needed(sketch([".<<+"])) is none
  expect scrapes_needed(sketch([".v+/.v"])) == 1
}

test "a door leads to a twin that's exposed, and never stands in her way" {
  expect scrapes_needed(sketch([".#^^+", "^D^D"], worn: "0001")) == 1
  expect scrapes_needed(sketch([".#^^+", "^D^D"])) is none
  expect scrapes_needed(sketch([".#+", "^D/^/D"])) == 1
  expect scrapes_needed(sketch([".D+/^/D"])) == 0
}

test "at the start of a page, the shrine is as far as the route costs" (
  seed: u32,
  number: PageNumber,
) {
  page = book.make_puzzle(seed, number).page
  expect scrapes_needed(page) == page.scrapes_left - chapter(number).spare_scrapes
}
