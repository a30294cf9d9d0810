import ./grid { Direction, Grid, Spot }
import ./page { Depth, Move }
import ./parchment { Age, Parchment }
import ./testing/random_pages { jumble, stood_on, without_beasts }
import ./testing/sketch { after, at, sketch }

fn news_of(before: Page, move: Move) -> Text {
  var page = before
  report = page.play(move)
  after_move(before, report, page)
}

test "a scrape names what it uncovers, and what it sets moving" {
  expect news_of(sketch([".~", "^B"]), :scrape) == "She uncovers the Kings' meadow. A lion wakes!"
  expect news_of(sketch([".~", "", "", "^="], worn: "02"), :scrape)
    == "She uncovers the Giants' road. That's the last layer."
  expect news_of(after(sketch([".~~", "^>>"], worn: "01"), "d"), :scrape).contains("flows again")
}

test "each ending says what happened" {
  expect news_of(sketch([".+"], allowance: 1), :step(:east)).contains("1 scrape to spare")
  expect news_of(sketch([".."], worn: "03"), :scrape).contains("a hole in the page")
  expect news_of(after(sketch([".B"]), "."), :wait) == "The hound has her."
}

test "a shut door says whether its twin can still be exposed" {
  covered = after(sketch([".#^~", "^D^D"]), "_")
  expect news_of(covered, :step(:east)) == "This door is shut, since its twin isn't exposed."

  scraped_away = after(sketch([".#^~", "^D^D"], worn: "0002"), "_")
  var parchment = Parchment.filled(:meadow)
  parchment.draw(:surveyors, at(1, 0), :door(at(3, 0)))
  drawn_over = Page.new(parchment, Grid.filled<Depth>(0), [], at(0, 0), 9)
  expect news_of(each(scraped_away, drawn_over), :step(:east))
    == "This door is shut for good, since its twin is gone."
}

test "what's in her way on the last layer doesn't hint at something beneath" {
  expect news_of(sketch([".."], worn: "02"), :step(:east))
    == "She can't cross the crag. It may not always have been there."
  expect news_of(sketch([".."], worn: "03"), :step(:east))
    == "She can't cross the crag, and there's nothing beneath it."
}

// Whether scraping that cell, to any depth, would let this step take her through a door.
fn could_open(page: Page, direction: Direction, twin: Spot) -> Bool {
  for age in Age.all[page.wear.at(twin)..] {
    // She may be standing on that cell, and no page has her in a lake.
    if not page.parchment.terrain(age, twin).bears_pilgrim() { continue }

    var wear = page.wear
    wear.set(twin, Depth(Int(age)))
    var scraped = Page.new(page.parchment, wear, [], page.pilgrim, 0)
    if scraped.play(:step(direction)) is :used_door { return true }
  }

  false
}

// Each hint is tried by the game's own rules, for every step from every cell.
test "the news hints at a scrape exactly where one could help" (seed: u32) {
  first = without_beasts(jumble(seed))
  for start in grid.all_spots {
    before = stood_on(first, start) else continue
    for direction in Direction.all {
      var page = copy before
      report = page.play(:step(direction))
      text = after_move(before, report, page)
      if report is :refused(:blocked(_)) {
        expect text.contains("may not always") == (after(page, "_").outcome != :torn)
      } else if report is :walked and page.ground(page.pilgrim) is some(:door(twin)) {
        expect text.contains("isn't exposed") == could_open(before, direction, twin)
      }
    }
  }
}

const beast_names: List<Text> = ["hound", "lion", "bear", "wyrm"]

// She waits first from some cells, so that the beasts that are awake are ready to spring.
test "a beast wakes exactly when a scrape uncovers it, and any other on that cell sprang" (
  seed: u32,
) {
  set_time_limit(120s)  // Each case scrapes from every cell.
  first = jumble(seed)
  for i, start in grid.all_spots {
    placed = stood_on(first, start) else continue
    before = after(placed, ["W", ".D", ".S", ".A", "D", ".W"][i % 6])
    (page, text) = (after(before, "_"), news_of(before, :scrape))
    if page.wear == before.wear or page.outcome != :walking {
      expect not text.contains("wakes") and not text.contains("springs")
      continue
    }

    spot = before.ahead() else panic("she scraped a cell")
    depth = page.wear.at(spot)
    was_there = before.beasts.any(beast => beast.spot == spot and Int(beast.age) == depth)
    is_there = page.beasts.any(beast => beast.spot == spot and Int(beast.age) == depth)
    expect text.contains(" A {beast_names[depth]} wakes!") == was_there
    expect text.contains(" A {beast_names[depth]} springs onto it!") == (is_there and not was_there)
    expect text.count("!") == if is_there { 1 } else { 0 }
  }
}
