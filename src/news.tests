import ./page { Move }
import ./sketch { after, sketch }

fn news_of(before: Page, move: Move) -> Text {
  var page = before
  report = page.play(move)
  after_move(before, report, page)
}

test "a scrape names what it uncovers, and what it sets moving" {
  expect news_of(sketch([".~", "^B"]), :scrape) == "She uncovers the Kings' meadow. A lion wakes!"
  expect news_of(sketch([".~", "", "", "^="], worn: "02"), :scrape)
    == "She uncovers the Giants' road. That's the last layer."
  expect news_of(after(sketch([".~~", "^>>"], worn: "01"), "e"), :scrape).contains("flows again")
}

test "each ending says what happened" {
  expect news_of(sketch([".+"], allowance: 1), :step(:east)).contains("1 scrape to spare")
  expect news_of(sketch([".."], worn: "03"), :scrape).contains("a hole in the page")
  expect news_of(after(sketch([".B"]), "z"), :wait) == "The hound has her."
}
