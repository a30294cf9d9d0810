// Scraping down to a map with x. undo.tests has taking it back.
import /src/page { Page }
import /src/testing/game { Game, bare_page, no_move, sample_page, to_the_lion, to_the_shrine }
import /src/testing/sketch { after, at, sketch }

test "x takes a scrape and a turn for each layer, and the map stays up" {
  game = sample_page("2x")
  expect game.news() == "She uncovers the Monks' meadow." and game.page().scrapes_left == 16
  expect game.page().has_awake_beast(at(18, 14)) and game.app.view == :against_light(:monks)
}

test "x stops at the last layer, and is refused once that map is exposed or gone" {
  expect sample_page("3x").news() == "She uncovers the Giants' river. That's the last layer."
  expect sample_page("3xx").news() == "The Giants' map isn't under that cell."
  expect sample_page("3xx1x").news() == "The Kings' map isn't under that cell."

  game = sample_page(each("3x", "3xx", "3xx1x"))
  expect game.page().scrapes_left == 15 and game.page().outcome == :walking
  expect game.then("u").page().scrapes_left == 18
}

test "x scrapes down to ground that's too faint to read, or impassable" {
  expect sample_page("W").shows("3 Giants    too faint")
  (keys, ground) = each(("W3x", "meadow"), ("A3x", "lake"))
  game = sample_page(keys)
  expect game.news() == "She uncovers the Giants' {ground}. That's the last layer."
  expect game.page().scrapes_left == 15
}

test "a page can be won with x in place of Space" {
  expect sample_page("dds1xsdsss3xsDxdxdxdxddddddddddwwdwwwD2xdxdSxsddww").news()
    == "She kneels at the shrine, with 4 scrapes to spare."
}

test "x is refused with no map held to the light, and wherever Space would be" {
  refused = sample_page(each("x", "tx", "20x"))
  expect refused.news() == "Hold a map to the light first, with 1, 2 or 3."
  expect refused.then("q").has_quit()
  expect sample_page("a2x").news() == "The parchment ends here."
}

test "x says how many scrapes it takes when she has too few, and can spend her last" {
  low = sample_page("W3xAxSxDxsAxD_")
  expect low.page().pilgrim == at(1, 14) and low.page().scrapes_left == 2
  expect low.then("Sx").news() == "That takes 3 scrapes, and she has 2."
  expect low.then("Sx").page() == low.then("S").page()

  blunt = low.then("SxDx")
  expect blunt.news() == "She uncovers the Giants' road. That's the last layer."
  expect blunt.page().scrapes_left == 0
  expect blunt.then("Sx").news() == "Her knife is blunt: there are no scrapes left."
}

test "on a page that's over, x does what Space does" {
  torn = sample_page("____W2x")
  expect torn.page() == sample_page("____").page() and torn.page().scrapes_left == 14

  over = sample_page(each("____", "____p", "{to_the_lion}..", to_the_shrine) + each("", "2"))
  expect over.then("x").app == over.then("_").app
}

test "in the help, in the replay and at the question, x only goes back" {
  expect sample_page("2?x").app == sample_page("2").app
  expect sample_page("2?x").page().scrapes_left == 18

  aside = sample_page("d2{each("?", "v", "q")}")
  expect aside.then("x").app == aside.then("n").app
  expect aside.then("x").page() == sample_page("d").page()
}

// Checks that 3x stops after this many layers, just as Spaces would leave the page, and is one
// move.
fn cut_short(page: Page, layers: Int) -> Game {
  (game, by_hand) = (bare_page(page, "3x"), bare_page(page, "_".repeat(layers)))
  expect game.page() == by_hand.page() and game.app.news == by_hand.app.news
  expect game.page().scrapes_left == page.scrapes_left - layers
  expect game.then("u").page() == page and game.then("uu").news() == no_move
  game
}

test "x stops when it wakes a beast on the cell, so that she still has her move" {
  game = cut_short(sketch([".~/.", "^~", "^B"]), 2)
  expect game.news() == "She uncovers the Monks' meadow. A bear wakes!"
  expect game.then("x").news() == "She dares not touch the beast."
}

test "x stops when a beast springs onto the cell" {
  game = cut_short(after(sketch([".~", "^.B"], worn: "001"), "."), 1)
  expect game.page().has_awake_beast(at(1, 0))
}

test "x stops when a beast catches her" {
  expect cut_short(sketch([".~/B"]), 2).news() == "The hound has her."
}

test "x stops when a river carries her off, and doesn't tear the cell that she then faces" {
  game = cut_short(after(sketch([".~~~~", "^>>>>"], worn: "01013"), "d"), 1)
  expect game.page().pilgrim == at(3, 0) and game.page().outcome == :walking
  expect game.news().ends_with("The river flows again, and takes her with it.")
}
