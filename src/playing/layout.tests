// The margin, and terminals of other sizes. src/screen.tests reads every cell of the map.
import /src/app { App }
import /src/testing/game { game_of, lakeside, sample_page }

test "the margin has a mark for each scrape that's left" {
  (keys, scrapes) = each(("", 18), ("3x", 15))
  game = sample_page(keys)
  expect game.line(2).ends_with("Scrapes left: {scrapes}") and game.line(3).count("▮") == scrapes
}

test "the margin lists the layers ahead, and warns of the last one" {
  game = lakeside("dd")
  expect game.shows("0 Surveyors ≈≈ lake") and game.shows("1 Kings     °  orchard")
  expect game.shows("2 Monks     too faint") and not game.shows("would tear")
  expect game.then("___").shows("A scrape would tear it")
}

test "the game is centered in a larger terminal" {
  (text, column, row) = each(("THE SCRAPED MAP", 11, 3), ("@", 13, 18), ("arrows walk", 11, 26))
  line = game_of(App.open(21, 4), size: (101, 31)).screen.lines()[row]
  expect line.contains(text) and line.cut_text(text).0.char_count() == column
}

test "a screen of any size shows the map, or says that it's too small" (columns: u8, rows: u8) {
  expect lakeside(size: (Int(columns), Int(rows))).shows("@▸") == (columns >= 80 and rows >= 24)
  expect lakeside(size: (79, 24)).shows("The map needs 80 by 24.")
}

test "q quits when the screen is too small and says so, whatever was going on" {
  var game = lakeside(each("", "?", "v", "d", "dq"))
  game.resize((60, 20))
  expect game.shows("q quits") and game.then("q").has_quit()
}

test "she can't tear a page that the screen is too small to show" {
  var game = lakeside("____", size: (79, 24))
  game.resize((80, 24))
  expect game.screen == lakeside().screen
}

test "while the screen is too small, nothing happens but quitting" (
  columns: u8,
  rows: u8,
  choices: List<u8>,
) {
  set_time_limit(120s)  // Each case runs the view for every key.
  var game = lakeside()
  var keys = game.live_keys().filter(event => event is not :key(:char('q'), _))
  keys.push(:key(:char('y'), :plain))
  game.press(each("d", "dd_ddd", "?", "v", "dq"))
  before = game.app

  game.resize(each((columns % 80, rows), (columns, rows % 24)))
  for choice in choices { game.send(keys[choice % keys.size]) }
  expect game.app == before and not game.has_quit()
  expect game.then("q").has_quit()
}
