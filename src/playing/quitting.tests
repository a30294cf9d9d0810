// When q asks first, and what the answer does. main.tests has what's printed afterwards.
import /src/testing/game { bare_page, lakeside, sample_page, to_the_shrine }
import /src/testing/sketch { sketch }

test "q quits at once if there's no move to take back, or the page is won" {
  expect sample_page("{each("", "du", "S", "1", "ru", "r", to_the_shrine)}q").has_quit()
}

test "q asks below the map if there's a move to lose, and y quits" {
  // She has walked, waited, started again, torn the page, or taken back a win.
  before = lakeside(each("d", ".", "dr", "dd____", "dd_dddu"))
  asking = before.then("q")
  expect asking.screen.lines()[..20] == before.screen.lines()[..20]
  expect asking.line(20).contains("Quit, and lose") and asking.line(23).contains("y quits")
  expect not asking.has_quit() and asking.then("y").has_quit()
}

test "q asks after a restart that only changed her facing" {
  asking = sample_page("Srq")
  expect asking.shows("Quit, and lose") and not asking.has_quit()
}

test "q asks once a beast has caught her" {
  caught = bare_page(sketch([".B"]), "..")
  expect caught.shows("The hound has her")
  expect not caught.then("q").has_quit() and caught.then("qy").has_quit()
}

test "w and q only go back from the question" {
  game = sample_page(each("dqw", "dqwqq"))
  expect game.screen == sample_page("d").screen and game.cell(2, 13) == "@▸"
  expect not game.has_quit() and not game.then("y").has_quit()
  expect game.then("qy").has_quit()
}

test "any other key goes back from the question, and leaves everything as it was" {
  var game = lakeside("dd_1")
  before = game.app

  // The keys that the game listens for, and some that it doesn't.
  keys = game.live_keys() + [
    :key(:char('Y'), :plain),
    :key(:char('y'), :ctrl),
    :key(:char('l'), :ctrl),
    :key(:left, :ctrl),
    :key(:function(1), :plain),
  ]
  for key in keys {
    game.press("q")
    expect game.shows("y quits")
    game.send(key)
    expect game.app == before and not game.has_quit()
  }
}

test "in the help and the replay, q only goes back" {
  game = lakeside("d{each("?", "v")}q")
  expect not game.has_quit() and game.screen == lakeside("d").screen
}
