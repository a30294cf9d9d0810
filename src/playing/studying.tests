// Holding an older map to the light, and marking the ages.
import /src/testing/game { lakeside, no_move, sample_page, to_the_shrine }

test "a digit or Tab holds an older map to the light, until it's laid down" {
  expect lakeside(each("1", "\t", "21")).shows(`@▸/\/\° /\†`)
  expect lakeside(each("3", "\t\t\t")).shows("the Giants' map")
  expect lakeside(each("11", "20", "\t\t\t\t")).screen == lakeside().screen
}

test "the caption names the map that's held up, and explains x" {
  (keys, title) = each(("1", "Kings"), ("2x", "Monks"), ("3", "Giants"))
  expect sample_page(keys).line(1)
    == "Against the light: the {title}' map. x scrapes down to it. 0 lays it down."
}

test "the marks stay up and true while she plays, and while moves are taken back" {
  scraped = sample_page("tddsS_")
  expect scraped.shows("Scrapes left: 17") and scraped.cell(3, 15) == "∩k"

  beyond = scraped.then("s")
  expect beyond.cell(6, 11) == "@▾" and beyond.shows("She stands on the Kings' map")

  undone = beyond.then("uu")
  expect undone.shows("Scrapes left: 18") and undone.cell(3, 15) == "/ "
  expect undone.shows("She stands on the Surveyors' map")
  expect beyond.then("r").screen == sample_page("t").screen
}

test "each layer that she scrapes changes the mark, and a hole has none" {
  cells = List.filled_by(5, n => lakeside("tdd{"_".repeat(n)}").cell(3, 0))
  expect cells == ["≈ ", "°k", "/m", "/g", "><"]
}

test "the marks and the studies replace each other, and take no turn" {
  (keys, same_as, caption) = each(
    ("t2", "2", "Against the light: the Monks' map"),
    ("t\t", "1", "Against the light: the Kings' map"),
    ("3t\t", "1", "Against the light: the Kings' map"),
    ("2t", "t", "k Kings, m Monks, g Giants"),
  )
  game = sample_page(keys)
  expect game.screen == sample_page(same_as).screen and game.line(1).contains(caption)
  expect game.then("u").news() == no_move
}

test "t, 0, Esc, v and turning the page lay the marks down" {
  (before, keys) = each(("", "t"), ("", "0"), ("", "\x1b"), ("", "v"), (to_the_shrine, "\r"))
  marked = sample_page("t{before}")
  expect marked.line(1).contains("k Kings")

  laid_down = marked.then(keys)
  expect laid_down.line(1) == ""
  expect laid_down.screen == sample_page(before + keys.trim_prefix("t")).screen
  expect sample_page("ttu").news() == no_move
}

// Each step picks a move and an aside, and draws two screens, so the list is kept short.
type Steps = List<(u8, u8)> where it.size <= 12

test "asking to quit and marking the ages change neither the page nor what undo brings back" (
  steps: Steps,
) {
  set_time_limit(120s)  // Each case runs the view for every key.
  moves = "wasdWASD_.ur".char_list()
  asides = ["", "t", "qu", "q_", "qq", "tqr"]

  // After the wait, there's always a move to take back, so q asks.
  var plain = sample_page(), interrupted = copy plain
  for (move, aside) in steps {
    keys = "{moves[move % moves.size]}."
    plain.press(keys)
    interrupted.press(keys + asides[aside % asides.size])
  }

  interrupted.app.study(:surface)
  expect interrupted.app == plain.app and not interrupted.has_quit()
}
