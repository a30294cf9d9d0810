// The view's two timers, and its keys as a whole. playing/ has what each key does, by subject.
import ./chapters { PageNumber }
import ./testing/game { bare_page, book_page, sample_page }
import ./testing/sketch { at, sketch }

test "v plays the route to the shrine, and leaves the player's page as it was" {
  var game = book_page(5, each(1, 7), "_")
  mine = copy game.page()

  game.press("v")
  while game.app.shown_page().outcome is :walking { game.let_pass(replay_beat) }

  expect game.app.shown_page().outcome == :arrived
  game.press("\r")
  expect game.app.shown_page() == mine and game.app.mode == :playing
}

test "v lays a map down and says what it shows, until the next key" {
  watching = sample_page("2dv")
  expect watching.line(1) == ""
  expect watching.news() == "This is the route that the page was drawn around."

  back = watching.then("n")
  expect back.page().pilgrim == at(2, 13) and back.app.view == :surface and back.news() == ""
}

test "an exposed river ripples downstream, and a covered one lies still" {
  var game = bare_page(sketch([".>>>~~", "^^^^>>"]))
  expect game.shows("→~→~→≈≈→≈→")
  game.let_pass(ripple_beat)
  expect game.shows("→≈→~→~≈→≈→")
}

test "no keys break the game" (seed: u32, number: PageNumber, choices: List<u8>) {
  set_time_limit(120s)  // Each case makes a page, and runs the view for every key.
  keys = "wasdWASD_x.urp0123t\t\rv?q".char_list()
  typed = choices.map(choice => "{keys[choice % keys.size]}").join("")
  expect book_page(seed, number, typed).shows("THE SCRAPED MAP")
}
