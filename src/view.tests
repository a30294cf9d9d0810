// A Session runs the view with no terminal.
import ./sketch { sketch }

const right = "\x1b[C"

// Returns the text on the screen after these keys are typed.
fn screen_after(keys: Str) -> Text {
  var app = App.new(sketch(["...~.+", "......"], allowance: 5)), session = ui.Session.new((80, 24))
  session.send_keys(keys)
  frame = session.render((edit provider) => with ui.View = edit provider { show(edit app) })
  frame.text()
}

test "an arrow key moves the pilgrim" {
  expect screen_after("").contains("@ . . ~ . +")
  expect screen_after(right).contains(". @ . ~ . +")
}

test "Space scrapes the ground ahead" {
  screen = screen_after("{right}{right} ")
  expect screen.contains(". . @ . . +") and screen.contains("Scrapes left: 4")
}
