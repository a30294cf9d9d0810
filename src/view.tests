// A Session runs the view with no terminal.
import ./book { Puzzle }
import ./chapters { PageNumber }
import ./ink
import ./sketch { after, at, sketch }
import ./testing/game { as_sent, cell_on, no_move, to_the_lion, to_the_shrine }

fn lakeside(number: PageNumber = 1) -> App {
  App.new(42, number, Puzzle { page: sketch(["...~.+", "^^^o"], allowance: 5), solution: [] })
}

// Returns the text on the screen after these keys are typed.
fn screen_after(take app: App, keys: Str, size: (Int, Int) = (80, 24)) -> Text {
  var session = ui.Session.new(size)
  session.send_keys(as_sent(keys))
  render(edit session, edit app)
}

fn render(edit session: ui.Session, edit app: App) -> Text {
  session.render((edit provider) => with ui.View = edit provider { show(edit app) }).text()
}

test "a screen of any size shows the map, or says that it's too small" (columns: u8, rows: u8) {
  text = screen_after(lakeside(), "", (Int(columns), Int(rows)))
  expect text.contains("@▸") == (columns >= 80 and rows >= 24)
  expect screen_after(lakeside(), "", (79, 24)).contains("The map needs 80 by 24.")
}

test "q quits when the screen is too small and says so, whatever was going on" {
  var app = lakeside(), session = ui.Session.new((80, 24))
  session.send_keys(each("", "?", "v", "d", "dq"))
  _ = render(edit session, edit app)
  session.resize((60, 20))
  expect render(edit session, edit app).contains("q quits")

  session.send_keys("q")
  _ = render(edit session, edit app)
  expect session.has_quit()
}

test "she can't tear a page that the screen is too small to show" {
  var app = lakeside(), session = ui.Session.new((79, 24))
  session.send_keys("    ")
  _ = render(edit session, edit app)
  session.resize((80, 24))
  expect render(edit session, edit app) == screen_after(lakeside(), "")
}

// The keys are the ones that the view listens for at full size, so a new one is covered too.
test "while the screen is too small, nothing happens but quitting" (
  columns: u8,
  rows: u8,
  choices: List<u8>,
) {
  var app = lakeside(), session = ui.Session.new((80, 24))
  _ = render(edit session, edit app)
  var keys = session.active_events().filter(event => event is not :key(:char('q'), _))
  keys.push(:key(:char('y'), :plain))
  session.send_keys(each("d", "dd ddd", "?", "v", "dq"))
  _ = render(edit session, edit app)
  before = app

  session.resize(each((columns % 80, rows), (columns, rows % 24)))
  for choice in choices { session.send_event(keys[choice % keys.size]) }
  _ = render(edit session, edit app)
  expect app == before and not session.has_quit()

  session.send_keys("q")
  _ = render(edit session, edit app)
  expect session.has_quit()
}

test "a meadow's blank half is still paper" {
  var frame = tui.Frame.new((80, 24))
  screen.draw(edit frame, lakeside(), 0)
  paper = ink.color(ink.paper(:surveyors))
  expect frame.runs()[2].any(run => run.text == ". . " and run.style.background == paper)
}

test "Enter turns the page, but only once it's won" {
  expect screen_after(lakeside(), "dd\r").contains("The Lost Orchard, page 1 of 7")
  expect screen_after(lakeside(), "dd ddd\r").contains("The Buried River, page 2 of 7")
}

test "turning a page goes on in the same book" {
  expect screen_after(App.open(21, 4), to_the_shrine).contains("with 4 scrapes to spare")
  turned = screen_after(App.open(21, 4), "{to_the_shrine}\r")
  expect turned.contains("seed 21") and turned == screen_after(App.open(21, 5), "")
}

test "the last page ends the book" {
  text = screen_after(lakeside(7), "dd ddd\rd")
  expect text.contains("THE END") and text.contains("She kneels at the shrine")
}

test "the margin lists the layers ahead, and warns of the last one" {
  text = screen_after(lakeside(), "dd")
  expect text.contains("0 Surveyors ≈≈ lake") and text.contains("1 Kings     °  orchard")
  expect text.contains("2 Monks     too faint") and not text.contains("would tear")
  expect screen_after(lakeside(), "dd   ").contains("A scrape would tear it")
}

test "v plays the route to the shrine, and leaves the player's page as it was" {
  var app = App.open(5, each(1, 7)), session = ui.Session.new((80, 24))
  session.send_keys(" ")
  _ = render(edit session, edit app)
  mine = app.page

  session.send_keys("v")
  _ = render(edit session, edit app)
  while app.shown_page().outcome is :walking {
    session.advance(replay_beat)
    _ = render(edit session, edit app)
  }

  expect app.shown_page().outcome == :arrived
  session.send_keys("\r")
  _ = render(edit session, edit app)
  expect app.shown_page() == mine and app.mode == :playing
}

test "no keys break the game" (seed: u32, number: PageNumber, choices: List<u8>) {
  set_time_limit(120s)  // Each case makes a page, and runs the view for every key.
  keys = "wasdWASD x.urp0123t\t\rv?q".char_list()
  typed = choices.map(choice => "{keys[choice % keys.size]}").join("")
  expect screen_after(App.open(seed, number), typed).contains("THE SCRAPED MAP")
}

test "an exposed river ripples downstream, and a covered one lies still" {
  page = sketch([".>>>~~", "^^^^>>"])
  var app = App.new(42, 1, Puzzle { page, solution: [] }), session = ui.Session.new((80, 24))
  expect render(edit session, edit app).contains("→~→~→≈≈→≈→")
  session.advance(ripple_beat)
  expect render(edit session, edit app).contains("→≈→~→~≈→≈→")
}
