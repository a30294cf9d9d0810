// A Session runs the view with no terminal.
import ./book { Puzzle }
import ./chapters { PageNumber }
import ./ink
import ./page { Page }
import ./sketch { after, at, sketch }
import ./testing/game { as_sent, cell_on, no_move, to_the_lion, to_the_shrine }

fn lakeside(number: PageNumber = 1) -> App {
  App.new(42, number, Puzzle { page: sketch(["...~.+", "^^^o"], allowance: 5), solution: [] })
}

// Returns the text on the screen after these keys are typed.
fn screen_after(take app: App, keys: Str, size: (Int, Int) = (80, 24)) -> Text {
  var session = ui.Session.new(size)
  session.send_keys(as_sent(keys))
  render(edit session, edit app)
}

fn render(edit session: ui.Session, edit app: App) -> Text {
  session.render((edit provider) => with ui.View = edit provider { show(edit app) }).text()
}

fn quits_after(take app: App, keys: Str) -> Bool {
  var session = ui.Session.new((80, 24))
  session.send_keys(keys)
  _ = render(edit session, edit app)
  session.has_quit()
}

test "a screen of any size shows the map, or says that it's too small" (columns: u8, rows: u8) {
  text = screen_after(lakeside(), "", (Int(columns), Int(rows)))
  expect text.contains("@▸") == (columns >= 80 and rows >= 24)
  expect screen_after(lakeside(), "", (79, 24)).contains("The map needs 80 by 24.")
}

test "q quits when the screen is too small and says so, whatever was going on" {
  var app = lakeside(), session = ui.Session.new((80, 24))
  session.send_keys(each("", "?", "v", "d", "dq"))
  _ = render(edit session, edit app)
  session.resize((60, 20))
  expect render(edit session, edit app).contains("q quits")

  session.send_keys("q")
  _ = render(edit session, edit app)
  expect session.has_quit()
}

test "she can't tear a page that the screen is too small to show" {
  var app = lakeside(), session = ui.Session.new((79, 24))
  session.send_keys("    ")
  _ = render(edit session, edit app)
  session.resize((80, 24))
  expect render(edit session, edit app) == screen_after(lakeside(), "")
}

// The keys are the ones that the view listens for at full size, so a new one is covered too.
test "while the screen is too small, nothing happens but quitting" (
  columns: u8,
  rows: u8,
  choices: List<u8>,
) {
  var app = lakeside(), session = ui.Session.new((80, 24))
  _ = render(edit session, edit app)
  var keys = session.active_events().filter(event => event is not :key(:char('q'), _))
  keys.push(:key(:char('y'), :plain))
  session.send_keys(each("d", "dd ddd", "?", "v", "dq"))
  _ = render(edit session, edit app)
  before = app

  session.resize(each((columns % 80, rows), (columns, rows % 24)))
  for choice in choices { session.send_event(keys[choice % keys.size]) }
  _ = render(edit session, edit app)
  expect app == before and not session.has_quit()

  session.send_keys("q")
  _ = render(edit session, edit app)
  expect session.has_quit()
}

test "a meadow's blank half is still paper" {
  var frame = tui.Frame.new((80, 24))
  screen.draw(edit frame, lakeside(), 0)
  paper = ink.color(ink.paper(:surveyors))
  expect frame.runs()[2].any(run => run.text == ". . " and run.style.background == paper)
}

test "Enter turns the page, but only once it's won" {
  expect screen_after(lakeside(), "dd\r").contains("The Lost Orchard, page 1 of 7")
  expect screen_after(lakeside(), "dd ddd\r").contains("The Buried River, page 2 of 7")
}

test "turning a page goes on in the same book" {
  expect screen_after(App.open(21, 4), to_the_shrine).contains("with 4 scrapes to spare")
  turned = screen_after(App.open(21, 4), "{to_the_shrine}\r")
  expect turned.contains("seed 21") and turned == screen_after(App.open(21, 5), "")
}

test "the last page ends the book" {
  text = screen_after(lakeside(7), "dd ddd\rd")
  expect text.contains("THE END") and text.contains("She kneels at the shrine")
}

test "a digit or Tab holds an older map to the light, until it's laid down" {
  expect screen_after(lakeside(), each("1", "\t", "21")).contains(`@▸/\/\° /\†`)
  expect screen_after(lakeside(), each("3", "\t\t\t")).contains("the Giants' map")
  expect screen_after(lakeside(), each("11", "20", "\t\t\t\t")) == screen_after(lakeside(), "")
}

test "the marks stay up and true while she plays, and while moves are taken back" {
  scraped = screen_after(App.open(21, 4), "tddsS ")
  expect scraped.contains("Scrapes left: 17") and cell_on(scraped, 3, 15) == "∩k"

  beyond = screen_after(App.open(21, 4), "tddsS s")
  expect cell_on(beyond, 6, 11) == "@▾" and beyond.contains("She stands on the Kings' map")

  undone = screen_after(App.open(21, 4), "tddsS suu")
  expect undone.contains("Scrapes left: 18") and cell_on(undone, 3, 15) == "/ "
  expect undone.contains("She stands on the Surveyors' map")
  expect screen_after(App.open(21, 4), "tddsS sr") == screen_after(App.open(21, 4), "t")
}

test "each layer that she scrapes changes the mark, and a hole has none" {
  cells = List.filled_by(5, n => cell_on(screen_after(lakeside(), "tdd{" ".repeat(n)}"), 3, 0))
  expect cells == ["≈ ", "°k", "/m", "/g", "><"]
}

test "the marks and the studies replace each other, and take no turn" {
  (keys, same_as, caption) = each(
    ("t2", "2", "Against the light: the Monks' map"),
    ("t\t", "1", "Against the light: the Kings' map"),
    ("3t\t", "1", "Against the light: the Kings' map"),
    ("2t", "t", "k Kings, m Monks, g Giants"),
  )
  text = screen_after(App.open(21, 4), keys)
  expect text == screen_after(App.open(21, 4), same_as) and text.lines()[1].contains(caption)
  expect screen_after(App.open(21, 4), "{keys}u").contains("There's no move to take back")
}

test "t, 0, Esc, v and turning the page lay the marks down" {
  (before, keys) = each(("", "t"), ("", "0"), ("", "\x1b"), ("", "v"), (to_the_shrine, "\r"))
  expect screen_after(App.open(21, 4), "t{before}").lines()[1].contains("k Kings")
  text = screen_after(App.open(21, 4), "t{before}{keys}")
  expect text.lines()[1].is_blank()
  expect text == screen_after(App.open(21, 4), before + keys.trim_prefix("t"))
  expect screen_after(App.open(21, 4), "ttu").contains("There's no move to take back")
}

// Each step picks a move and an aside, and draws two screens, so the list is kept short.
type Steps = List<(u8, u8)> where it.size <= 12

test "asking to quit and marking the ages change neither the page nor what undo brings back" (
  steps: Steps,
) {
  set_time_limit(120s)  // Each case runs the view for every key.
  moves = "wasdWASD .ur".char_list()
  asides = ["", "t", "qu", "q ", "qq", "tqr"]

  // After the wait, there's always a move to take back, so q asks.
  var plain = App.open(21, 4), interrupted = App.open(21, 4)
  var session = ui.Session.new((80, 24)), other = ui.Session.new((80, 24))
  for (move, aside) in steps {
    keys = "{moves[move % moves.size]}."
    session.send_keys(keys)
    other.send_keys(keys + asides[aside % asides.size])
    _ = render(edit session, edit plain)
    _ = render(edit other, edit interrupted)
  }

  interrupted.study(:surface)
  expect interrupted == plain and not other.has_quit()
}

test "the margin lists the layers ahead, and warns of the last one" {
  text = screen_after(lakeside(), "dd")
  expect text.contains("0 Surveyors ≈≈ lake") and text.contains("1 Kings     °  orchard")
  expect text.contains("2 Monks     too faint") and not text.contains("would tear")
  expect screen_after(lakeside(), "dd   ").contains("A scrape would tear it")
}

test "v plays the route to the shrine, and leaves the player's page as it was" {
  var app = App.open(5, each(1, 7)), session = ui.Session.new((80, 24))
  session.send_keys(" ")
  _ = render(edit session, edit app)
  mine = app.page

  session.send_keys("v")
  _ = render(edit session, edit app)
  while app.shown_page().outcome is :walking {
    session.advance(replay_beat)
    _ = render(edit session, edit app)
  }

  expect app.shown_page().outcome == :arrived
  session.send_keys("\r")
  _ = render(edit session, edit app)
  expect app.shown_page() == mine and app.mode == :playing
}

test "no keys break the game" (seed: u32, number: PageNumber, choices: List<u8>) {
  set_time_limit(120s)  // Each case makes a page, and runs the view for every key.
  keys = "wasdWASD x.urp0123t\t\rv?q".char_list()
  typed = choices.map(choice => "{keys[choice % keys.size]}").join("")
  expect screen_after(App.open(seed, number), typed).contains("THE SCRAPED MAP")
}

test "an exposed river ripples downstream, and a covered one lies still" {
  page = sketch([".>>>~~", "^^^^>>"])
  var app = App.new(42, 1, Puzzle { page, solution: [] }), session = ui.Session.new((80, 24))
  expect render(edit session, edit app).contains("→~→~→≈≈→≈→")
  session.advance(ripple_beat)
  expect render(edit session, edit app).contains("→≈→~→~≈→≈→")
}

// Returns the sitting after these keys, with _ for Space.
fn typed(take app: App, keys: Str) -> App {
  var session = ui.Session.new((80, 24))
  session.send_keys(keys.replace("_", " "))
  _ = render(edit session, edit app)
  app
}

fn meadow(keys: Str) -> App { typed(App.open(21, 4), keys) }

// Returns the three rows below the map.
fn news_of(app: App) -> Text {
  screen_after(app, "").lines()[20..23].map(line => "{line.trim()}").join("\n").trim()
}

fn has_beast_at(app: App, x: Int, y: Int) -> Bool { app.page.has_awake_beast(at(x, y)) }

test "x takes a scrape and a turn for each layer" {
  app = meadow("2x")
  expect news_of(app) == "She uncovers the Monks' meadow." and app.page.scrapes_left == 16
  expect has_beast_at(app, 18, 14) and app.view == :against_light(:monks)
}

test "x stops at the last layer, and is refused once that map is exposed or gone" {
  expect news_of(meadow("3x")) == "She uncovers the Giants' river. That's the last layer."
  expect news_of(meadow("3xx")) == "The Giants' map isn't under that cell."
  expect news_of(meadow("3xx1x")) == "The Kings' map isn't under that cell."

  app = meadow(each("3x", "3xx", "3xx1x"))
  expect app.page.scrapes_left == 15 and app.page.outcome == :walking
  expect typed(app, "u").page.scrapes_left == 18
}

test "x is refused with no map held to the light, and wherever Space would be" {
  keys = each("x", "tx", "20x")
  expect news_of(meadow(keys)) == "Hold a map to the light first, with 1, 2 or 3."
  expect quits_after(App.open(21, 4), "{keys}q")
  expect news_of(meadow("a2x")) == "The parchment ends here."
}

test "in the help, in the replay and at the question, x only goes back" {
  expect meadow("2?x") == meadow("2") and meadow("2?x").page.scrapes_left == 18
  aside = each("?", "v", "q")
  expect meadow("d2{aside}x") == meadow("d2{aside}n")
  expect meadow("d2{aside}x").page == meadow("d").page
}

test "x scrapes down to ground that's too faint to read, or impassable" {
  expect screen_after(meadow("W"), "").contains("3 Giants    too faint")
  (keys, ground) = each(("W3x", "meadow"), ("A3x", "lake"))
  expect news_of(meadow(keys)) == "She uncovers the Giants' {ground}. That's the last layer."
  expect meadow(keys).page.scrapes_left == 15
}

test "on a page that's over, x does what Space does" {
  expect meadow("____W2x").page == meadow("____").page
  expect meadow("____W2x").page.scrapes_left == 14

  over = each("____", "____p", "{to_the_lion}..", to_the_shrine) + each("", "2")
  expect meadow("{over}x") == meadow("{over}_")
}

test "x says how many scrapes it takes when she has too few, and can spend her last" {
  low = meadow("W3xAxSxDxsAxD_")
  expect low.page.pilgrim == at(1, 14) and low.page.scrapes_left == 2
  expect news_of(typed(low, "Sx")) == "That takes 3 scrapes, and she has 2."
  expect typed(low, "Sx").page == typed(low, "S").page

  blunt = typed(low, "SxDx")
  expect news_of(blunt) == "She uncovers the Giants' road. That's the last layer."
  expect blunt.page.scrapes_left == 0
  expect news_of(typed(blunt, "Sx")) == "Her knife is blunt: there are no scrapes left."
}

test "a page can be won with x in place of Space" {
  expect news_of(meadow("dds1xsdsss3xsDxdxdxdxddddddddddwwdwwwD2xdxdSxsddww"))
    == "She kneels at the shrine, with 4 scrapes to spare."
}

// Checks that 3x stops after this many layers, just as Spaces would leave the page, and is one
// move.
fn cut_short(take page: Page, layers: Int) -> App {
  start = App.new(42, 1, Puzzle { page, solution: [] })
  (app, by_hand) = (typed(start, "3x"), typed(start, "_".repeat(layers)))
  expect app.page == by_hand.page and app.news == by_hand.news
  expect app.page.scrapes_left == start.page.scrapes_left - layers
  expect typed(app, "u").page == start.page and typed(app, "uu").news == no_move
  app
}

test "x stops when it wakes a beast on the cell, so that she still has her move" {
  app = cut_short(sketch([".~/.", "^~", "^B"]), 2)
  expect app.news == "She uncovers the Monks' meadow. A bear wakes!"
  expect typed(app, "x").news == "She dares not touch the beast."
}

test "x stops when a beast springs onto the cell" {
  expect has_beast_at(cut_short(after(sketch([".~", "^.B"], worn: "001"), "z"), 1), 1, 0)
}

test "x stops when a beast catches her" {
  expect cut_short(sketch([".~/B"]), 2).news == "The hound has her."
}

test "x stops when a river carries her off, and doesn't tear the cell that she then faces" {
  app = cut_short(after(sketch([".~~~~", "^>>>>"], worn: "01013"), "e"), 1)
  expect app.page.pilgrim == at(3, 0) and app.page.outcome == :walking
  expect app.news.ends_with("The river flows again, and takes her with it.")
}

test "the caption explains x" {
  (keys, title) = each(("1", "Kings"), ("2x", "Monks"), ("3", "Giants"))
  expect screen_after(meadow(keys), "").lines()[1].trim()
    == "Against the light: the {title}' map. x scrapes down to it. 0 lays it down."
}
