// Plays the game by its keys, with no terminal, and reads the screen. In every test's keys, _ is
// Space.
import extra/term_ui as ui
import extra/tui
import /src/app { App }
import /src/chapters { PageNumber }
import /src/page { Page }
import /src/view
import ./sketch { sketch, without_route }

// A sitting, and the text that's on its screen.
pub data Game { app: App, session: ui.Session, screen: Text = "" }

// Each of the next five begins a game, and presses these keys.
pub fn game_of(take app: App, keys: Str = "", size: (Int, Int) = (80, 24)) -> Game {
  Game { app, session: ui.Session.new(size) }.then(keys)
}

pub fn book_page(seed: u32, number: PageNumber, keys: Str = "") -> Game {
  game_of(App.open(seed, number), keys)
}

// Page 4 of seed 21 has a door, a river and a lion, so most tests use it.
pub fn sample_page(keys: Str = "") -> Game { book_page(21, 4, keys) }

pub fn bare_page(take page: Page, keys: Str = "") -> Game { game_of(sitting_at(page), keys) }

// One lake lies between her and the shrine, with an orchard under it.
pub fn lakeside(keys: Str = "", size: (Int, Int) = (80, 24), number: PageNumber = 1) -> Game {
  game_of(sitting_at(sketch(["...~.+", "^^^o"], allowance: 5), number), keys, size)
}

pub fn sitting_at(take page: Page, number: PageNumber = 1) -> App {
  App.new(42, number, without_route(page))
}

// On the sample page, the first keys win. After the second, two waits get her caught.
pub const to_the_shrine = "ddsS_sdsssS___sD_dD_dD_dD_ddddddddddwwdwwwD__dD__dD__ddw"
pub const to_the_lion = "dds_sdsss___sD_d_d_d_dddddddd"

// This is the news of a u when nothing so far was a move.
pub const no_move = "There's no move to take back."

// Returns these keys as a terminal sends them.
pub fn as_sent(keys: Str) -> Text { keys.replace("_", " ") }

pub fn Game.press(edit self, keys: Str) {
  @session.send_keys(as_sent(keys))
  @render()
}

// Returns the game after these keys, and leaves this one as it was.
pub fn Game.then(take self, keys: Str) -> Game {
  @press(keys)
  self
}

pub fn Game.send(edit self, event: tui.Event) {
  @session.send_event(event)
  @render()
}

pub fn Game.resize(edit self, size: (Int, Int)) {
  @session.resize(size)
  @render()
}

pub fn Game.let_pass(edit self, time: Duration) {
  @session.advance(time)
  @render()
}

fn Game.render(edit self) {
  frame = @session.render((edit provider) => with ui.View = edit provider { view.show(edit @app) })
  @screen = frame.text()
}

// The keys that the view listens for just now. A test that draws from them covers a new one too.
pub fn Game.live_keys(self) -> List<tui.Event> { @session.active_events() }

pub fn Game.has_quit(self) -> Bool { @session.has_quit() }

pub fn Game.page(self) -> read Page { @app.page }

pub fn Game.shows(self, text: Str) -> Bool { @screen.contains(text) }

pub fn Game.line(self, row: Int) -> Text { @screen.lines()[row].trim() }

// Returns the three rows below the map.
pub fn Game.news(self) -> Text { [20, 21, 22].map(row => @line(row)).join("\n").trim() }

pub fn Game.cell(self, x: Int, y: Int) -> Text { cell_on(@screen, x, y) }

// Returns this cell's two characters, from the text of a screen of 80 by 24.
pub fn cell_on(screen: Str, x: Int, y: Int) -> Text {
  row = screen.lines()[2 + y].char_list()
  "{row[1 + 2 * x]}{row[2 + 2 * x]}"
}
