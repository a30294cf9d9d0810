// The state of a sitting, and what the player can do to it.
part app/delving, app/hinting

import ./book { Puzzle }
import ./chapters { PageNumber, chapter, page_count }
import ./delve
import ./grid { Spot }
import ./guide
import ./hints
import ./news
import ./page { Move, Page, Report }
import ./parchment { Age }
import ./rules

// The page's solution, played out on a copy of its own.
pub data Replay { page: Page, moves_shown: Size = 0 }

pub type Mode = playing | reading_help | watching(Replay) | asking_to_quit

// How the map is shown: as it lies, with each cell's age marked, or with one age held to the light.
pub type MapView = surface | ages | against_light(Age)

pub type App {
  pub readonly seed: u32,
  pub readonly number: PageNumber,
  puzzle: Puzzle,
  pub readonly page: Page,
  // What each u brings back, oldest first: the page before each step, scrape, wait or whole x, and
  // before each restart that changed it. For a turn that p played, it's the page before that p, but
  // with her facing the cell if she scraped one.
  past: List<Page> = [],
  pub readonly news: Text,
  pub readonly view: MapView = :surface,
  pub readonly mode: Mode = :playing,
  // Only app/hinting.stet changes these two.
  next_hint: NextHint = :answer,
  pub readonly lit: Spot? = none,
}

pub fn App.open(seed: u32, number: PageNumber) -> App {
  claim result.seed == seed and result.number == number
  claim result.page == book.make_puzzle(seed, number).page

  App.new(seed, number, book.make_puzzle(seed, number))
}

pub fn App.new(seed: u32, number: PageNumber, take puzzle: Puzzle) -> App {
  App { seed, number, page: puzzle.page, puzzle, news: chapter(number).opening }
}

pub fn App.play(edit self, move: Move) {
  // Every move that does more than change her facing can be taken back.
  claim @past == old @past + [old @page]
    or (@past == old @past and is_same_but_facing(old @page, @page))

  // Undo has one step to take back for each turn, and none for a move that took no time.
  claim (@past.size > (old @past).size) == rules.report_of(old @page, move).takes_time()

  before = @page
  report = @page.play(move)
  @end_move(report, news.after_move(before, report, @page), undo_to: before)
}

// Takes note of a move that has just been made on the page. An x or a p may have made several,
// which count as one: `report` and `text` are the last one's, and one u goes back to `undo_to`.
fn App.end_move(edit self, report: Report, take text: Text, take undo_to: Page) {
  if report.takes_time() { @past.push(undo_to) }
  @reset_hint(if report is :scraped { :scrape } else { :other_move })
  if report != :refused(:page_over) { @news = text }  // On a page that's over, the news stays.
}

spec fn is_same_but_facing(before: Page, after: Page) -> Bool {
  after.parchment == before.parchment
    and after.wear == before.wear
    and after.scrapes_left == before.scrapes_left
    and after.beasts == before.beasts
    and after.pilgrim == before.pilgrim
    and after.outcome == before.outcome
}

pub fn App.undo(edit self) {
  claim if (old @past).is_empty() {
    @page == old @page and @past.is_empty()
  } else {
    @past + [@page] == old @past
  }

  @reset_hint(:undo)
  if @past.pop() is some(before) {
    (@page, @news) = (before, "She takes a move back.")
  } else {
    @news = "There's no move to take back."
  }
}

// This can be taken back too, so a slip of the finger loses nothing.
pub fn App.restart(edit self) {
  claim @page == @puzzle.page
  claim @past == if @page == old @page { old @past } else { old @past + [old @page] }

  if @page != @puzzle.page { @past.push(replace(edit @page, @puzzle.page)) }
  @reset_hint(:restart)
  @news = chapter(@number).opening
}

// Asking for the view that's already up lays the page down again.
pub fn App.study(edit self, view: MapView) {
  claim self == App { ..old self, view: @view }

  @view = if view == @view { :surface } else { view }
}

// Goes through the three older ages, and then lays the page down.
pub fn App.study_next(edit self) {
  claim self == App { ..old self, view: @view }

  depth = if @view is :against_light(age) { Int(age) } else { 0 }
  @view = if Age.all.get(depth + 1) is some(older) { :against_light(older) } else { :surface }
}

pub fn App.open_help(edit self) { @mode = :reading_help }

pub fn App.watch_route(edit self) {
  (@mode, @view) = (:watching(Replay { page: @puzzle.page }), :surface)
  @news = "This is the route that the page was drawn around."
}

pub fn App.advance_replay(edit self) {
  if edit @mode is :watching(replay) and @puzzle.solution.get(replay.moves_shown) is some(move) {
    _ = replay.page.play(move)
    replay.moves_shown += 1
  }
}

// Whether there's play to lose by quitting.
pub fn App.should_ask_to_quit(self) -> Bool { not @past.is_empty() and @page.outcome != :arrived }

pub fn App.ask_to_quit(edit self) {
  claim self == App { ..old self, mode: :asking_to_quit }

  @mode = :asking_to_quit
}

pub fn App.resume(edit self) {
  // Going back changes nothing else, but for the news after a replay.
  claim self == App { ..old self, mode: :playing, news: @news }
  claim @news == old @news or old @mode is :watching(_)

  if @mode is :watching(_) { @news = news.of_outcome(@page) }
  @mode = :playing
}

pub fn App.shown_page(self) -> read Page {
  if @mode is :watching(replay) { replay.page } else { @page }
}

pub fn App.is_book_finished(self) -> Bool { @page.outcome is :arrived and @number == page_count }

// Returns none once the book is finished.
pub fn App.page_to_win(self) -> PageNumber? {
  claim if result is some(number) {
    number == @number + if @page.outcome == :arrived { 1 } else { 0 }
  } else {
    @page.outcome == :arrived and @number == 7
  }

  if @page.outcome is :arrived { PageNumber.of(@number + 1) } else { @number }
}

// Does nothing until this page is won.
pub fn App.turn_page(edit self) {
  // It goes on in the same book, just as if that had been opened at the next page.
  claim if (old @page).outcome == :arrived and old @number < 7 {
    self == App.open(old @seed, old @number + 1)
  } else {
    self == old self
  }

  if @page.outcome is :arrived and @number < page_count { self = App.open(@seed, @number + 1) }
}
