// The state of a sitting, and what the player can do to it.
import ./book { Puzzle }
import ./chapters { PageNumber, chapter, page_count }
import ./news
import ./page { Move, Page }
import ./parchment { Age }

pub type App {
  pub readonly seed: u32,
  pub readonly number: PageNumber,
  pub readonly page: Page,
  pub readonly news: Text,
  // The age whose map is held to the light, if any.
  pub readonly studied: Age? = none,
}

pub fn App.open(seed: u32, number: PageNumber) -> App {
  App.new(seed, number, book.make_puzzle(seed, number))
}

pub fn App.new(seed: u32, number: PageNumber, take puzzle: Puzzle) -> App {
  App { seed, number, page: puzzle.page, news: chapter(number).opening }
}

pub fn App.play(edit self, move: Move) {
  before = @page
  report = @page.play(move)
  if report != :refused(:page_over) { @news = news.after_move(before, report, @page) }
}

// Asking for the age that's already held to the light lays the page down again.
pub fn App.study(edit self, age: Age?) {
  @studied = if age == @studied { none } else { age }
}

// Goes through the three older ages, and then lays the page down.
pub fn App.study_next(edit self) { @studied = Age.all.get(Int(@studied else :surveyors) + 1) }

pub fn App.is_book_finished(self) -> Bool { @page.outcome is :arrived and @number == page_count }

// Does nothing until this page is won.
pub fn App.turn_page(edit self) {
  if @page.outcome is :arrived and @number < page_count { self = App.open(@seed, @number + 1) }
}
