// The state of a sitting, and what the player can do to it.
import ./news
import ./page { Move, Page }

pub type App { pub readonly page: Page, pub readonly news: Text }

pub fn App.new(take page: Page) -> App { App { page, news: "Lead her to the shrine." } }

pub fn App.play(edit self, move: Move) {
  before = @page
  report = @page.play(move)
  @news = news.after_move(before, report, @page)
}
