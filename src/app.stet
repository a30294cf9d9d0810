// The state of a sitting, and what the player can do to it.
import ./page { Move, Page }

pub type App { pub readonly page: Page }

pub fn App.new(take page: Page) -> App { App { page } }

pub fn App.play(edit self, move: Move) { _ = @page.play(move) }
