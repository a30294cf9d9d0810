// The state of a sitting, and what the player can do to it.
import ./grid { Grid, Spot }
import ./page { Move, Page }
import ./parchment { Age, Parchment }

pub type App { pub readonly page: Page }

pub fn App.new() -> App { App { page: practice_page() } }

pub fn App.play(edit self, move: Move) { _ = @page.play(move) }

// A lake between her and the shrine. This stands in until pages are generated.
fn practice_page() -> Page {
  var parchment = Parchment.filled(:meadow)
  for y in 2..grid.height { parchment.draw(:surveyors, Spot { x: 3, y }, :lake) }
  for age in Age.all { parchment.draw(age, Spot { x: 5, y: 8 }, :shrine) }
  Page.new(parchment, Grid.filled<page.Depth>(0), [], Spot { x: 1, y: 8 }, 5)
}
