// What the screen shows, and what each key does.
import extra/term_ui as ui
import extra/tui { Frame, Key, Style }
import ./app { App }
import ./grid { Direction }
import ./page { Page }
import ./parchment { Terrain }

table arrow_key(direction: Direction) -> Key {
  :north => :up
  :east  => :right
  :south => :down
  :west  => :left
}

table glyph(terrain: Terrain?) -> Str {
  none      => " "
  :meadow   => "."
  :orchard  => "o"
  :road     => "="
  :shrine   => "+"
  :river(_) => ">"
  :door(_)  => "D"
  :lake     => "~"
  :forest   => "f"
  :crag     => "^"
  :wall     => "#"
}

// This runs again after every key or timer, so it changes the state only inside a handler.
pub fn show(edit app: App) {
  ui.canvas((edit frame) => draw_map(edit frame, app.page))
  ui.label(match app.page.outcome {
    :walking => "Find the shrine. Scrapes left: {app.page.scrapes_left}"
    :arrived => "She has arrived."
    :caught => "A beast has caught her."
    :torn => "The page is torn."
  })

  for direction in Direction.all {
    if ui.is_pressed(arrow_key(direction)) { app.play(:step(direction)) }
    if ui.is_pressed(arrow_key(direction), mods: :shift) { app.play(:turn(direction)) }
  }

  if ui.is_pressed(:char(' ')) { app.play(:scrape) }
  if ui.is_pressed(:char('.')) { app.play(:wait) }
  if ui.is_pressed(:char('q')) { ui.quit() }
}

fn draw_map(edit frame: Frame, page: Page) {
  for spot in grid.all_spots {
    text = if spot == page.pilgrim {
      "@"
    } else if page.has_awake_beast(spot) {
      "B"
    } else {
      glyph(page.ground(spot))
    }

    frame.put(2 * spot.x, spot.y, text, Style {})
  }
}
