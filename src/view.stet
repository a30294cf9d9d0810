// What each key does.
import extra/term_ui as ui
import extra/tui { Key, Mods }
import ./app { App }
import ./grid { Direction }
import ./parchment { Age }
import ./screen

// Each direction has an arrow, and a letter from WASD and from vi. With Shift, she only faces.
table keys_for(direction: Direction) -> (Key, Str) {
  :north => (:up, "wk")
  :east  => (:right, "dl")
  :south => (:down, "sj")
  :west  => (:left, "ah")
}

// Some terminals send Backspace as Ctrl-H.
const backspaces: List<(Key, Mods)> = [(:backspace, :plain), (:char('h'), :ctrl)]

const replay_beat = 220ms
const ripple_beat = 400ms

// This runs again after every key or timer, so it changes the state only inside a handler.
pub fn show(edit app: App) {
  ui.with_size((columns, rows) => {
    if screen.fits_in(columns, rows) { show_game(edit app) } else { show_too_small() }
  })
}

// The game waits, so that no scrape is spent on a page that the player can't see.
fn show_too_small() {
  ui.canvas((edit frame) => screen.draw_too_small(edit frame))
  if ui.is_pressed(:char('q')) { ui.quit() }
}

fn show_game(edit app: App) {
  _ = ui.every("ripple", ripple_beat)  // Its only job is to make the view run again.
  beat = ui.elapsed().ms() / ripple_beat.ms()
  ui.canvas((edit frame) => screen.draw(edit frame, app, beat))

  if app.mode is :watching(_) and ui.every("replay", replay_beat) { app.advance_replay() }
  match app.mode {
    :playing => handle_keys(edit app)
    :reading_help | :watching(_) => resume_at_any_key(edit app)
    :asking_to_quit => handle_answer(edit app)
  }
}

// Apart from Backspace, keys with Ctrl are left alone, so that Ctrl-C and Ctrl-Z still work.
fn resume_at_any_key(edit app: App) {
  ui.intercept_keys(event => {
    is_taken = event is :key(key, mods) and (not mods.has_ctrl or backspaces.has((key, mods)))
    if is_taken { app.resume() }
    is_taken
  })
}

// Other keys with Ctrl go back too, so that a slip never leaves the question open for a later y.
fn handle_answer(edit app: App) {
  ui.intercept_keys(event => {
    match event {
      :key(:char('c') | :char('z'), :ctrl) => return false
      :key(:char('y'), :plain) => ui.quit()
      :key(_, _) => app.resume()
      else => return false
    }

    true
  })
}

fn handle_keys(edit app: App) {
  for direction in Direction.all {
    (arrow, letters) = keys_for(direction)
    if ui.is_pressed(arrow) or is_any_pressed(letters) { app.play(:step(direction)) }
    if ui.is_pressed(arrow, mods: :shift) or is_any_pressed(letters.upper_ascii()) {
      app.play(:face(direction))
    }
  }

  if ui.is_pressed(:char(' ')) { app.play(:scrape) }
  if ui.is_pressed(:char('x')) { app.delve() }
  if ui.is_pressed(:char('.')) { app.play(:wait) }
  if ui.is_pressed(:char('u')) or is_backspace_pressed() { app.undo() }
  if ui.is_pressed(:char('r')) { app.restart() }
  if ui.is_pressed(:char('p')) { app.hint() }

  for age in Age.all[1..] {
    if is_any_pressed("{Int(age)}") { app.study(:against_light(age)) }
  }

  if ui.is_pressed(:char('t')) { app.study(:ages) }
  if ui.is_pressed(:char('0')) or ui.is_pressed(:escape) { app.study(:surface) }
  if ui.is_pressed(:tab) { app.study_next() }
  if ui.is_pressed(:char('v')) { app.watch_route() }
  if ui.is_pressed(:char('?')) { app.open_help() }
  if ui.is_pressed(:enter) { app.turn_page() }
  if ui.is_pressed(:char('q')) {
    if app.should_ask_to_quit() { app.ask_to_quit() } else { ui.quit() }
  }
}

fn is_any_pressed(letters: Str) -> Bool {
  letters.char_list().any(letter => ui.is_pressed(:char(letter)))
}

fn is_backspace_pressed() -> Bool { backspaces.any(((key, mods)) => ui.is_pressed(key, mods)) }
