// scraped-map
//
// Plays The Scraped Map on the terminal until the player quits.
import cli
import io
import screen_io { ScreenIo }
import terminal
import extra/term_ui as ui
import ./app { App }
import ./chapters { PageNumber }
import ./view

// Walk a map drawn over three older maps, scraping it away to use what lies beneath.
data Options {
  seed: u32?,            // draw the same book as before, and not a new one
  page: PageNumber = 1,  // begin at this page
}

Options is cli.Cli { seed as "--seed N", page as "--page N" }

// How long the program has to finish after a signal such as SIGTERM.
const time_to_stop = 5s

// A new book gets a seed that's short enough to read out to a friend.
const new_seed_count = 1_000_000

// Nothing is saved, so this is the player's way back to the book.
fn farewell(app: App) -> Text {
  number = app.page_to_win() else return "You finished the book with seed {app.seed}."
  "To come back: --seed {app.seed} --page {number}"
}

// Takes over the terminal, runs the view until it ends, and then puts the terminal back. If it was
// the player who ended it, and not a signal, this then says how to come back.
fn run_on_screen(edit app: App) -> ui.Ending {
  // With 16 colors, some inks come out the same as their paper, so the map reads better with none.
  palette = terminal.palette(:output)
  options = ui.Options {
    uses_mouse: false,
    uses_alt: false,  // Esc is a key of its own, however soon another follows it.
    palette: if palette is :ansi16 { :no_color } else { palette },
  }

  (ending, received) = terminal.full_screen(time_to_stop, screen => with ScreenIo = screen.io() {
    ui.run(edit app, options, (edit draft, edit provider) => with ui.View = edit provider {
      view.show(edit draft)
    })
  })

  // If a signal stopped the program, it exits by that signal once main has returned.
  match received {
    some(signal) => Signals.exit_with_signal(signal)
    none => Console.print(farewell(app))
  }

  ending
}

fn main() -> u8 {
  options = cli.read<Options>("scraped-map") catch e { return cli.report(e) }
  seed = options.seed else u32(Random.below(new_seed_count))
  var app = App.open(seed, options.page)
  ending = run_on_screen(edit app) catch e {
    return io.report(1, "scraped-map: can't use the terminal: {e}")
  }

  match ending {
    :quit => 0
    :interrupted => 130  // as a shell reports Ctrl-C
  }
}
