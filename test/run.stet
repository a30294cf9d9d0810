// Plays a whole book in the built program, PROGRAM, on a terminal of its own. It works out the
// moves from the seed on the screen, so it also shows that the seed gives the same book again.
// Then it times a hint, and an x, after 5,000 moves.
import exec
import net
import tasks
import extra/tui
import /src/book
import /src/chapters { page_count }
import /src/page { Move }

table key_for(move: Move) -> Str {
  :step(:north) => "\x1b[A"
  :step(:south) => "\x1b[B"
  :step(:east)  => "\x1b[C"
  :step(:west)  => "\x1b[D"
  :face(:north) => "W"
  :face(:south) => "S"
  :face(:east)  => "D"
  :face(:west)  => "A"
  :scrape       => " "
  :wait         => "."
}

// This limits a whole wait and not each read, since a rippling river keeps the output coming.
const patience = 10s

// Plays the program's output on `screen`, which is a terminal emulator, until that shows `text`.
fn wait_for(terminal: net.Conn, edit screen: tui.Pane, text: Str) {
  tasks.limit_waits(patience, () => {
    while not screen.frame(0).text().contains(text) {
      output = terminal.next() catch _ { none }
      _ = screen.push(output else panic("it didn't show {text}, but {screen.frame(0).text()}"))
    }
  })
}

fn seed_shown(screen: tui.Pane) -> u32? {
  text = screen.frame(0).text()
  heading = text.lines()[0].trim()
  (_, digits) = heading.cut_text("seed ")
  u32.of(try (try digits).to_int())
}

fn start(command: exec.Command) -> exec.Child {
  options = exec.Start {
    input: :terminal,
    output: :terminal,
    rows: 24,
    columns: 80,
    input_permit: exec.any_input(),
  }

  :started(child) = exec.start(command, options) else panic("it didn't start")
  child
}

fn play_book(child: exec.Child) {
  terminal = Exec.stream(child, :input) else panic("it has no terminal")
  var screen = tui.Pane.new(80, 24, 0)
  wait_for(terminal, edit screen, "q quit")
  seed = seed_shown(screen) else panic("it shows no seed")
  for number in 1..=page_count {
    wait_for(terminal, edit screen, "page {number} of {page_count}")
    for move in book.make_puzzle(seed, number).solution { terminal.add(key_for(move).bytes) }
    wait_for(terminal, edit screen, "She kneels at the shrine")
    terminal.add("\r".bytes)
  }

  wait_for(terminal, edit screen, "THE END")
  terminal.add("q".bytes)
  wait_for(terminal, edit screen, "You finished the book with seed {seed}.")

  // Read to the end, since it can't end while the terminal's buffer is full.
  tasks.limit_waits(patience, () => {
    while terminal.next() is not none {}
    if not exec.wait_for_end(child) is :exited(0) { panic("it didn't end cleanly") }
  })
}

fn hint_after_long_play(child: exec.Child) {
  terminal = Exec.stream(child, :input) else panic("it has no terminal")
  var screen = tui.Pane.new(80, 24, 0)
  wait_for(terminal, edit screen, "q quit")
  terminal.add("W  A  S ".bytes)

  // Waiting draws nothing, so the question about quitting shows when each batch has been read.
  for _ in 0..10 {
    terminal.add("{".".repeat(500)}q".bytes)
    wait_for(terminal, edit screen, "y quits")
    terminal.add("n".bytes)
    wait_for(terminal, edit screen, "p hint")
  }

  pressed = Clock.monotonic()
  terminal.add("D3x".bytes)
  wait_for(terminal, edit screen, "Scrapes left: 10")
  terminal.add("u0".bytes)
  wait_for(terminal, edit screen, "Scrapes left: 13")
  if Clock.monotonic() - pressed > 1s { panic("x and its undo took more than a second") }

  asked = Clock.monotonic()
  terminal.add("p".bytes)
  wait_for(terminal, edit screen, "This page can't be won from here. Take back 5001 moves.")
  terminal.add("p".bytes)
  wait_for(terminal, edit screen, "Scrapes left: 14")
  if Clock.monotonic() - asked > 1s { panic("the hints took more than a second") }
}

fn main() {
  program = Env.get("PROGRAM") else panic("PROGRAM isn't set")
  play_book(start("{program}"))
  hint_after_long_play(start("{program} --seed 21 --page 4"))
}
