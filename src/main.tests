// These tests run the real main on a fake terminal. Time is simulated, so waiting takes no time.
import sockets { FakeSignals }
import system { FakeEnv, FakeLog, FakeStdin, FakeStdout }
import unix { FakeTerminal }
import extra/tui
import ./book
import ./testing/game { as_sent, cell_on, to_the_shrine }

with Env = FakeEnv.new(),
  Log = FakeLog.new(),
  Signals = FakeSignals.new(),
  Stdin = FakeStdin { input: [], stays_open: true },
  Stdout, Console = FakeStdout.new(),
  Terminal = FakeTerminal.new()

const leave_screen = "\x1b[?1049l"

// Returns what was on the screen just before the terminal was put back.
fn last_frame() -> tui.Frame {
  var pane = tui.Pane.new(80, 24, 0)
  _ = pane.push(Stdout.out.cut_bytes(leave_screen).0)
  pane.frame(0)
}

fn last_screen() -> Text { last_frame().text() }

// Returns what was printed once the terminal was put back.
fn last_words() -> Text {
  output = Stdout.out.utf8() else panic("it only prints text")
  parts = output.split_text(leave_screen)
  parts[parts.size - 1]
}

// Runs main on page 4 of the book with seed 21, and returns its exit code.
fn play(keys: Str) -> u8 {
  Env.arguments = ["--seed", "21", "--page", "4"]
  Stdin.after(1s, as_sent(keys))
  main()
}

test "q quits, and the terminal is put back" {
  // If the q were lost, the program would rightly keep running.
  run_as_written()
  Stdin.after(2s, "q")
  expect main() == 0 and Terminal.mode is :normal
  expect Stdout.out.contains("shrine")
}

// A slow link, or tmux, can deliver the two keys together.
test "Esc and a quick second key are both read" {
  run_as_written()
  Stdin.after(1s, "1")
  Stdin.after(2s, "\x1bq")
  Stdin.after(3s, "\x03")  // This only arrives if the q was lost.
  expect main() == 0
}

test "Ctrl-C isn't a success" {
  run_as_written()
  Stdin.after(1s, "{each("", "dq")}\x03")
  expect main() == 130
}

test "the terminal is put back after SIGTERM" {
  run_as_written()  // If the signal were lost, the program would rightly keep running.
  Signals.after(1s, :term)
  _ = main()
  expect Terminal.mode is :normal and Signals.exit_signal == :term
  expect last_words() == ""
}

test "it says so if there's no terminal" {
  Terminal.attached = false
  expect main() == 1 and Log.lines.any(line => line.contains("can't use the terminal"))
}

test "the map is tinted only if the terminal has enough colors" {
  run_as_written()
  (term, is_tinted) = each(("xterm-256color", true), ("xterm", false))
  Env.vars["TERM"] = term
  Stdin.after(1s, "q")
  expect main() == 0 and Stdout.out.contains("48;5;") == is_tinted
  expect not Stdout.out.contains("103m") and Stdout.out.contains("@▸")
}

test "t marks the ages with the same characters on every terminal" {
  run_as_written()
  (name, value) = each(("TERM", "xterm"), ("TERM", "xterm-256color"), ("COLORTERM", "truecolor"))
  Env.vars["TERM"] = "xterm"
  Env.vars[name] = value
  Stdin.after(2s, "q")
  expect play("t") == 0 and Stdout.out.contains("48;2;") == (value == "truecolor")

  text = last_screen()
  expect text.lines()[2 + 14].starts_with(" / . . . . ↓ / . ≈m≈m/ / / / . ≈m♣g.k.kL .k.k/k≈ ≈ . . ")
  expect cell_on(text, 6, 11) == "∩k" and text.lines()[23].contains("t ages")
  expect text.lines()[1].contains("She stands on the Surveyors' map")
}

test "a lit cell stands out on a terminal with no colors" {
  run_as_written()
  (keys, lit) = each(
    ("p", ""),
    ("pp", "/∩"),
    ("ppdd", "/∩"),
    ("ppddt", "/ "),
    ("ppddt1", "∩2"),
    ("ppdds_", ""),
    ("ptp", "/ "),
    ("pdp", ""),
  )
  Env.vars["TERM"] = "xterm"
  Stdin.after(2s, "\x03")
  expect play(keys) == 130

  rows = last_frame()
    .runs()
    .map(
      row => row
        .filter(run => run.style.reverse and run.style.underline)
        .map(run => run.text)
        .join("")
    )
  expect rows.join("") == lit and rows[2 + 15] == lit
  if lit != "" { expect cell_on(last_screen(), 3, 15) == lit }
}

test "--seed and --page choose the page" {
  run_as_written()
  Env.arguments = ["--seed", "4294967295", "--page", "7"]
  Stdin.after(1s, "q")
  expect main() == 0
  expect Stdout.out.contains("seed 4294967295") and Stdout.out.contains("page 7 of 7")
}

test "a page or a seed that's out of range is refused" {
  run_as_written()
  Env.arguments = [each("--page=0", "--page=8", "--seed=-1", "--seed=4294967296")]
  expect main() == 2 and Terminal.mode is :normal
}

test "quitting says how to come back" {
  run_as_written()
  expect play(each("q", "duq", "dqy", "dqwqqqy")) == 0
  expect last_words() == "To come back: --seed 21 --page 4\n"
}

test "Ctrl-C says how to come back, whatever was going on" {
  run_as_written()
  expect play("d{each("", "q", "?", "v")}\x03") == 130
  expect last_words() == "To come back: --seed 21 --page 4\n"
}

test "on a terminal that has shrunk, q quits at once and says how to come back" {
  run_as_written()
  Terminal.after(2s, 60, 20)
  Signals.after(2s, :winch)
  Stdin.after(3s, "q")
  expect play("d") == 0 and last_screen().contains("This is 60 by 20")
  expect last_words() == "To come back: --seed 21 --page 4\n"
}

test "it names the next page while this one is won, and once it's turned" {
  run_as_written()
  (keys, number) = each(("q", 5), ("\rq", 5), ("uqy", 4), ("rqy", 4))
  expect play("{to_the_shrine}{keys}") == 0
  expect last_words() == "To come back: --seed 21 --page {number}\n"
}

test "watching the route to the shrine doesn't count as winning" {
  run_as_written()
  Stdin.after(30s, "\x03")
  expect play("v") == 130 and last_words() == "To come back: --seed 21 --page 4\n"
}

test "after the last page, it says that the book is finished" {
  var app = App.open(21, 7)
  expect farewell(app) == "To come back: --seed 21 --page 7"
  for move in book.make_puzzle(21, 7).solution { app.play(move) }
  expect farewell(app) == "You finished the book with seed 21."
}

test "the printed options open the same book, at the page that's still to be won" (
  seed: u32,
  number: PageNumber,
  is_won: Bool,
) {
  set_time_limit(120s)  // Each case makes several pages.
  if is_won and number == 7 { return }

  var app = App.open(seed, number)
  solution = book.make_puzzle(seed, number).solution
  for move in solution[..solution.size - if is_won { 0 } else { 1 }] { app.play(move) }
  Env.arguments = farewell(app).trim_prefix("To come back: ").words().map(word => "{word}")
  options = cli.read<Options>("scraped-map")
  expect options.seed == seed and options.page == number + if is_won { 1 } else { 0 }
}
