// These tests run the real main on a fake terminal. Time is simulated, so waiting takes no time.
import sockets { FakeSignals }
import system { FakeEnv, FakeLog, FakeStdin, FakeStdout }
import unix { FakeTerminal }

with Env = FakeEnv.new(),
  Log = FakeLog.new(),
  Signals = FakeSignals.new(),
  Stdin = FakeStdin { input: [], stays_open: true },
  Stdout, Console = FakeStdout.new(),
  Terminal = FakeTerminal.new()

test "q quits, and the terminal is put back" {
  // If the q were lost, the program would rightly keep running.
  run_as_written()
  Stdin.after(2s, "q")
  expect main() == 0 and Terminal.mode is :normal
  expect Stdout.out.contains("shrine")
}

// A slow link, or tmux, can deliver the two keys together.
test "Esc and a quick second key are both read" {
  run_as_written()
  Stdin.after(1s, "1")
  Stdin.after(2s, "\x1bq")
  Stdin.after(3s, "\x03")  // This only arrives if the q was lost.
  expect main() == 0
}

test "Ctrl-C isn't a success" {
  run_as_written()
  Stdin.after(1s, "{each("", "dq")}\x03")
  expect main() == 130
}

test "the terminal is put back after SIGTERM" {
  run_as_written()  // If the signal were lost, the program would rightly keep running.
  Signals.after(1s, :term)
  _ = main()
  expect Terminal.mode is :normal and Signals.exit_signal == :term
}

test "it says so if there's no terminal" {
  Terminal.attached = false
  expect main() == 1 and Log.lines.any(line => line.contains("can't use the terminal"))
}

test "the map is tinted only if the terminal has enough colors" {
  run_as_written()
  (term, is_tinted) = each(("xterm-256color", true), ("xterm", false))
  Env.vars["TERM"] = term
  Stdin.after(1s, "q")
  expect main() == 0 and Stdout.out.contains("48;5;") == is_tinted
  expect not Stdout.out.contains("103m") and Stdout.out.contains("@▸")
}

test "--seed and --page choose the page" {
  run_as_written()
  Env.arguments = ["--seed", "4294967295", "--page", "7"]
  Stdin.after(1s, "q")
  expect main() == 0
  expect Stdout.out.contains("seed 4294967295") and Stdout.out.contains("page 7 of 7")
}

test "a page or a seed that's out of range is refused" {
  run_as_written()
  Env.arguments = [each("--page=0", "--page=8", "--seed=-1", "--seed=4294967296")]
  expect main() == 2 and Terminal.mode is :normal
}
