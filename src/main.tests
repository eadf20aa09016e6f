// These tests run the real main on a fake terminal. Time is simulated, so waiting takes no time.
import sockets { FakeSignals }
import system { FakeEnv, FakeLog, FakeStdin, FakeStdout }
import unix { FakeTerminal }

with Env = FakeEnv.new(),
  Log = FakeLog.new(),
  Signals = FakeSignals.new(),
  Stdin = FakeStdin { input: [], stays_open: true },
  Stdout, Console = FakeStdout.new(),
  Terminal = FakeTerminal.new()

test "q quits, and the terminal is put back" {
  // If the q were lost, the program would rightly keep running.
  run_as_written()
  Stdin.after(2s, "q")
  expect main() == 0 and Terminal.mode is :normal
  expect Stdout.out.contains("Stray Twist")
}

test "Ctrl-C isn't a success" {
  run_as_written()
  Stdin.after(1s, "\x03")
  expect main() == 130
}

test "Ctrl-C doesn't ask, even with a move to lose" {
  run_as_written()
  Stdin.after(1s, "w\x03")
  expect main() == 130 and not Stdout.out.contains("will be lost")
}

test "Esc and a key typed right after it count as two keys" {
  run_as_written()
  Stdin.after(1s, "g")
  Stdin.after(2s, "\x1bq")
  expect main() == 0
}

test "the terminal is put back after SIGTERM" {
  run_as_written()  // If the signal were lost, the program would rightly keep running.
  Signals.after(1s, :term)
  _ = main()
  expect Terminal.mode is :normal and Signals.exit_signal == :term
}

test "it says so if there's no terminal" {
  Terminal.attached = false
  expect main() == 1 and Log.lines.any(line => line.contains("can't use the terminal"))
}

test "the options choose the puzzle" {
  run_as_written()
  Env.arguments = ["--level", "3", "--puzzle", "4294967295"]
  Stdin.after(1s, "q")
  expect main() == 0 and Stdout.out.contains("Level 3, no. 4294967295")
}

test "with no options, the puzzle is a random one" {
  run_as_written()
  Random.below.answer_next(54321)
  Stdin.after(1s, "q")
  expect main() == 0 and Stdout.out.contains("Level 1, no. 54321")
}

test "a level that doesn't exist is refused" {
  Env.arguments = ["--level", each("0", "9", "x")]
  expect main() == 2 and Stdout.out.is_empty()
}

test "on a terminal with 16 colors, no loop is bright red" {
  run_as_written()
  Env.vars["TERM"] = "linux"
  Env.arguments = ["--level", "8", "--puzzle", "1"]
  Stdin.after(1s, "q")
  expect main() == 0 and not Stdout.out.contains(";91m")
}
