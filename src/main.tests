// These tests run the real main on a fake terminal. Time is simulated, so waiting takes no time.
import sockets { FakeSignals }
import system { FakeEnv, FakeLog, FakeStdin, FakeStdout }
import unix { FakeTerminal }
import extra/tui { Color }

with Env = FakeEnv.new(),
  Log = FakeLog.new(),
  Signals = FakeSignals.new(),
  Stdin = FakeStdin { input: [], stays_open: true },
  Stdout, Console = FakeStdout.new(),
  Terminal = FakeTerminal.new()

test "q quits, and the terminal is put back" {
  // If the q were lost, the program would rightly keep running.
  run_as_written()
  Stdin.after(2s, "q")
  expect main() == 0 and Terminal.mode is :normal
  expect Stdout.out.contains("Stray Twist")
}

test "Ctrl-C isn't a success" {
  run_as_written()
  Stdin.after(1s, "\x03")
  expect main() == 130
}

test "Ctrl-C doesn't ask, even with a move to lose" {
  run_as_written()
  Stdin.after(1s, "w\x03")
  expect main() == 130 and not Stdout.out.contains("will be lost")
}

test "Esc and a key typed right after it count as two keys" {
  run_as_written()
  Stdin.after(1s, "g")
  Stdin.after(2s, "\x1bq")
  expect main() == 0
}

test "the terminal is put back after SIGTERM" {
  run_as_written()  // If the signal were lost, the program would rightly keep running.
  Signals.after(1s, :term)
  _ = main()
  expect Terminal.mode is :normal and Signals.exit_signal == :term
}

test "it says so if there's no terminal" {
  Terminal.attached = false
  expect main() == 1 and Log.lines.any(line => line.contains("can't use the terminal"))
}

test "the options choose the puzzle" {
  run_as_written()
  Env.arguments = ["--level", "3", "--puzzle", "4294967295"]
  Stdin.after(1s, "q")
  expect main() == 0 and Stdout.out.contains("Level 3, no. 4294967295")
}

test "with no options, the puzzle is a random one" {
  run_as_written()
  Random.below.answer_next(54321)
  Stdin.after(1s, "q")
  expect main() == 0 and Stdout.out.contains("Level 1, no. 54321")
}

test "a level that doesn't exist is refused" {
  Env.arguments = ["--level", each("0", "9", "x")]
  expect main() == 2 and Stdout.out.is_empty()
}

test "so is a puzzle's number that's out of range" {
  Env.arguments = ["--puzzle", each("4294967296", "-1")]
  expect main() == 2 and Stdout.out.is_empty()
  expect Log.lines == ["skein: --puzzle must be from 0 to 4294967295 (see --help)"]
}

test "on a terminal with 16 colors, no loop is bright red" {
  run_as_written()
  Env.vars["TERM"] = "linux"
  Env.arguments = ["--level", "8", "--puzzle", "1"]
  Stdin.after(1s, "q")
  expect main() == 0 and not Stdout.out.contains(";91m")
}

const basic_colors: [Color; 8] = [:black, :red, :green, :yellow, :blue, :magenta, :cyan, :white]

// The colors in which any of the glyphs are drawn. A bright color counts as its dark one.
fn hues_of(frame: tui.Frame, glyphs: Str) -> List<Color> {
  var hues = List<Color>()
  for runs in frame.runs() {
    for run in runs.filter(run => glyphs.chars.any(glyph => run.text.contains("{glyph}"))) {
      match run.style.color {
        :usual => {}
        :numbered(number) if number < 16 => hues.push_unique(basic_colors[number % 8])
        else => hues.push_unique(run.style.color)
      }
    }
  }

  hues
}

test "on any terminal with colors, each loop has its own, and none has a mark's" {
  run_as_written()
  Env.vars["TERM"] = each("linux", "xterm-256color")
  Env.arguments = ["--level", "8", "--puzzle", "1"]
  Stdin.after(1s, "q")
  expect main() == 0

  var pane = tui.Pane.new(80, 24, 0)
  _ = pane.push(Stdout.out.cut_bytes("\x1b[?1049l").0)  // up to where it leaves the full screen
  hues = hues_of(pane.frame(0), "╭╮╰╯")
  expect hues.size == 4 and not hues.any(hue => hue is :red | :yellow | :black | :white)
}
