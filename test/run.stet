// Types into the built program, PROGRAM, on a terminal of its own, and checks what it draws.
import exec
import net
import random
import settings
import tasks
import extra/tui

// Plays the program's output on `screen`, which is a terminal emulator, until that shows `text`.
fn wait_for(terminal: net.Conn, edit screen: tui.Pane, text: Str) {
  while not screen.frame(0).text().contains(text) {
    output = tasks.limit_waits(10s, () => terminal.next()) catch _ { none }
    _ = screen.push(output else panic("it didn't show {text}, but {screen.frame(0).text()}"))
  }
}

fn expect_within_a_second(terminal: net.Conn, edit screen: tui.Pane, keys: Str, text: Str) {
  start = Clock.monotonic()
  terminal.add(keys.bytes)
  wait_for(terminal, edit screen, text)
  if Clock.monotonic() - start >= 1s { panic("it took a second or more to show {text}") }
}

// Each of these selects a line and tries to push it.
const pushes: List<Text> = ["\x1b[Aw", "\x1b[Bw", "\x1b[Bs", "\x1b[Ca", "\x1b[Cd", "\x1b[Dd"]

fn stray(terminal: net.Conn, edit screen: tui.Pane, seed: u32) {
  var rng = random.new(seed)
  for _ in 0..20 {
    for _ in 0..30 { terminal.add(pushes[rng.below(pushes.size)].bytes) }

    // Opening and closing the rules shows that it has caught up.
    terminal.add("?".bytes)
    wait_for(terminal, edit screen, "How to play")
    terminal.add("?".bytes)
    wait_for(terminal, edit screen, "Crossings")
  }
}

fn follow_hints(terminal: net.Conn, edit screen: tui.Pane) {
  expect_within_a_second(terminal, edit screen, "h", " to go.")
  count =
    screen.frame(0).text().cut_text("). ").1?.cut(' ').0.to_int() else panic("it has no count")
  for to_go in reverse 1..count {
    expect_within_a_second(
      terminal,
      edit screen,
      "hh",
      ". {to_go.with_noun("move", "moves")} to go.",
    )
  }

  expect_within_a_second(terminal, edit screen, "h", "after watching the solution!")
}

// The first level has the most repeats to pass over.
fn deal_many(terminal: net.Conn, edit screen: tui.Pane) {
  for _ in 0..30 {
    terminal.add("w".bytes)
    wait_for(terminal, edit screen, "Moves     1")
    expect_within_a_second(terminal, edit screen, "ny", "Moves     0")
  }
}

fn main() {
  program = settings.program("PROGRAM") else panic("PROGRAM isn't set")
  options = exec.Start {
    input: :terminal,
    output: :terminal,
    rows: 24,
    columns: 80,
    input_permit: exec.any_input(),
  }

  :started(child) = exec.start(program, options) else panic("it didn't start")
  terminal = Exec.stream(child, :input) else panic("it has no terminal")
  var screen = tui.Pane.new(80, 24, 0)
  wait_for(terminal, edit screen, "Stray Twist")
  deal_many(terminal, edit screen)

  // The last level has the largest grid.
  expect_within_a_second(terminal, edit screen, "8", "Grid      16")
  terminal.add("g{"\x1b[C".repeat(100)}".bytes)  // No solution is that long.
  wait_for(terminal, edit screen, "Grid      8 → 8")
  wait_for(terminal, edit screen, "That's the end")
  terminal.add("\x1b".bytes)
  wait_for(terminal, edit screen, "Push row 1")
  stray(terminal, edit screen, 1)
  expect_within_a_second(terminal, edit screen, "t", "Tip: try ")
  wait_for(terminal, edit screen, "Hints     0")

  // The tip has found a way from here, so move on, or `g` would have nothing to search for.
  stray(terminal, edit screen, 2)
  expect_within_a_second(terminal, edit screen, "g", "Move 1 of")
  terminal.add("\x1b".bytes)
  wait_for(terminal, edit screen, "select a row")
  follow_hints(terminal, edit screen)
  terminal.add("r".bytes)
  wait_for(terminal, edit screen, "Hints     0")
  terminal.add("w".bytes)
  wait_for(terminal, edit screen, "Moves     1")
  terminal.add("q".bytes)
  wait_for(terminal, edit screen, "Quit?")
  terminal.add("y".bytes)

  // Read to the end, since it can't end while the terminal's buffer is full.
  while tasks.limit_waits(10s, () => terminal.next()) is not none {}
  if not exec.wait_for_end(child) is :exited(0) { panic("it didn't end cleanly") }
}
