// The finish, and what it says of the help that the player has had.
import ./player { Player, down, escape, has_score, message, up }
import ./samples { row }
import ./snarl { Level }

const solution_of_24 = "{down}s{down} {down} {down} "

test "each level fits in 80 by 24, and can be solved from the keyboard" {
  set_time_limit(120s)
  var player = Player(each(Level.all), 1)
  solution = copy player.state.puzzle.solution.moves
  for move in solution {
    shown = player.press("")
    expect shown.contains("A  ") and not shown.contains("…") and not shown.contains("Loose at last")
    player.make(move)
  }

  expect player.press("")
    .contains("Loose at last, in {solution.size} moves (par {player.state.par}), with no help!")
}

test "the first game in README.md goes as it says" {
  var player = Player(:stray_twist, 24)
  expect player.press("").contains(" 1  ┍━━━━━━━━━━━┑     ·     ·")
  expect player.press("{down}s").contains(" 4  ·     │     ╰─────◆     │")
  expect message(player.press("\t ".repeat(3)))
    .starts_with("Loose at last, in 4 moves (par 4), with no help!")
  expect player.press("\r").contains("Level 2, ")
}

test "a solved puzzle stays solved until a move is undone" {
  var player = Player.with_grid("aa. .aa a.a")
  expect player.press("{up}\t").contains("shrink its kink with Space")
  expect player.press(" wasd ")
    .contains("Loose at last, in 1 move (par {player.state.par}), with no help!")
  expect player.press("u").contains("Push row 1")
}

test "a finish with no help says so, and neither h nor g changes that afterward" {
  var player = Player(:stray_twist, 24)
  par = player.state.par
  shown = player.press(solution_of_24)
  expect message(shown)
    == "Loose at last, in 4 moves (par {par}), with no help! Press p to replay it, or Enter to go on."
  expect player.press("h") == shown
  expect player.press("g").contains("Move 1 of {par}:")
  expect player.state.mode is :replaying(watched)
    and watched.tangle() == player.state.puzzle.tangle()
  expect player.press(escape) == shown
  expect player.press("u ") == shown
}

test "help lasts through an undo, until the player starts over" {
  (before, help) = each(
    ("g{escape}r", "with no help"),
    ("hr", "with no help"),
    ("h", "with 1 hint"),
    ("hhu", "with 1 hint"),
    ("hhuh", "with 2 hints"),
    ("wg{escape}u", "after watching the solution"),
    ("g{escape}h", "after watching the solution"),
    ("t", "with tips but no hints"),
    ("tsu", "with tips but no hints"),
    ("tr", "with no help"),
    ("?t{escape}", "with no help"),
    ("th", "with 1 hint"),
    ("tg{escape}", "after watching the solution"),
  )
  var player = Player(:stray_twist, 24)
  _ = player.press(before)
  while player.state.game.selected != row(0) { _ = player.press(down) }
  expect message(player.press(solution_of_24)).contains("(par {player.state.par}), {help}! Press p")
}

test "the longest finish is whole in 60 columns" {
  var player = Player(:stray_twist, 24, terminal: (60, 24))
  _ = player.press("g" + escape)
  expect message(player.press(solution_of_24))
    .ends_with("solution! Press p to replay it, or Enter to go on.")
}

test "the finish of the last level counts every hint, and Enter deals another with none" {
  var player = Player(:gordian_skein, 0)
  expect message(player.press("h".repeat(60)))
    .starts_with("Loose at last, in 30 moves (par 30), with 30 hints!")
  shown = player.press("\r")
  expect shown.contains("Level 8, no. 1 ") and shown.contains("(par 37)") and has_score(shown, 0, 0)
}
