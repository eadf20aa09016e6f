// Replays, of the player's own moves with `p` and of the solution with `g`.
import ./model
import ./player { Player, down, escape, has_score, left, message, right, up }
import ./samples { linked_rings, row }

const time_per_move = 700ms

// Solves a puzzle in three moves, with a refusal and a move that's undone along the way.
fn finisher() -> Player {
  var player = Player.with_grid("a...a .bb.. .b.b. ..bb. a...a")
  expect player.press("wu{down}s").contains("Snagged")
  expect player.press(" {up}{up}s{right}d").contains("Loose at last, in 3 moves")
  player
}

test "a replay runs through the moves that were kept, and stops at the end" {
  var player = finisher()
  finished = copy player.state.game
  expect player.press("p").contains("Move 1 of 3: shrink the kink in row 2.")
  expect player.wait(time_per_move).contains("Move 2 of 3: swap row 1 with row 2.")
  expect player.wait(time_per_move).contains("Move 3 of 3: roll column D around to the other side.")
  expect player.wait(time_per_move).contains("That's the end")
  expect player.session.next_timeout() is none
  expect player.press(" ").contains("Move 1 of 3")
  expect player.press(escape).contains("Loose at last") and player.state.game == finished
}

test "a replay can be paused, and stepped either way" {
  var player = finisher()
  expect player.press("p ").contains("(paused)") and player.wait(1m).contains("Move 1 of 3")
  expect player.press(left).contains("Grid      5")
  expect player.press(right).contains("Grid      4") and player.wait(1m).contains("Move 2 of 3")
  expect player.press(right.repeat(5) + left).contains("Move 3 of 3")
}

test "a puzzle that isn't finished has no replay" {
  var player = Player.with_grid("aa. .aa a.a")
  expect player.press("p").contains("Push row 1")
}

test "watching a solution leaves the player's own moves as they were" {
  var player = Player(:two_ply, 1)
  expect player.press("wg").contains("Move 1 of")
  expect player.press(right.repeat(100)).contains("Grid      4 → 4")
  expect player.press(escape).contains("Moves     1")
}

test "g starts from the player's grid, and shows the moves that the hints then give" {
  var player = Player(:stray_twist, 24)
  _ = player.press("w")
  rolled = copy player.state.game.tangle()
  _ = player.press("g")
  :replaying(watched) = copy player.state.mode else panic("there's no replay")
  count = watched.trail.moves.size
  expect watched.tangle() == rolled and model.is_untangled(watched.trail.end(), 1)

  expect has_score(player.press(escape), 1, 0) and player.state.game.tangle() == rolled
  expect player.state.game.selected == row(4)
  expect player.press("h").contains(" {count} moves to go.")
  expect message(player.press("h".repeat(2 * count - 1))).starts_with(
    "Loose at last, in {count + 1} moves (par {player.state.par}), after watching the solution!"
  )
  expect player.state.game.trail.moves[1..] == watched.trail.moves
}

test "saying no to quitting ends a replay, which still counts as watched" {
  var player = Player(:stray_twist, 24)
  expect player.press("wgq").contains("Quit?")
  shown = player.press("n")
  expect player.state.mode is :playing and has_score(shown, 1, 0)
  expect message(shown) == "Push row 5 with w or s."
  expect message(player.press("h".repeat(8)))
    .starts_with("Loose at last, in 5 moves (par 4), after watching the solution!")
}

test "where the hint is to undo, g says so, and counts as that hint" {
  var player = Player.with_grid(linked_rings)
  shown = player.press("wg")
  expect message(shown) == "Hint: undo (u)." and has_score(shown, 1, 1)
  expect player.state.mode is :playing and not player.state.game.help.has_watched
  expect player.press("h") == shown
}
