// Selecting, moving and undoing, and what a refusal or Tab says. Each of the view's other subjects
// has a file of its own, such as view_hints.tests.
import ./player { Player, down, has_score, message, right, shift_down, up }
import ./samples { from_picture, linked_rings, nested, row }
import ./snarl { Level }

const no_kinks_yet = "There are no kinks yet. Push lines until two short runs meet at a corner."
const no_kinks_left = "No kinks are left. Push the loops apart until each is outside the others."

// Many of the tests play this puzzle. Its rows run A–C, B–D, A–E, C–D and B–E.
test "level 1, no. 24 has the grid that the tests expect" {
  expect Player(:stray_twist, 24).state.game.tangle()
    == from_picture("a.a.. .a.a. a...a ..aa. .a..a")
}

test "the prompt names the selected line and the keys that push it" {
  var player = Player.with_grid(nested)
  expect player.press("").contains("Push row 1 with w or s.")
  expect player.press(right).contains("Push column D with a or d.")
}

test "Shift and an arrow pushes too" {
  var player = Player.with_grid(nested)
  expect player.press(shift_down).contains("Crossings 2")
  expect player.state.game.selected == row(1)
}

test "Backspace undoes on a terminal that sends it as Ctrl-H" {
  var player = Player(:stray_twist, 1)
  expect player.press("w\x08").contains("Moves     0")
}

type KeyChoices = List<u8> where it.size <= 60

test "whatever keys are pressed, undoing every move leads back to the puzzle" (
  choices: KeyChoices,
) {
  set_time_limit(120s)
  var player = Player(:stray_twist, 1)
  _ = player.frame()
  for choice in choices {
    events = player.session.active_events()
    player.session.send_event(events[choice % events.size])
    _ = player.wait(time_per_move)
  }

  var undone = copy player.state.game
  while not undone.trail.moves.is_empty() { undone.undo() }
  expect undone.tangle() == player.state.puzzle.tangle()
}

test "a refused swap marks the ends that interfere, and names them" {
  var player = Player.with_grid(linked_rings)
  shown = player.press("s")
  expect shown.contains("Snagged at C1 and B2") and shown.count("X") == 2
  expect player.press(down).count("X") == 0
  expect player.state.game.trail.moves.is_empty()
}

test "all four ends of twin runs are shown" {
  var player = Player.with_grid(nested)
  shown = player.press("{down}s")
  expect shown.contains("Snagged at B2, C2, B3 and C3") and shown.count("X") == 4
}

test "a key that does nothing says why" {
  (keys, reason) = each(
    (" ", "Not a kink yet"),
    ("{down} ", "only four corners"),
    ("{up} ", "too long"),
    ("a", "A row moves up or down"),
    ("{right}w", "A column moves sideways"),
    ("u", "nothing to undo"),
  )
  var player = Player.with_grid("aa... ...bb ...bb .aa.. a.a..")
  expect player.press(keys).contains(reason)
}

test "a refusal names the kind of snag, and Tab says when there's no kink" {
  var player = Player.with_grid(linked_rings)
  expect player.press("s").contains("each run has just one end inside")
  expect message(player.press("\t")) == no_kinks_left
  player = Player.with_grid("aa. a.a .aa")
  expect player.press("s").contains("their ends are level")
}

test "while a loop has a corner to spare, Tab says to make a kink" {
  (level, number) = each((Level.cats_cradle, 5), (:stray_twist, 24))
  var player = Player(level, u32(number))
  expect message(player.press("\t")) == no_kinks_yet
}

test "with one rectangle inside another, Tab says to part them, and an undo brings a kink back" {
  var player = Player(:cats_cradle, 5)
  _ = player.press("h".repeat(28))
  selected = player.state.game.selected
  shown = player.press("\t")
  expect message(shown) == no_kinks_left and has_score(shown, 14, 14)
  expect player.state.game.selected == selected
  expect message(player.press("u\t")) == "Push row 4 with w or s, or shrink its kink with Space."
}

test "Tab says the same of rectangles that cross" {
  var player = Player(:two_ply, 0)
  shown = player.press("h".repeat(16) + "\t")
  expect message(shown) == no_kinks_left and shown.contains("Crossings 2 ")
}
