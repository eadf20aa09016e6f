// Tips, and what they do to the hints around them.
import ./player { Player, escape, has_score, message, page_down }
import ./samples { column, linked_rings, row }

test "a tip clears a refusal and selects a line, and a second t changes nothing" {
  var player = Player(:stray_twist, 24)
  expect player.press("s").contains("Snagged at C1 and B2")
  shown = player.press("t")
  expect message(shown) == "Tip: try row 2." and shown.count("X") == 0 and has_score(shown, 0, 0)
  expect player.state.game.selected == row(1)
  expect player.state.game.tangle() == player.state.puzzle.tangle()
  tipped = copy player.state
  expect player.press("t") == shown and player.state == tipped
}

test "each grid has its own tip, which goes with an undo" {
  var player = Player(:stray_twist, 24)
  shown = player.press("tst")
  expect message(shown) == "Tip: try row 4." and has_score(shown, 1, 0)
  expect player.state.game.selected == row(3)
  expect not player.press("u").contains("Tip:")
  expect player.state.game.tangle() == player.state.puzzle.tangle()
  expect player.state.game.selected == row(1)
}

test "an h straight after a tip only shows the hint, which counts as it would have" {
  var player = Player(:stray_twist, 24)
  shown = player.press("th")
  expect message(shown) == "Hint: swap row 2 with row 3 (s). 4 moves to go."
  expect has_score(shown, 0, 1)
  expect message(player.press("t")) == "Tip: try row 2."
  expect player.press("h") == shown
  expect has_score(player.press("h"), 1, 1)
}

test "tips add nothing to the hints at the finish, and then t does nothing" {
  var player = Player(:stray_twist, 24)
  _ = player.press("hh")
  for number in [4, 3, 1] {
    expect message(player.press("t")) == "Tip: try row {number}."
    _ = player.press(" ")
  }

  shown = player.press("")
  expect message(shown).starts_with("Loose at last, in 4 moves (par 4), with 1 hint!")
  finished = copy player.state
  expect player.press("t") == shown and player.state == finished
}

test "t does nothing on the rules page" {
  var player = Player(:stray_twist, 24)
  expect not player.press("?t" + escape).contains("Tip:")
  expect player.state.game.selected == row(0) and player.state == Player(:stray_twist, 24).state
}

test "a tip can name a column, with or without the sidebar" {
  var player = Player(:dropped_stitch, 3, terminal: (each(80, 60), 24))
  expect message(player.press("t")) == "Tip: try column A."
  expect player.state.game.selected == column(0)
}

test "where the hint is to undo, so is the tip, and neither a second t nor an h then undoes" {
  var player = Player.with_grid(linked_rings)
  shown = player.press("wt")
  expect message(shown) == "Tip: undo (u)." and has_score(shown, 1, 0)
  expect player.state.game.selected == row(3)
  expect player.press("t") == shown
  hinted = player.press("h")
  expect message(hinted) == "Hint: undo (u)." and has_score(hinted, 1, 1)
}

test "on the last level, a tip is given, and the sidebar and the whole rules page name t" {
  var player = Player(:gordian_skein, 14)
  shown = player.press("t")
  expect message(shown) == "Tip: try row 1."
  expect shown.contains("│ t h       tip, hint") and shown.contains("│ q         quit")
  rules = player.press("?")
  expect rules.contains("GOAL") and rules.contains("t gives a tip") and rules.contains("the deal.")
  expect player.press(page_down) == rules  // Page Down has nothing to scroll.
}
