// Terminals of other sizes: the sidebar, the top line, and a grid that's out of sight.
import ./app { App }
import ./player { Player, down, escape, has_score, message, up }

test "a screen of any size can be drawn" (columns: u8, rows: u8) {
  var player = Player.with_grid("aa. .aa a.a")
  _ = player.resize(columns, rows)
  expect player.frame().columns == columns
}

test "the sidebar is whole and names every key, in 24 rows or more" {
  var player = Player(:gordian_skein, u32.max_value())
  shown = player.resize(80, each(24, 25, 26))
  expect not shown.contains("…")
  for key in [
    "↑ ↓", "← →", "w a s d", "Space", "Tab", "u", "r", "t h", "g", "n", "1 to 8", "?", "q",
  ] {
    expect shown.contains("│ {key.pad_end(10)}")
  }
}

test "below 72 columns, a line takes the sidebar's place" {
  var player = Player(:gordian_skein, 1)
  columns = each(71, 72)
  shown = player.resize(columns, 24, keys: "w")
  expect shown.contains("Crossings") == (columns == 72)
  expect shown.contains("Gordian Skein, 1 move (par {player.state.par})") == (columns == 71)
  expect not shown.contains("needs a larger terminal")
}

test "in 60 by 24, the top line has the par, a hint is whole, and the rules name h" {
  var player = Player(:dropped_stitch, 0, terminal: (60, 24))
  par = player.state.par
  expect player.press("").starts_with("Dropped Stitch, 0 moves (par {par})")
  hint = message(player.press("h"))
  expect hint.starts_with("Hint: ") and hint.ends_with(". {par} moves to go.")
  expect player.press("?").contains("h gives a hint")
}

test "a terminal that's too small for the grid is told so" {
  var player = Player(:two_ply, 1, terminal: (60, 8))
  expect player.press("").contains("needs a larger terminal")
}

test "the largest grid needs 35 by 20, or 72 by 19 beside the sidebar" {
  (terminal, fits) = each(
    ((35, 20), true),
    ((72, 19), true),
    ((34, 20), false),
    ((35, 19), false),
    ((71, 19), false),
    ((72, 18), false),
  )
  var player = Player(:gordian_skein, 0, terminal)
  shown = player.press("")
  expect shown.contains("A B C D") == fits
  expect shown.contains("This puzzle needs a larger") == not fits
}

test "a grid that has shrunk needs the room that it was dealt with" {
  var player = Player(:cats_cradle, 5)
  expect player.press("h".repeat(28)).contains("Grid      6 ")
  expect player.resize(60, 14).contains("needs a larger terminal")
  _ = player.press("hh")
  shown = player.resize(60, 15)
  expect shown.starts_with("Cat's Cradle, 14 moves (par 15)") and shown.contains("A  B  C")
  expect message(shown, rows: 15) == "Push column F with a or d."
}

test "a grid that's out of sight takes no moves and gets no help, until the terminal is larger" {
  var player = Player(:gordian_skein, 0)
  dealt = player.press("")
  _ = player.resize(60, 16)
  shown = player.press("w{down}thhg")
  expect shown.starts_with("Gordian Skein, 0 moves (par 30)") and player.state.mode is :playing
  expect shown.contains("needs a larger terminal") and shown.contains("Press ? for the rules")
  expect not shown.contains("row") and not shown.contains("column")
  expect player.resize(80, 24) == dealt and has_score(dealt, 0, 0)
  expect has_score(player.press("w"), 1, 0)
}

test "a grid that's out of sight can't be undone or started over, but it can be left" {
  var player = Player(:gordian_skein, 0)
  _ = player.press("w")
  _ = player.resize(60, 16)
  shown = player.press("u\x7f\x08r")
  expect shown.starts_with("Gordian Skein, 1 move (") and player.state.mode is :playing
  expect player.press("1").contains("Leave this puzzle?")
  expect not player.press("y").contains("needs a larger terminal")
  expect player.state.game == App.new(:stray_twist, 1).game and player.state.number == 1
  expect player.press("w").starts_with("Stray Twist, 1 move (")
}

test "a question is still asked once the grid is out of sight, and yes still answers it" {
  var player = Player(:gordian_skein, 0)
  _ = player.press("wr")
  expect player.resize(60, 16).contains("Start over?")
  expect player.press("y").starts_with("Gordian Skein, 0 moves (par 30)")
}

test "a finished grid that's out of sight keeps its finish, and p and Enter work" {
  var player = Player(:gordian_skein, 0)
  _ = player.press("h".repeat(60))
  _ = player.resize(60, 16)
  shown = player.press("ugr")
  expect shown.starts_with("Gordian Skein, 30 moves (par 30)")
  expect message(shown, rows: 16).starts_with("Loose at last")
  expect message(player.press("p"), rows: 16)
    == "Move 1 of 30: roll column A around to the other side."
  expect player.press(escape + "\r").starts_with("Gordian Skein, 0 moves (par 37)")
}

test "a hint, a tip or a refusal goes out of sight with the grid, and comes back with it" {
  var player = Player(:stray_twist, 24)
  before = player.press(each("wh", "wt", "wa", "w ", "ww"))
  expect not before.contains("Push row")
  expect player.resize(80, 7).lines()[5..].all(line => line.is_blank())
  _ = player.press("h{up}")
  expect player.resize(80, 24) == before
}

test "a hint that went out of sight is still followed by the next h that's pressed in sight of it" {
  var player = Player(:stray_twist, 24)
  _ = player.press("h")
  _ = player.resize(60, 8)
  _ = player.press(each("h", "w", "x"))
  expect has_score(player.resize(80, 24), 0, 1) and has_score(player.press("h"), 1, 1)
}

test "a key that comes with a resize goes by the new size" {
  var player = Player(:gordian_skein, 0, terminal: (60, 16))
  expect player.press("w").contains("0 moves")
  expect has_score(player.resize(80, 24, keys: "w"), 1, 0)
  expect player.resize(60, 16, keys: "u").contains("1 move (")
}
