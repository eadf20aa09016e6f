// Dealing another puzzle, and the question that's asked before moves are lost.
import ./app { App }
import ./game { Game }
import ./player { Player, escape }
import ./snarl { Level }

test "Enter goes on to the next level, but only from a solved puzzle" {
  var player = Player.with_grid("aa. .aa a.a")
  expect player.press("\r").contains("Level 1, no. 1")
  expect player.press(" \r").contains("Level 2, no. 2")
  expect player.state.game == Game.new(snarl.deal(:dropped_stitch, 2).tangle())
  expect App.new(:gordian_skein, 1).next_level() == :gordian_skein
}

test "n deals another puzzle, and a digit changes the level" {
  var player = Player(:stray_twist, u32.max_value())
  expect player.press("n").contains("Level 1, no. 0")
  expect player.press("3").contains("Level 3, no. 1")
  expect player.press("90").contains("Level 3, no. 1")
}

test "a new puzzle isn't the old one over again, even in other colors" {
  (level, number, key) = each(
    (Level.stray_twist, 24, "n"),
    (:stray_twist, 300, "1"),  // Three in a row are alike.
    (:two_ply, 3726, "n"),
    (:two_ply, 4557, "n"),
  )
  var player = Player(level, u32(number))
  before = player.press("").replace("no. {number}", "")
  expect player.press(key).replace("no. {player.state.number}", "") != before
}

test "n passes over the tangles of the last nine puzzles, and no others" {
  (first, expected) = each(
    (4, [5, 7, 8, 9, 10, 12, 13, 16, 19, 27]),
    (5, [6, 7, 8, 9, 10, 12, 13, 16, 19, 24]),  // No. 24 has the tangle of no. 5.
  )
  var player = Player(:stray_twist, u32(first))
  for number in expected { expect player.press("n").contains("Level 1, no. {number} ") }
}

test "a puzzle is remembered through another level and starting over, but not by a new program" {
  var player = Player(:stray_twist, 4)
  expect player.press("2" + "r".repeat(9)).contains("Level 2, no. 5 ")
  expect player.press("1").contains("Level 1, no. 7 ")
  expect App.new(:stray_twist, 6).game.tangle() == App.new(:stray_twist, 4).game.tangle()
}

test "a stray key can't throw away a puzzle that's under way" {
  var player = Player(:stray_twist, 1)
  key = each("r", "n", "2", "q")
  asked = player.press("w" + key)
  expect asked.contains("will be lost") and asked.contains("Moves     1")
  expect player.press("wqu" + each("n", escape)).contains("Moves     1")
  expect player.state.mode is :playing and not player.session.has_quit()

  _ = player.press(key + "y")
  if key == "q" {
    expect player.session.has_quit()
  } else {
    expect player.state.game == Game.new(player.state.puzzle.tangle())
    expect (player.state.number == 1) == (key == "r")
  }
}
