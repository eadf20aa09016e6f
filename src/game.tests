import ./samples { column, from_picture, nested, row }

test "the selection steps between lines, and goes around at the edge" {
  var game = Game.new(from_picture(nested))
  game.select(:row, :back)
  expect game.selected == row(3)
  game.select(:row, :forward)
  game.select(:row, :forward)
  expect game.selected == row(1)
}

test "the selection follows the yarn around a corner" {
  var game = Game.new(from_picture(nested))
  game.select(:column, :forward)
  expect game.selected == column(3)
  game.select(:row, :back)
  expect game.selected == row(0)
}

test "the selection goes with a pushed line, and comes back with an undo" {
  var game = Game.new(from_picture(nested))
  game.push(:row, :back)
  expect game.selected == row(3) and game.is_solved()
  game.undo()
  expect game.selected == row(0) and game.tangle() == from_picture(nested)
  game.undo()
  expect game.notice == :nothing_to_undo
}

test "a refusal changes nothing but the notice, which lasts until the next key" {
  start = Game.new(from_picture("aa. a.a .aa"))
  var game = copy start
  game.push(:row, :forward)
  expect game.notice is some(:refused(:snagged(_, _)))
  expect Game { ..game, notice: none } == start
  game.push(:column, :forward)
  expect game == Game { ..start, notice: :pushed_lengthwise }
  game.select(:row, :forward)
  expect game.notice is none
}

test "each kink can be selected in turn, and shrunk" {
  var game = Game.new(from_picture("aa. .aa a.a"))
  game.select_next_kink()
  expect game.selected == row(1)
  game.select_next_kink()
  expect game.selected == row(0)
  game.select(:column, :back)
  game.select_next_kink()
  expect game.selected == row(0)
  game.shrink()
  expect game.is_solved() and game.selected == column(0)
  game.select_next_kink()
  expect game.notice == :no_kinks_left
}
