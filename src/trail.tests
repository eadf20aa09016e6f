import ./samples { from_picture, nested, push, row }

const roll = push(row(0), :back)
const swap_down = push(row(0), :forward)

test "moves are recorded, and undone in turn" {
  start = from_picture(nested)
  var trail = Trail.new(start)
  trail.play(swap_down)
  trail.play(roll)
  expect trail.moves == [swap_down, roll] and trail.end() == from_picture("a..a .bb. a..a .bb.")
  expect trail.undo() == roll and trail.end() == from_picture(".bb. a..a .bb. a..a")
  expect trail.undo() == swap_down and trail.end() == start
  expect trail.undo() is none
}

test "a refused move isn't recorded" {
  var trail = Trail.new(from_picture("aa. a.a .aa"))
  expect trail.play(swap_down) fails :snagged(_, _)
  expect trail.moves.is_empty() and trail.end() == trail.start()
}
