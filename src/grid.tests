import ./samples { column, from_picture, nested, picture, row }

test "a swap exchanges two lines, and the runs across them stretch to follow" {
  tangle = from_picture(nested)
  expect tangle.swapped(row(0)) == from_picture(".bb. a..a .bb. a..a")
  expect tangle.swapped(column(2)) == from_picture("a.a. .b.b .b.b a.a.")
}

test "a roll takes an edge line around to the other side" {
  tangle = from_picture("aa. a.a .aa")
  expect tangle.rolled(:row, :back) == from_picture("a.a .aa aa.")
  expect tangle.rolled(:row, :forward) == from_picture(".aa aa. a.a")
  expect tangle.rolled(:column, :back) == from_picture("a.a .aa aa.")
  expect picture(from_picture(nested).rolled(:column, :forward)) == "aa.. ..bb ..bb aa.."
}

test "a kink is a corner between two short runs" {
  tangle = from_picture("aa. .aa a.a")
  expect tangle.has_kink(row(0))
  expect tangle.has_kink(column(1))
  expect not tangle.has_kink(row(2))
}

test "a short run between long ones is slack, but isn't a kink" {
  tangle = from_picture("aa... ...bb ...bb .aa.. a.a..")
  line = row(0)
  expect tangle.is_slack(line) and not tangle.has_kink(line)
}

test "a closed square has no kink" {
  expect not from_picture("aa aa").has_kink(Line { axis: each(Axis.all), at: each(0, 1) })
}

test "shrinking a kink takes away a row and a column" {
  tangle = from_picture("aa... .aa.. a.a.. ...bb ...bb")
  line = Line { axis: each(Axis.all), at: 1 }
  expect tangle.without(line) == from_picture("aa.. aa.. ..bb ..bb")
}

test "a corner can be kinked in four ways" {
  square = from_picture("aa aa")
  corner = Cell { row: 0, column: 0 }
  expect square.kinked(corner, 0, :back) == from_picture("aa. a.a .aa")
  expect square.kinked(corner, 0, :forward) == from_picture("aa. .aa a.a")
  expect square.kinked(corner, 1, :back) == from_picture("a.a aa. .aa")
  expect square.kinked(corner, 1, :forward) == from_picture(".aa aa. a.a")
}

test "a grid's shape is where its corners are, and not their colors" {
  tangle = from_picture(nested)
  expect tangle.has_shape_of(from_picture("b..b .aa. .aa. b..b"))
  expect not tangle.has_shape_of(from_picture(each("a..a .bb. a..a .bb.", "aa aa")))
}
