import ./samples { from_picture, picture }

const nested = "a..a .bb. .bb. a..a"

test "a swap exchanges two lines, and the runs across them stretch to follow" {
  tangle = from_picture(nested)
  expect tangle.swapped(Line { axis: :row, at: 0 }) == from_picture(".bb. a..a .bb. a..a")
  expect tangle.swapped(Line { axis: :column, at: 2 }) == from_picture("a.a. .b.b .b.b a.a.")
}

test "a roll takes an edge line around to the other side" {
  tangle = from_picture("aa. a.a .aa")
  expect tangle.rolled(:row, :back) == from_picture("a.a .aa aa.")
  expect tangle.rolled(:row, :forward) == from_picture(".aa aa. a.a")
  expect tangle.rolled(:column, :back) == from_picture("a.a .aa aa.")
  expect picture(from_picture(nested).rolled(:column, :forward)) == "aa.. ..bb ..bb aa.."
}
