import ./grid { Axis, Line }
import ./model
import ./samples { SmallSize, from_picture, nested, push }

test "the plain loops are squares down the diagonal" {
  expect plain(2) == from_picture("aa.. aa.. ..bb ..bb")
}

test "rectangles that are clear of each other are untangled" {
  expect is_untangled(from_picture("aa aa"))
  expect is_untangled(from_picture("..aa ..aa bb.. bb.."))
  expect is_untangled(from_picture("a..a a..a .bb. .bb."))
  expect is_untangled(from_picture("aa.. ..bb aa.. ..bb"))
}

test "a loop with a spare corner isn't plain, though nothing crosses" {
  tangle = from_picture("aa. .aa a.a")
  expect crossing_count(tangle) == 0 and not is_untangled(tangle)
}

test "a loop inside another isn't separate, though nothing crosses" {
  tangle = from_picture(nested)
  expect crossing_count(tangle) == 0 and not is_untangled(tangle)
}

test "rectangles that overlap aren't separate" {
  for (drawn, crossings) in [(".bb. a..a .bb. a..a", 2), (".bb. a..a a..a .bb.", 4)] {
    tangle = from_picture(drawn)
    expect crossing_count(tangle) == crossings and not is_untangled(tangle)
  }
}

test "crossings are counted as a plain model counts them" (size: SmallSize, seed: u32) {
  tangle = samples.shuffled(size, seed)
  expect crossing_count(tangle) == model.crossing_count(samples.cells_of(tangle))
}

type LoopCount = Int where 1 <= it <= 4

test "pushed loops are untangled just when a plain model says so" (
  count: LoopCount,
  pushes: List<(Axis, u8)>,
) {
  var tangle = plain(count)
  for (axis, at) in pushes {
    move = push(Line { axis, at: at % tangle.size() }, :forward)
    if moves.refusal(tangle, move) is none { tangle = moves.after(tangle, move) }
    expect is_untangled(tangle) == model.is_untangled(tangle, count)
  }
}
