import ./model
import ./samples { cells_of, from_picture, linked_rings, nested, trefoil }
import ./snarl { Level }

// Makes the moves by the plain model of the rules.
fn expect_solves(start: Grid, loop_count: Size) {
  route = solve(start) else panic("no way was found from {samples.picture(start)}")
  var cells = cells_of(start)
  for move in route.moves {
    expect not model.is_untangled(samples.from_cells(cells), loop_count)
    cells = model.after(cells, move) else panic("the model refuses a move")
  }

  expect model.is_untangled(samples.from_cells(cells), loop_count)
}

test "a way is found from a deal, and from wherever random moves lead" (
  level: Level,
  number: u32,
  count: u8,
  seed: u32,
) {
  set_time_limit(120s)
  dealt = snarl.deal(level, number).tangle()
  expect_solves(samples.wandered(dealt, count, seed, may_shrink: seed % 2 == 0), level.loops)
}

test "a finished grid takes no moves, and a kink or a loop inside another takes one" {
  (drawn, count) = each(("aa aa", 0), ("aa. .aa a.a", 1), (nested, 1))
  expect solve(from_picture(drawn))?.moves.size == count
}

test "there's no way to loosen linked rings or a knot" {
  expect solve(from_picture(each(linked_rings, trefoil))) is none
}

test "nor a knot on the largest grid" {
  set_time_limit(120s)
  expect solve(samples.shuffled(16, 1)) is none
}
