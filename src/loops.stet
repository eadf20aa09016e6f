// How tangled a grid is, and what it looks like when it isn't.
import ./grid { Grid }
import ./moves { Move }
import ./runs { Run }

// That many squares, down the diagonal.
pub fn plain(count: Size) -> Grid {
  require count >= 1
  claim result.size() == 2 * count and is_untangled(result)

  sides =
    List.filled_by(2 * count, at => Run { low: at / 2 * 2, high: at / 2 * 2 + 1, yarn: at / 2 })
  Grid.of(sides, sides)
}

pub fn is_crossing(tangle: Grid, row: Size, column: Size) -> Bool {
  require row < tangle.size(), column < tangle.size()

  tangle.rows[row].passes(column) and tangle.columns[column].passes(row)
}

pub fn crossing_count(tangle: Grid) -> Int {
  var count = 0
  for row, run in tangle.rows {
    for column in run.low + 1..run.high {
      if is_crossing(tangle, row, column) { count += 1 }
    }
  }

  count
}

// Whether every loop is a rectangle that lies wholly outside the others.
pub fn is_untangled(tangle: Grid) -> Bool {
  claim never panics

  has_only_rectangles(tangle)
    and tangle.rows.all(a => tangle.rows.all(b => a.has_span_of(b) or are_apart(tangle, a, b)))
}

// They may cross, or lie inside each other.
pub fn has_only_rectangles(tangle: Grid) -> Bool {
  tangle.rows.all(run => is_side_of_rectangle(tangle, run))
}

fn is_side_of_rectangle(tangle: Grid, run: Run) -> Bool {
  require run.high < tangle.size()
  claim never panics

  tangle.columns[run.low].has_span_of(tangle.columns[run.high])
}

// Whether there's a gap between the two rectangles that have these rows for sides.
fn are_apart(tangle: Grid, a: Run, b: Run) -> Bool {
  a.is_apart_from(b) or tangle.columns[a.low].is_apart_from(tangle.columns[b.low])
}

// A rectangle of cells, with its edges.
pub spec data Rectangle { top: Int, bottom: Int, left: Int, right: Int }

// Four corners that are placed like this are a whole loop, since no line has a third.
spec fn is_plain_loop(tangle: Grid, box: Rectangle) -> Bool {
  box.top < box.bottom
    and box.left < box.right
    and tangle.corner_at(box.top, box.left) is not none
    and tangle.corner_at(box.top, box.right) is not none
    and tangle.corner_at(box.bottom, box.left) is not none
    and tangle.corner_at(box.bottom, box.right) is not none
}

// Whether each row's run is the top or the bottom of a plain loop.
pub spec fn loops_are_plain(tangle: Grid) -> Bool {
  every row in 0..tangle.size() {
    any box: Rectangle {
      is_plain_loop(tangle, box) and (row == box.top or row == box.bottom)
    }
  }
}

// Whether no cell is on or inside two plain loops.
pub spec fn loops_are_separate(tangle: Grid) -> Bool {
  every a: Rectangle {
    every b: Rectangle {
      if is_plain_loop(tangle, a) and is_plain_loop(tangle, b) and share_a_cell(a, b) { a == b }
    }
  }
}

spec fn share_a_cell(a: Rectangle, b: Rectangle) -> Bool {
  max(a.top, b.top) <= min(a.bottom, b.bottom) and max(a.left, b.left) <= min(a.right, b.right)
}

// The puzzle is finished when the loops are plain and separate, and at no other time.
pub proof fn untangled_means_plain_and_separate(tangle: Grid) {
  claim is_untangled(tangle) == (loops_are_plain(tangle) and loops_are_separate(tangle))
  claim has_only_rectangles(tangle) == loops_are_plain(tangle)

  prove every row, run in tangle.rows {
    is_side_of_rectangle(tangle, run) == is_plain_loop(tangle, box_from(tangle, row))
  }

  prove every box: Rectangle {
    if is_plain_loop(tangle, box) {
      box == box_from(tangle, box.top) and box == box_from(tangle, box.bottom)
    }
  }

  prove every row in 0..tangle.size() {
    row == box_from(tangle, row).top or row == box_from(tangle, row).bottom
  }

  prove loops_are_plain(tangle) == tangle.rows.all(run => is_side_of_rectangle(tangle, run))
  prove every i, a in tangle.rows {
    every j, b in tangle.rows {
      are_apart(tangle, a, b) == not share_a_cell(box_from(tangle, i), box_from(tangle, j))
    }
  }

  prove if is_untangled(tangle) { loops_are_separate(tangle) }
}

// The rectangle that has a row's run and its left leg for two of its sides.
spec fn box_from(tangle: Grid, row: Int) -> Rectangle {
  if not (0 <= row < tangle.size()) { return Rectangle { top: 0, bottom: 0, left: 0, right: 0 } }
  run = tangle.rows[row]
  leg = tangle.columns[run.low]
  Rectangle { top: leg.low, bottom: leg.high, left: run.low, right: run.high }
}

// Nobody is told that they've finished while one run still crosses another.
pub proof fn nothing_crosses_when_untangled(tangle: Grid, row: Size, column: Size) {
  require row < tangle.size(), column < tangle.size(), is_untangled(tangle)
  claim not is_crossing(tangle, row, column)
}

// Whether some loop has more than four corners. Such a grid is never finished.
pub spec fn has_spare_corner(tangle: Grid) -> Bool {
  any run in tangle.rows { not is_side_of_rectangle(tangle, run) }
}

// Only a shrink can make a loop plain.
pub proof fn pushes_keep_a_spare_corner(tangle: Grid, push: Move) {
  require push.action is :push(_), moves.is_allowed(tangle, push), has_spare_corner(tangle)
  claim has_spare_corner(moves.after(tangle, push))

  spec pushed = moves.after(tangle, push)
  spec line = push.line
  if push.action is :push(direction)
      and tangle.rows.find_where(run => not is_side_of_rectangle(tangle, run)) is some(row) {
    spec to = moves.landing(line, direction, tangle.size()).at
    if line.axis is :column {
      prove not is_side_of_rectangle(pushed, pushed.rows[row])
    } else if moves.is_roll(line, direction, tangle.size()) {
      prove not is_side_of_rectangle(pushed, pushed.rows[grid.step(row, direction, tangle.size())])
    } else {
      prove not is_side_of_rectangle(
        pushed,
        pushed.rows[if row == line.at { to } else if row == to { line.at } else { row }],
      )
    }
  }
}
