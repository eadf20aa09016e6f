// How tangled a grid is, and what it looks like when it isn't.
import ./grid { Grid }
import ./runs { Run }

// That many squares, down the diagonal.
pub fn plain(count: Size) -> Grid {
  require count >= 1
  claim result.size() == 2 * count and is_untangled(result)

  sides =
    List.filled_by(2 * count, at => Run { low: at / 2 * 2, high: at / 2 * 2 + 1, yarn: at / 2 })
  Grid.of(sides, sides)
}

pub fn is_crossing(tangle: Grid, row: Size, column: Size) -> Bool {
  require row < tangle.size(), column < tangle.size()

  tangle.rows[row].passes(column) and tangle.columns[column].passes(row)
}

pub fn crossing_count(tangle: Grid) -> Int {
  var count = 0
  for row, run in tangle.rows {
    for column in run.low + 1..run.high {
      if is_crossing(tangle, row, column) { count += 1 }
    }
  }

  count
}

// Whether every loop is a rectangle that lies wholly outside the others.
pub fn is_untangled(tangle: Grid) -> Bool {
  tangle.rows.all(run => is_side_of_rectangle(tangle, run))
    and tangle.rows.all(a => tangle.rows.all(b => a.has_span_of(b) or are_apart(tangle, a, b)))
}

fn is_side_of_rectangle(tangle: Grid, run: Run) -> Bool {
  tangle.columns[run.low].has_span_of(tangle.columns[run.high])
}

// Whether there's a gap between the two rectangles that have these rows for sides.
fn are_apart(tangle: Grid, a: Run, b: Run) -> Bool {
  a.is_apart_from(b) or tangle.columns[a.low].is_apart_from(tangle.columns[b.low])
}

// Nobody is told that they've finished while one run still crosses another.
pub proof fn nothing_crosses_when_untangled(tangle: Grid, row: Size, column: Size) {
  require row < tangle.size(), column < tangle.size(), is_untangled(tangle)
  claim not is_crossing(tangle, row, column)
}
