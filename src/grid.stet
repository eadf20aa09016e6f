// The grid of yarn, and the ways in which it can change.
//
// Rows and columns follow the same rules, so each change is written once, for rows, and is done to
// columns by transposing the grid before and after.
import ./runs { Run }

pub table Axis | across: Axis {
  row          | :column
  column       | :row
}

// Back is up for a row and left for a column.
pub table Direction | opposite: Direction {
  back              | :forward
  forward           | :back
}

// One row or one column, counted from 0.
pub data Line { axis: Axis, at: Size }

pub data Cell { row: Size, column: Size }

// The cell where this line meets the line `across` it.
pub fn Line.cell(self, across: Size) -> Cell {
  match @axis {
    :row => Cell { row: @at, column: across }
    :column => Cell { row: across, column: @at }
  }
}

// Each line holds one run, and so two corners. The claims say that rows and columns agree about
// where those are, so no run has a loose end and no line has a third corner.
pub type Grid { pub readonly rows: List<Run>, pub readonly columns: List<Run> }
  claim @rows.size == @columns.size and @rows.size >= 2
  claim ends_meet(@rows, @columns), ends_meet(@columns, @rows)

// Whether both ends of each run are also ends of runs across it, of the same yarn.
pub spec fn ends_meet(lines: [Run], across: [Run]) -> Bool {
  every at, run in lines {
    run.high < across.size and meets(run, at, across[run.low]) and meets(run, at, across[run.high])
  }
}

spec fn meets(run: Run, at: Int, other: Run) -> Bool {
  (other.low == at or other.high == at) and other.yarn == run.yarn
}

pub fn Grid.of(take rows: List<Run>, take columns: List<Run>) -> Grid {
  proved require rows.size == columns.size and rows.size >= 2
  proved require ends_meet(rows, columns), ends_meet(columns, rows)

  Grid { rows, columns }
}

// The number of rows, which is also the number of columns.
pub fn Grid.size(self) -> Size { @rows.size }

// Every row, and then every column.
pub fn Grid.lines(self) -> List<Line> {
  claim every line in result { line.at < @size() }
  claim every at in 0..@size() {
    result.get(at) == Line { axis: :row, at }
      and result.get(@size() + at) == Line { axis: :column, at }
  }

  Axis.all.flat_map(axis => List.filled_by(@size(), at => Line { axis, at }))
}

pub fn Grid.run(self, line: Line) -> Run {
  require line.at < @size()

  match line.axis {
    :row => @rows[line.at]
    :column => @columns[line.at]
  }
}

// Whether the two grids have their corners in the same cells, whatever their colors.
pub fn Grid.has_shape_of(self, other: Grid) -> Bool {
  claim result
    == (@size() == other.size() and every row in 0..@size() {
      every column in 0..@size() {
        (@corner_at(row, column) is none) == (other.corner_at(row, column) is none)
      }
    })

  prove every row, run in @rows {
    @corner_at(row, run.low) is not none
      and @corner_at(row, run.high) is not none
      and run.high < @size()
  }

  @size() == other.size() and every at, run in @rows { run.has_span_of(other.rows[at]) }
}

// The color of the corner in a cell, or none if the cell is empty or off the grid. Claims describe
// a grid by this, as a player sees it, and not by the runs that the code works on.
pub spec fn Grid.corner_at(self, row: Int, column: Int) -> Size? {
  if not (0 <= row < @rows.size) { return none }
  run = @rows[row]
  if column == run.low or column == run.high { run.yarn } else { none }
}

// The same, for the cell where line `at` of that axis meets the line `across` it.
pub spec fn Grid.corner_on(self, axis: Axis, at: Int, across: Int) -> Size? {
  if axis is :row { @corner_at(at, across) } else { @corner_at(across, at) }
}

// Every row and every column has exactly two corners, which are the ends of its run.
pub proof fn lines_have_two_corners(tangle: Grid, line: Line, across: Int) {
  require line.at < tangle.size()

  spec run = tangle.run(line)
  claim run.low < run.high < tangle.size()
  claim tangle.corner_on(line.axis, line.at, across)
    == if across == run.low or across == run.high { some(run.yarn) } else { none }
}

// Grids with the same corners are the same, so a claim about every cell leaves nothing out.
pub proof fn corners_decide_the_grid(a: Grid, b: Grid) {
  require a.size() == b.size()
  require every row in 0..a.size() {
    every column in 0..a.size() { a.corner_at(row, column) == b.corner_at(row, column) }
  }

  claim a == b

  prove every row, run in a.rows {
    b.corner_at(row, run.low) == run.yarn and b.corner_at(row, run.high) == run.yarn
  }

  prove a.rows == b.rows
}

// The grid with its `axis` lines as the rows. Doing this twice gives the same grid back.
fn Grid.facing(self, axis: Axis) -> Grid {
  match axis {
    :row => copy self
    :column => Grid { rows: copy @columns, columns: copy @rows }
  }
}

// Exchanges `line` with the next one.
pub fn Grid.swapped(self, line: Line) -> Grid {
  require line.at < @size() - 1

  // No caller can pass yarn through yarn.
  proved require runs.spans_allow_swap(@run(line), @run(Line { ..line, at: line.at + 1 }))

  @facing(line.axis).with_rows_swapped(line.at).facing(line.axis)
}

fn Grid.with_rows_swapped(self, first: Size) -> Grid {
  require first < @size() - 1

  Grid {
    rows: List.filled_by(@size(), row => @rows[after_swap(row, first)]),
    columns: @columns.map(run => {
      Run.between(after_swap(run.low, first), after_swap(run.high, first), run.yarn)
    }),
  }
}

fn after_swap(at: Size, first: Size) -> Size {
  if at == first { first + 1 } else if at == first + 1 { first } else { at }
}

// Takes the line at one edge around to the other. `:back` sends the first line off its edge, and
// `:forward` the last.
pub fn Grid.rolled(self, axis: Axis, direction: Direction) -> Grid {
  @facing(axis).with_rows_rolled(direction).facing(axis)
}

fn Grid.with_rows_rolled(self, direction: Direction) -> Grid {
  size = @size()
  Grid {
    rows: List.filled_by(size, row => @rows[step(row, direction.opposite, size)]),
    columns: @columns.map(run => {
      Run.between(step(run.low, direction, size), step(run.high, direction, size), run.yarn)
    }),
  }
}

// The next position in that direction, going around at the edges.
pub fn step(at: Size, direction: Direction, size: Size) -> Size {
  require at < size
  claim result < size

  match direction {
    :back => if at == 0 { size - 1 } else { at - 1 }
    :forward => if at == size - 1 { 0 } else { at + 1 }
  }
}

// The two runs that this line's run joins.
pub fn Grid.legs(self, line: Line) -> (Run, Run) {
  require line.at < @size()

  run = @run(line)
  axis = line.axis.across
  (@run(Line { axis, at: run.low }), @run(Line { axis, at: run.high }))
}

// Whether the run is one step long, and isn't a side of a loop that has only four corners.
pub fn Grid.is_slack(self, line: Line) -> Bool {
  require line.at < @size()

  (first, second) = @legs(line)
  @run(line).is_short() and not first.has_span_of(second)
}

// Whether the run is slack, and meets another run that's one step long.
pub fn Grid.has_kink(self, line: Line) -> Bool {
  require line.at < @size()

  (first, second) = @legs(line)
  @is_slack(line) and (first.is_short() or second.is_short())
}

// A search of the rows misses no kink.
pub proof fn every_kink_has_a_row(tangle: Grid, column: Size) {
  require column < tangle.size()

  spec run = tangle.columns[column]
  claim if tangle.has_kink(Line { axis: :column, at: column }) {
    tangle.has_kink(Line { axis: :row, at: run.low })
      or tangle.has_kink(Line { axis: :row, at: run.high })
  }
}

// Removes a slack run, and joins its legs into one. The grid loses a row and a column.
pub fn Grid.without(self, line: Line) -> Grid {
  require line.at < @size(), @is_slack(line)
  claim result.size() == @size() - 1

  @facing(line.axis).without_row(line.at).facing(line.axis)
}

fn Grid.without_row(self, gone: Size) -> Grid {
  require gone < @size(), @is_slack(Line { axis: :row, at: gone })

  Run { low: left, high: right, yarn } = @rows[gone]
  joined = Run.between(@columns[left].other_end(gone), @columns[right].other_end(gone), yarn)
  Grid {
    rows: List.filled_by(@size() - 1, row => closed_up(@rows[skipping(row, gone)], left)),
    columns: List.filled_by(@size() - 1, column => {
      closed_up(if column == left { joined } else { @columns[skipping(column, right)] }, gone)
    }),
  }
}

// Moves each end that's beyond `gap` back by one.
fn closed_up(run: Run, gap: Size) -> Run {
  Run {
    ..run,
    low: if run.low > gap { run.low - 1 } else { run.low },
    high: if run.high > gap { run.high - 1 } else { run.high },
  }
}

// Where position `at` is when a gap is left at `gap`.
fn skipping(at: Size, gap: Size) -> Size {
  if at < gap { at } else { at + 1 }
}

// Puts a kink in place of a corner. Its short row is `new_row`, which is just above the corner's
// row or just below it. The corner's column splits in two, and the corner goes to the half on the
// side that `lean` names.
pub fn Grid.kinked(self, corner: Cell, new_row: Size, lean: Direction) -> Grid {
  require corner.column < @size(), @columns[corner.column].ends_at(corner.row)
  require corner.row <= new_row <= corner.row + 1
  claim result.size() == @size() + 1

  left = corner.column
  split = @columns[left]
  right_end = if lean is :forward { corner.row } else { split.other_end(corner.row) }
  left_end = split.other_end(right_end)
  Grid {
    rows: List.filled_by(@size() + 1, row => {
      if row == new_row { return Run { low: left, high: left + 1, yarn: split.yarn } }
      was = if row > new_row { row - 1 } else { row }
      opened_up(@rows[was], if was == right_end { left } else { left + 1 })
    }),
    columns: List.filled_by(@size() + 1, column => {
      if column == left or column == left + 1 {
        end = if column == left { left_end } else { right_end }
        return Run.between(new_row, skipping(end, new_row), split.yarn)
      }

      opened_up(@columns[if column > left { column - 1 } else { column }], new_row)
    }),
  }
}

// Moves each end that's at or beyond `gap` forward by one.
fn opened_up(run: Run, gap: Size) -> Run {
  Run { ..run, low: skipping(run.low, gap), high: skipping(run.high, gap) }
}

// A kink that's put in can always be shrunk, which gives the same grid back.
pub proof fn shrinking_undoes_a_kink(tangle: Grid, corner: Cell, new_row: Size, lean: Direction) {
  require corner.column < tangle.size(), tangle.columns[corner.column].ends_at(corner.row)
  require corner.row <= new_row <= corner.row + 1

  spec line = Line { axis: :row, at: new_row }
  claim tangle.kinked(corner, new_row, lean).has_kink(line)
  claim tangle.kinked(corner, new_row, lean).without(line) == tangle
}
