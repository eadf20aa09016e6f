// The grid of yarn, and the ways in which it can change.
//
// Rows and columns follow the same rules, so each change is written once, for rows, and is done to
// columns by transposing the grid before and after.
import ./runs { Run }

pub table Axis | across: Axis {
  row          | :column
  column       | :row
}

// Back is up for a row and left for a column.
pub table Direction | opposite: Direction {
  back              | :forward
  forward           | :back
}

// One row or one column, counted from 0.
pub data Line { axis: Axis, at: Size }

pub data Cell { row: Size, column: Size }

// The cell where this line meets the line `across` it.
pub fn Line.cell(self, across: Size) -> Cell {
  match @axis {
    :row => Cell { row: @at, column: across }
    :column => Cell { row: across, column: @at }
  }
}

// Each line holds one run, and so two corners. The claims say that rows and columns agree about
// where those are, so no run has a loose end and no line has a third corner.
pub type Grid { pub readonly rows: List<Run>, pub readonly columns: List<Run> }
  claim @rows.size == @columns.size and @rows.size >= 2
  claim ends_meet(@rows, @columns), ends_meet(@columns, @rows)

// Whether both ends of each run are also ends of runs across it, of the same yarn.
pub spec fn ends_meet(lines: [Run], across: [Run]) -> Bool {
  every at, run in lines {
    run.high < across.size and meets(run, at, across[run.low]) and meets(run, at, across[run.high])
  }
}

spec fn meets(run: Run, at: Int, other: Run) -> Bool {
  (other.low == at or other.high == at) and other.yarn == run.yarn
}

pub fn Grid.of(take rows: List<Run>, take columns: List<Run>) -> Grid {
  proved require rows.size == columns.size and rows.size >= 2
  proved require ends_meet(rows, columns), ends_meet(columns, rows)

  Grid { rows, columns }
}

// The number of rows, which is also the number of columns.
pub fn Grid.size(self) -> Size { @rows.size }

pub fn Grid.run(self, line: Line) -> Run {
  require line.at < @size()

  match line.axis {
    :row => @rows[line.at]
    :column => @columns[line.at]
  }
}

// The grid with its `axis` lines as the rows. Doing this twice gives the same grid back.
fn Grid.facing(self, axis: Axis) -> Grid {
  match axis {
    :row => self
    :column => Grid { rows: @columns, columns: @rows }
  }
}

// Exchanges `line` with the next one.
pub fn Grid.swapped(self, line: Line) -> Grid {
  require line.at < @size() - 1

  // No caller can pass yarn through yarn.
  proved require runs.spans_allow_swap(@run(line), @run(Line { ..line, at: line.at + 1 }))

  @facing(line.axis).with_rows_swapped(line.at).facing(line.axis)
}

fn Grid.with_rows_swapped(self, first: Size) -> Grid {
  require first < @size() - 1

  Grid {
    rows: List.filled_by(@size(), row => @rows[after_swap(row, first)]),
    columns: @columns.map(run => {
      Run.between(after_swap(run.low, first), after_swap(run.high, first), run.yarn)
    }),
  }
}

fn after_swap(at: Size, first: Size) -> Size {
  if at == first { first + 1 } else if at == first + 1 { first } else { at }
}

// Takes the line at one edge around to the other. `:back` sends the first line off its edge, and
// `:forward` the last.
pub fn Grid.rolled(self, axis: Axis, direction: Direction) -> Grid {
  @facing(axis).with_rows_rolled(direction).facing(axis)
}

fn Grid.with_rows_rolled(self, direction: Direction) -> Grid {
  size = @size()
  Grid {
    rows: List.filled_by(size, row => @rows[step(row, direction.opposite, size)]),
    columns: @columns.map(run => {
      Run.between(step(run.low, direction, size), step(run.high, direction, size), run.yarn)
    }),
  }
}

// The next position in that direction, going around at the edges.
pub fn step(at: Size, direction: Direction, size: Size) -> Size {
  require at < size
  claim result < size

  match direction {
    :back => if at == 0 { size - 1 } else { at - 1 }
    :forward => if at == size - 1 { 0 } else { at + 1 }
  }
}
