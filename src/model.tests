// A plain model of the rules, which works on the cells of a picture. It calls none of the code that
// it's compared with.
import ./grid { Cell, Grid, Line }
import ./moves { Move }
import ./samples

// Returns none for a move that isn't allowed.
pub fn after(cells: [List<u8>], move: Move) -> List<List<u8>>? {
  var rows = if move.line.axis is :row { copy cells } else { samples.transposed(cells) }
  at = move.line.at
  match move.action {
    :push(:back) if at == 0 => rows = rows[1..] + rows[..1]
    :push(:forward) if at == rows.size - 1 => rows = rows[at..] + rows[..at]
    :push(direction) => {
      other = if direction is :back { at - 1 } else { at + 1 }
      if not may_swap(rows[at], rows[other]) { return none }
      rows.swap(at, other)
    }
    :shrink => rows = try shrunk(rows, at)
  }

  if move.line.axis is :row { rows } else { samples.transposed(rows) }
}

// Reads the four ends of the two runs from left to right.
fn may_swap(first: [u8], second: [u8]) -> Bool {
  var order = ""
  for at in 0..first.size {
    if first[at] != '.' and second[at] != '.' { return false }
    if first[at] != '.' { order.push('1') }
    if second[at] != '.' { order.push('2') }
  }

  order is "1122" | "2211" | "1221" | "2112"
}

// A kink is a block of four cells, of which three are corners.
fn shrunk(rows: [List<u8>], at: Size) -> List<List<u8>>? {
  left = try rows[at].find_where(mark => mark != '.')
  if rows[at][left + 1] == '.' { return none }
  is_kink = [at - 1, at + 1].any(other => {
    rows.get(other) is some(row) and (row[left] == '.') != (row[left + 1] == '.')
  })

  if not is_kink { return none }
  (rows[..at] + rows[at + 1..]).map(
    row => row[..left] + [max(row[left], row[left + 1])] + row[left + 2..]
  )
}

// Goes by the colors: each has four corners, and no cell is within the bounds of two of them.
pub fn is_untangled(tangle: Grid, loop_count: Size) -> Bool {
  var covered = Set<(Int, Int)>()
  for yarn in 0..loop_count {
    rows = List.filled_by(tangle.size(), at => at).filter(at => tangle.rows[at].yarn == yarn)
    [top, bottom] = rows else return false
    for row in top..=bottom {
      for column in tangle.rows[top].low..=tangle.rows[top].high {
        if covered.has((row, column)) { return false }
        covered.add((row, column))
      }
    }
  }

  true
}

// Where a line's two corners are along it.
pub fn ends(cells: [List<u8>], line: Line) -> (Size, Size) {
  marks = if line.axis is :row { copy cells[line.at] } else { cells.map(row => row[line.at]) }
  [low, high] = List.filled_by(marks.size, at => at).filter(at => marks[at] != '.')
    else panic("a line doesn't have two corners")
  (low, high)
}

// A crossing is an empty cell with a corner on each of its four sides, near or far.
pub fn crossing_count(cells: [List<u8>]) -> Int {
  var count = 0
  for row in 0..cells.size {
    for column in 0..cells.size {
      (left, right) = ends(cells, Line { axis: :row, at: row })
      (top, bottom) = ends(cells, Line { axis: :column, at: column })
      if left < column < right and top < row < bottom { count += 1 }
    }
  }

  count
}

// Whether the cell is the middle one of three corners in a block of four cells.
pub fn is_kink(cells: [List<u8>], cell: Cell) -> Bool {
  [(-1, -1), (-1, 1), (1, -1), (1, 1)].any(((down, right)) => {
    is_corner(cells, cell.row, cell.column)
      and is_corner(cells, cell.row + down, cell.column)
      and is_corner(cells, cell.row, cell.column + right)
      and not is_corner(cells, cell.row + down, cell.column + right)
  })
}

fn is_corner(cells: [List<u8>], row: Int, column: Int) -> Bool {
  cells.get(row) is some(marks) and marks.get(column) is some(mark) and mark != '.'
}

// The ends that stop two lines from swapping: any that are level, or else the middle two of the
// four.
pub fn blamed(cells: [List<u8>], first: Line, second: Line) -> List<Cell> {
  var all = List<(Size, Cell)>()
  for line in [first, second] {
    (low, high) = ends(cells, line)
    for across in [low, high] {
      all.push(
        (
          across,
          if line.axis is :row {
            Cell { row: line.at, column: across }
          } else {
            Cell { row: across, column: line.at }
          },
        )
      )
    }
  }

  level = all.filter(end => all.count(other => other.0 == end.0) == 2)
  (if level.is_empty() { copy all.sorted_by(end => end.0)[1..3] } else { level }).map(end => end.1)
}
