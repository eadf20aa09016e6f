// Draws the yarn.
import extra/tui { Color, Frame, Style }
import ./grid { Axis, Cell, Grid, Line }
import ./runs { Run }

// The distance between lines of the grid, in characters.
pub data Spacing { across: Size, down: Size }

// What's drawn besides the yarn itself.
pub data Marks { selected: Line? = none, interfering: List<Cell> = [] }

// These are in order of preference. A character is about twice as tall as it's wide.
const spacings = [
  Spacing { across: 6, down: 3 },
  Spacing { across: 4, down: 2 },
  Spacing { across: 3, down: 1 },
  Spacing { across: 2, down: 1 },
]

// Room for the row numbers on the left, and for the column letters above.
const left_margin = 4
const top_margin = 1

// Red and yellow are kept for the marks. With only 16 colors, these are cyan, magenta, green and
// blue.
const yarn_colors: [Color; 4] = [:numbered(38), :numbered(170), :numbered(71), :numbered(63)]

pub const kink_glyph = "◆"
const kink_style = Style { color: :yellow, bold: true }
const interfering_glyph = "X"
const interfering_style = Style { color: :red, bold: true, reverse: true }
const faint = Style { dim: true }

// The widest spacing at which a grid of this size fits in the room, if any does.
pub fn spacing_for(size: Size, columns: Int, rows: Int) -> Spacing? {
  spacings.first_where(spacing => spacing.width(size) <= columns and spacing.height(size) <= rows)
}

fn Spacing.width(self, size: Size) -> Int { left_margin + (size - 1) * @across + 1 }

fn Spacing.height(self, size: Size) -> Int { top_margin + (size - 1) * @down + 1 }

// A row's number or a column's letter.
pub fn label(line: Line) -> Text {
  match line.axis {
    :row => "{line.at + 1}"
    :column => "{Char(u8('A' + line.at))}"
  }
}

// Where the grid is on the frame. `left` and `top` are the position of its first cell.
data Layout { left: Int, top: Int, spacing: Spacing }

fn Layout.position(self, cell: Cell) -> (Int, Int) {
  (@left + cell.column * @spacing.across, @top + cell.row * @spacing.down)
}

fn Layout.put(self, edit frame: Frame, cell: Cell, glyph: Str, style: Style) {
  (x, y) = @position(cell)
  frame.put(x, y, glyph, style)
}

// Draws the grid in the middle of the frame.
pub fn draw(edit frame: Frame, tangle: Grid, spacing: Spacing, marks: Marks) {
  size = tangle.size()
  layout = Layout {
    left: (frame.columns - spacing.width(size)) / 2 + left_margin,
    top: (frame.rows - spacing.height(size)) / 2 + top_margin,
    spacing,
  }

  for row in 0..size {
    for column in 0..size { layout.put(edit frame, Cell { row, column }, "·", faint) }
  }

  // The rows come first, so the columns are drawn over them at each crossing.
  for line in tangle.lines() {
    is_selected = marks.selected == line
    draw_label(edit frame, layout, line, is_selected)
    draw_run(edit frame, layout, line, tangle.run(line), is_selected)
  }

  for row, run in tangle.rows {
    for column in [run.low, run.high] {
      draw_corner(edit frame, layout, tangle, Cell { row, column }, marks)
    }
  }
}

fn yarn_style(run: Run, is_selected: Bool) -> Style {
  if is_selected { return Style { bold: true } }
  Style { color: yarn_colors[run.yarn % yarn_colors.size] }
}

fn draw_label(edit frame: Frame, layout: Layout, line: Line, is_selected: Bool) {
  style = if is_selected { Style { bold: true, reverse: true } } else { faint }
  (x, y) = layout.position(line.cell(0))
  match line.axis {
    :row => frame.put(x - left_margin, y, label(line).pad_start(2), style)
    :column => frame.put(x, y - top_margin, label(line), style)
  }
}

table run_glyph(axis: Axis, is_selected: Bool) -> Str {
  :row    | false => "─"
  :row    | true  => "━"
  :column | false => "│"
  :column | true  => "┃"
}

fn draw_run(edit frame: Frame, layout: Layout, line: Line, run: Run, is_selected: Bool) {
  (left, top) = layout.position(line.cell(run.low))
  (right, bottom) = layout.position(line.cell(run.high))
  for y in top..=bottom {
    for x in left..=right {
      frame.put(x, y, run_glyph(line.axis, is_selected), yarn_style(run, is_selected))
    }
  }
}

table corner_glyph(goes_right: Bool, goes_down: Bool, selected: Axis?) -> Str {
  true  | true  | none          => "╭"
  false | true  | none          => "╮"
  true  | false | none          => "╰"
  false | false | none          => "╯"
  true  | true  | some(:row)    => "┍"
  false | true  | some(:row)    => "┑"
  true  | false | some(:row)    => "┕"
  false | false | some(:row)    => "┙"
  true  | true  | some(:column) => "┎"
  false | true  | some(:column) => "┒"
  true  | false | some(:column) => "┖"
  false | false | some(:column) => "┚"
}

fn draw_corner(edit frame: Frame, layout: Layout, tangle: Grid, cell: Cell, marks: Marks) {
  if marks.interfering.has(cell) {
    return layout.put(edit frame, cell, interfering_glyph, interfering_style)
  }

  row = Line { axis: :row, at: cell.row }
  column = Line { axis: :column, at: cell.column }
  is_selected = marks.selected == row or marks.selected == column
  if tangle.has_kink(row) and tangle.has_kink(column) {
    // At a tight spacing, a short column is nothing but its corners.
    return layout.put(edit frame, cell, kink_glyph, Style { ..kink_style, reverse: is_selected })
  }

  glyph = corner_glyph(
    tangle.run(row).low == cell.column,
    tangle.run(column).low == cell.row,
    if is_selected { marks.selected?.axis } else { none },
  )
  layout.put(edit frame, cell, glyph, yarn_style(tangle.run(row), is_selected))
}
