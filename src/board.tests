import ./loops
import ./model
import ./samples { from_picture, linked_rings }

// The lines of a frame that's just large enough for the grid.
fn drawn(tangle: Grid, spacing: Spacing, marks: Marks = Marks {}) -> List<Text> {
  var frame = Frame.new((spacing.width(tangle.size()), spacing.height(tangle.size())))
  draw(edit frame, tangle, spacing, marks)
  frame.text().lines().map(line => Text(line.trim_end()))
}

const compact = Spacing { across: 3, down: 1 }

test "loops are drawn as runs, with the vertical one on top" {
  expect drawn(from_picture(".bb. a..a .bb. a..a"), Spacing { across: 4, down: 2 }) == [
    "    A   B   C   D",
    " 1  ·   ╭───╮   ·",
    "        │   │",
    " 2  ╭───│───│───╮",
    "    │   │   │   │",
    " 3  │   ╰───╯   │",
    "    │           │",
    " 4  ╰───────────╯",
  ]
}

test "the selected run is heavy, and kinks are marked" {
  marks = Marks { selected: Line { axis: :row, at: 2 } }
  expect drawn(from_picture("aa. .aa a.a"), compact, marks) == [
    "    A  B  C",
    " 1  ╭──◆  ·",
    " 2  │  ◆──◆",
    " 3  ┕━━━━━┙",
  ]
}

test "ends that interfere are marked in a way that needs no color" {
  marks = Marks {
    selected: Line { axis: :column, at: 3 },
    interfering: [Cell { row: 1, column: 3 }, Cell { row: 2, column: 2 }],
  }

  expect drawn(from_picture(linked_rings), compact, marks) == [
    "    A  B  C  D",
    " 1  ╭─────╮  ·",
    " 2  │  ╭──│──X",
    " 3  ╰──│──X  ┃",
    " 4  ·  ╰─────┚",
  ]
}

test "a selected column that's all kinks still stands out" {
  var frame = Frame.new((20, 5))
  draw(edit frame, from_picture("aa. .aa a.a"), compact, Marks {
    selected: Line { axis: :column, at: 1 },
  })

  expect frame.runs().sum(runs => runs.count(run => run.style.reverse and run.text == kink_glyph))
    == 2
}

type DrawnSize = Int where 2 <= it <= 16

test "any grid shows its corners, and the vertical run at each crossing" (
  size: DrawnSize,
  seed: u32,
) {
  tangle = samples.shuffled(size, seed)
  spacing = spacings[seed % 4]
  selected = tangle.lines()[seed % (2 * size)]
  lines = drawn(tangle, spacing, Marks { selected }).map(line => line.char_list())
  for row in 0..size {
    for column in 0..size {
      glyph = "{lines[top_margin + row * spacing.down][left_margin + column * spacing.across]}"
      expect "╭╮╰╯┍┑┕┙┎┒┖┚◆".contains(glyph) == tangle.rows[row].ends_at(column)
      if loops.is_crossing(tangle, row, column) { expect glyph is "│" | "┃" }
    }
  }
}

// What belongs `x` characters to the right of the first cell, and `y` below it.
fn model_glyph(cells: [List<u8>], spacing: Spacing, marks: Marks, x: Size, y: Size) -> Text {
  cell = Cell { row: y / spacing.down, column: x / spacing.across }
  row = Line { axis: :row, at: cell.row }
  column = Line { axis: :column, at: cell.column }
  (left, right) = model.ends(cells, row)
  (top, bottom) = model.ends(cells, column)
  is_on_row = y % spacing.down == 0
  is_on_column = x % spacing.across == 0
  if is_on_row and is_on_column and cells[cell.row][cell.column] != '.' {
    if marks.interfering.has(cell) { return "X" }
    if model.is_kink(cells, cell) { return "◆" }
    set = if marks.selected == row {
      "┍┑┕┙"
    } else if marks.selected == column {
      "┎┒┖┚"
    } else {
      "╭╮╰╯"
    }

    return "{set.char_list()[(if cell.row == top { 0 } else { 2 }) + (if cell.column == left { 0 } else { 1 })]}"
  }

  if is_on_column and top <= cell.row < bottom {
    return if marks.selected == column { "┃" } else { "│" }
  }

  if is_on_row and left <= cell.column < right {
    return if marks.selected == row { "━" } else { "─" }
  }

  if is_on_row and is_on_column { "·" } else { " " }
}

test "every character of the yarn agrees with a plain model" (size: DrawnSize, seed: u32) {
  set_time_limit(120s)
  tangle = samples.shuffled(size, seed)
  cells = samples.cells_of(tangle)
  spacing = spacings[seed % 4]
  selected = tangle.lines()[seed / 4 % (2 * size)]
  marks = Marks {
    selected,
    interfering: [selected.cell(tangle.run(selected).high)].first_items(seed % 3 / 2),
  }

  for y, line in drawn(tangle, spacing, marks)[top_margin..] {
    expected =
      List.filled_by((size - 1) * spacing.across + 1, x => model_glyph(cells, spacing, marks, x, y))
    expect line.bytes[min(left_margin, line.size)..] == expected.join("").trim_end().bytes
  }
}

test "each of four loops is drawn in one color, which no other has" {
  tangle = loops.plain(4)
  var frame = Frame.new((compact.width(8), compact.height(8)))
  draw(edit frame, tangle, compact, Marks {})
  colors = frame.runs()[top_margin..].map(runs => {
    runs.filter(run => "╭─╮╰╯".chars.any(c => run.text.contains("{c}"))).map(run => run.style.color)
  })

  for row in 0..8 {
    for other in 0..8 {
      expect colors[row].size == 1 and (colors[row] == colors[other]) == (row / 2 == other / 2)
    }
  }
}

test spacing_for {
  5, 50, 22  => Spacing { across: 6, down: 3 }
  11, 50, 22 => Spacing { across: 4, down: 2 }
  16, 50, 22 => Spacing { across: 3, down: 1 }
  16, 35, 17 => Spacing { across: 2, down: 1 }
  16, 35, 16 => none
}
