import ./loops
import ./samples { from_picture }

// The lines of a frame that's just large enough for the grid.
fn drawn(tangle: Grid, spacing: Spacing, marks: Marks = Marks {}) -> List<Text> {
  var frame = Frame.new((spacing.width(tangle.size()), spacing.height(tangle.size())))
  draw(edit frame, tangle, spacing, marks)
  frame.text().lines().map(line => Text(line.trim_end()))
}

const compact = Spacing { across: 3, down: 1 }

test "loops are drawn as runs, with the vertical one on top" {
  expect drawn(from_picture(".bb. a..a .bb. a..a"), Spacing { across: 4, down: 2 }) == [
    "    A   B   C   D",
    " 1  ·   ╭───╮   ·",
    "        │   │",
    " 2  ╭───│───│───╮",
    "    │   │   │   │",
    " 3  │   ╰───╯   │",
    "    │           │",
    " 4  ╰───────────╯",
  ]
}

test "the selected run is heavy, and kinks are marked" {
  marks = Marks { selected: Line { axis: :row, at: 2 } }
  expect drawn(from_picture("aa. .aa a.a"), compact, marks) == [
    "    A  B  C",
    " 1  ╭──◆  ·",
    " 2  │  ◆──◆",
    " 3  ┕━━━━━┙",
  ]
}

test "ends that interfere are marked in a way that needs no color" {
  marks = Marks {
    selected: Line { axis: :column, at: 3 },
    interfering: [Cell { row: 1, column: 3 }, Cell { row: 2, column: 2 }],
  }

  expect drawn(from_picture("a.a. .b.b a.a. .b.b"), compact, marks) == [
    "    A  B  C  D",
    " 1  ╭─────╮  ·",
    " 2  │  ╭──│──X",
    " 3  ╰──│──X  ┃",
    " 4  ·  ╰─────┚",
  ]
}

test "a selected column that's all kinks still stands out" {
  var frame = Frame.new((20, 5))
  draw(edit frame, from_picture("aa. .aa a.a"), compact, Marks {
    selected: Line { axis: :column, at: 1 },
  })

  expect frame.runs().sum(runs => runs.count(run => run.style.reverse and run.text == kink_glyph))
    == 2
}

type DrawnSize = Int where 2 <= it <= 16

test "any grid shows its corners, and the vertical run at each crossing" (
  size: DrawnSize,
  seed: u32,
) {
  tangle = samples.shuffled(size, seed)
  spacing = spacings[seed % 4]
  selected = tangle.lines()[seed % (2 * size)]
  lines = drawn(tangle, spacing, Marks { selected }).map(line => line.char_list())
  for row in 0..size {
    for column in 0..size {
      glyph = "{lines[top_margin + row * spacing.down][left_margin + column * spacing.across]}"
      expect "╭╮╰╯┍┑┕┙┎┒┖┚◆".contains(glyph) == tangle.rows[row].ends_at(column)
      if loops.is_crossing(tangle, row, column) { expect glyph is "│" | "┃" }
    }
  }
}

test spacing_for {
  5, 50, 22  => Spacing { across: 6, down: 3 }
  11, 50, 22 => Spacing { across: 4, down: 2 }
  16, 50, 22 => Spacing { across: 3, down: 1 }
  16, 35, 17 => Spacing { across: 2, down: 1 }
  16, 35, 16 => none
}
