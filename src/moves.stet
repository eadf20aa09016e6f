// The player's moves: which are allowed, and what each does.
part yarn_is_safe

import ./grid { Axis, Cell, Direction, Grid, Line }
import ./runs { Run, Snag }

// A push swaps a line with its neighbor on that side. If it has none, it rolls around to the
// other edge.
pub type Action = push(Direction) | shrink

pub data Move { line: Line, action: Action }

pub type Refusal =
  | snagged(Snag, ends: List<Cell>)
  | long_run    // The run is more than one step long, so it isn't part of a kink.
  | long_legs   // The run is short, but both of the runs that it joins are long.
  | plain_loop  // The run's loop has only four corners.

// Whether pushing the line that way takes it off the edge of the grid.
pub fn is_roll(line: Line, direction: Direction, size: Size) -> Bool {
  line.at == if direction is :back { 0 } else { size - 1 }
}

// Where a line is after it has been pushed.
pub fn landing(line: Line, direction: Direction, size: Size) -> Line {
  require line.at < size

  Line { ..line, at: grid.step(line.at, direction, size) }
}

// Returns none if the move is allowed.
pub fn refusal(tangle: Grid, move: Move) -> Refusal? {
  require move.line.at < tangle.size()
  claim never panics

  match move.action {
    :push(direction) => push_refusal(tangle, move.line, direction)
    :shrink => shrink_refusal(tangle, move.line)
  }
}

pub spec fn is_allowed(tangle: Grid, move: Move) -> Bool {
  move.line.at < tangle.size() and refusal(tangle, move) is none
}

fn push_refusal(tangle: Grid, line: Line, direction: Direction) -> Refusal? {
  require line.at < tangle.size()

  if is_roll(line, direction, tangle.size()) { return none }
  neighbor = landing(line, direction, tangle.size())
  snag = try runs.snag(tangle.run(line), tangle.run(neighbor))
  :snagged(
    snag,
    interfering_ends(tangle, line, neighbor) + interfering_ends(tangle, neighbor, line),
  )
}

// The ends of `line` that stop it from swapping with `other`.
fn interfering_ends(tangle: Grid, line: Line, other: Line) -> List<Cell> {
  require line.at < tangle.size(), other.at < tangle.size()

  run = tangle.run(line)
  var ends = List<Cell>()
  if runs.interferes(run, run.low, tangle.run(other)) { ends.push(line.cell(run.low)) }
  if runs.interferes(run, run.high, tangle.run(other)) { ends.push(line.cell(run.high)) }
  ends
}

fn shrink_refusal(tangle: Grid, line: Line) -> Refusal? {
  require line.at < tangle.size()

  if tangle.has_kink(line) { return none }
  (first, second) = tangle.legs(line)
  if first.has_span_of(second) { return :plain_loop }
  if tangle.run(line).is_short() { :long_legs } else { :long_run }
}

// The grid after a move that's allowed.
pub fn after(tangle: Grid, move: Move) -> Grid {
  proved require is_allowed(tangle, move)
  claim never panics

  line = move.line
  match move.action {
    :push(direction) if is_roll(line, direction, tangle.size()) =>
      tangle.rolled(line.axis, direction)
    :push(:back) => tangle.swapped(Line { ..line, at: line.at - 1 })
    :push(:forward) => tangle.swapped(line)
    :shrink => tangle.without(line)
  }
}

// Neighbors swap when their spans allow it, and at no other time. A refusal has ends to show, and
// they're all corners of those two lines.
pub proof fn swaps_follow_the_spans(tangle: Grid, line: Line, direction: Direction, other: Line) {
  require line.at < tangle.size(), other.at < tangle.size(), other.axis == line.axis
  require other.at == if direction is :back { line.at - 1 } else { line.at + 1 }

  spec answer = refusal(tangle, Move { line, action: :push(direction) })
  claim (answer is none) == runs.spans_allow_swap(tangle.run(line), tangle.run(other))
  claim if answer is some(refused) {
    refused is :snagged(_, ends) and ends.size >= 2 and every end in ends {
      is_end_of(tangle, line, end) or is_end_of(tangle, other, end)
    }
  }
}

spec fn is_end_of(tangle: Grid, line: Line, cell: Cell) -> Bool {
  line.at < tangle.size()
    and (cell == line.cell(tangle.run(line).low) or cell == line.cell(tangle.run(line).high))
}

// A refused swap lists each end that interferes, once, and no other cell. If any ends are level,
// it's those. Otherwise it's the end of each run that's inside the other's span.
pub proof fn refusals_list_just_the_ends_that_interfere(
  tangle: Grid,
  line: Line,
  direction: Direction,
  other: Line,
  cell: Cell,
) {
  require line.at < tangle.size(), other.at < tangle.size(), other.axis == line.axis
  require other.at == if direction is :back { line.at - 1 } else { line.at + 1 }

  spec a = tangle.run(line)
  spec b = tangle.run(other)
  spec are_level = a.low == b.low or a.low == b.high or a.high == b.low or a.high == b.high
  spec at = if line.axis is :row { cell.row } else { cell.column }
  spec across = if line.axis is :row { cell.column } else { cell.row }
  spec is_blamed = (at == line.at and is_in_the_way(a, across, b, are_level))
    or (at == other.at and is_in_the_way(b, across, a, are_level))
  claim if refusal(tangle, Move { line, action: :push(direction) }) is some(:snagged(snag, ends)) {
    (snag is :level_ends) == are_level and ends.count_of(cell) == if is_blamed { 1 } else { 0 }
  }
}

spec fn is_in_the_way(run: Run, end: Int, other: Run, are_level: Bool) -> Bool {
  (end == run.low or end == run.high)
    and if are_level { end == other.low or end == other.high } else { other.low < end < other.high }
}

// A swap exchanges the corners of two neighbors, colors and all. Every other line stays as it was.
pub proof fn a_swap_exchanges_two_lines(
  tangle: Grid,
  line: Line,
  direction: Direction,
  at: Size,
  across: Size,
) {
  spec other = if direction is :back { line.at - 1 } else { line.at + 1 }
  spec move = Move { line, action: :push(direction) }

  require is_allowed(tangle, move), 0 <= other < tangle.size()

  spec was = if at == line.at { other } else if at == other { line.at } else { at }
  claim after(tangle, move).size() == tangle.size()
  claim after(tangle, move).corner_on(line.axis, at, across)
    == tangle.corner_on(line.axis, was, across)
}

// A roll is never refused. It takes the edge line to the far side, and the rest close up in order.
pub proof fn a_roll_takes_the_edge_line_around(
  tangle: Grid,
  line: Line,
  direction: Direction,
  at: Size,
  across: Size,
) {
  spec last = tangle.size() - 1

  require line.at == if direction is :back { 0 } else { last }
  require at <= last

  spec move = Move { line, action: :push(direction) }
  spec was = if at == last - line.at {
    line.at
  } else if direction is :back {
    at + 1
  } else {
    at - 1
  }

  claim is_allowed(tangle, move)
  claim after(tangle, move).size() == tangle.size()
  claim after(tangle, move).corner_on(line.axis, at, across)
    == tangle.corner_on(line.axis, was, across)
}

// A kink is a block of four cells, of which three are corners. This one has two of them in `line`,
// at `first` and the next position.
spec fn is_kink(tangle: Grid, line: Line, first: Int) -> Bool {
  corners_in_pair(tangle, line.axis, line.at, first) == 2
    and (corners_in_pair(tangle, line.axis, line.at - 1, first) == 1
      or corners_in_pair(tangle, line.axis, line.at + 1, first) == 1)
}

spec fn corners_in_pair(tangle: Grid, axis: Axis, at: Int, first: Int) -> Int {
  (if tangle.corner_on(axis, at, first) is none { 0 } else { 1 })
    + (if tangle.corner_on(axis, at, first + 1) is none { 0 } else { 1 })
}

// A line can be shrunk when it's part of a kink, and at no other time.
pub proof fn only_kinks_shrink(tangle: Grid, line: Line) {
  require line.at < tangle.size()
  claim is_allowed(tangle, Move { line, action: :shrink })
    == any first in 0..tangle.size() { is_kink(tangle, line, first) }

  prove is_kink(tangle, line, tangle.run(line).low) == tangle.has_kink(line)
}

// A refused shrink gives a reason that's true, and has no ends to mark.
pub proof fn shrink_refusals_say_why(tangle: Grid, line: Line) {
  require line.at < tangle.size()

  spec run = tangle.run(line)
  spec is_rectangle = any at in 0..tangle.size() {
    at != line.at
      and tangle.corner_on(line.axis, at, run.low) is not none
      and tangle.corner_on(line.axis, at, run.high) is not none
  }

  claim match refusal(tangle, Move { line, action: :shrink }) {
    some(:plain_loop) => is_rectangle
    some(:long_run) => not is_rectangle and run.high > run.low + 1
    some(:long_legs) => not is_rectangle and run.high == run.low + 1
    some(:snagged(_, _)) => false
    none => not is_rectangle
  }

  spec far = tangle.legs(line).0.other_end(line.at)
  prove tangle.corner_on(line.axis, far, run.low) is not none
  prove (tangle.corner_on(line.axis, far, run.high) is not none)
    == tangle.legs(line).0.has_span_of(tangle.legs(line).1)
}

// A shrink takes out the line, and lays the two lines that it joined on top of each other. Every
// other corner stays, in the same order.
pub proof fn a_shrink_merges_the_legs(tangle: Grid, line: Line, at: Size, across: Size) {
  spec move = Move { line, action: :shrink }

  require is_allowed(tangle, move)

  spec merged = tangle.run(line).low
  spec was = if at < line.at { at } else { at + 1 }
  spec same = tangle.corner_on(line.axis, was, across)
  spec next = tangle.corner_on(line.axis, was, across + 1)
  claim after(tangle, move).size() == tangle.size() - 1
  claim after(tangle, move).corner_on(line.axis, at, across)
    == if across < merged { same } else if across > merged { next } else { same else next }
}

// A push can always be pushed back, which gives the same grid again.
pub proof fn pushes_can_be_reversed(tangle: Grid, push: Move) {
  require push.action is :push(_), is_allowed(tangle, push)

  spec pushed = after(tangle, push)
  spec back = push_back(push, tangle.size())
  claim is_allowed(pushed, back)
  claim after(pushed, back) == tangle

  // A roll needs no help, but a swap is quicker to prove by itself.
  if push.action is :push(direction) and not is_roll(push.line, direction, tangle.size()) {
    prove after(pushed, back) == tangle
  }
}

// The move that reverses a push.
pub fn push_back(push: Move, size: Size) -> Move {
  require push.line.at < size
  proved require push.action is :push(_)
  claim never panics

  :push(direction) = push.action else panic("a shrink can't be pushed back")
  Move { line: landing(push.line, direction, size), action: :push(direction.opposite) }
}

// Each swap and roll that's allowed, once.
pub fn allowed_pushes(tangle: Grid) -> List<Move> {
  claim every push in result { push.action is :push(_) and is_allowed(tangle, push) }

  var pushes = List<Move>()
  for line in tangle.lines() {
    if line.at == 0 { pushes.push(Move { line, action: :push(:back) }) }
    forward = Move { line, action: :push(:forward) }
    if refusal(tangle, forward) is none { pushes.push(forward) }
  }

  pushes
}
