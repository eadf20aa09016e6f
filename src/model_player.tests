// A plain model of the whole program, written from README.md and NOTES.md. It shares only the deal
// and the search with the real one.
import ./grid { Axis, Cell, Direction, Line }
import ./model
import ./moves { Action, Move }
import ./samples
import ./snarl { Level }
import ./solver

pub type Input =
  | arrow(Axis, Direction)
  | shift_arrow(Axis, Direction)
  | key(Char)  // Tab, Enter, Esc and Backspace are their control characters.
  | wait       // for as long as a replay spends on a move

pub type Cells = List<List<u8>>

pub data Showing { moves: List<Move>, done: Size = 0, is_running: Bool = true }

// A question is about the key that raised it.
pub type Page = board | rules | question(Char) | replay(Showing)

pub data ModelPlayer {
  level: Level,
  number: u32,
  start: Cells,
  solution: List<Move>,
  par_moves: List<Move>,
  kept: List<Move> = [],
  cells: Cells,
  selected: Line = Line { axis: :row, at: 0 },
  is_told_off: Bool = false,
  marked: List<Cell> = [],
  page: Page = :board,
  has_quit: Bool = false,
}

pub fn ModelPlayer.new(level: Level, number: u32) -> ModelPlayer {
  puzzle = snarl.deal(level, number)
  start = samples.cells_of(puzzle.tangle())
  solution = puzzle.solution.moves
  par_moves = if search(start) is some(found) and found.size < solution.size {
    found
  } else {
    solution
  }

  ModelPlayer { level, number, start, solution, par_moves, cells: start }
}

fn search(cells: Cells) -> List<Move>? { solver.solve(samples.from_cells(cells))?.moves }

pub fn ModelPlayer.is_solved(self) -> Bool {
  model.is_untangled(samples.from_cells(@cells), @level.loops)
}

// No grid is remembered, so undo and replay have to agree with playing it all again.
pub fn ModelPlayer.cells_after(self, made: [Move]) -> Cells {
  var cells = copy @start
  for move in made {
    cells = model.after(cells, move) else panic("a recorded move isn't allowed")
  }

  cells
}

pub fn ModelPlayer.receive(edit self, input: Input) {
  match copy @page {
    :board => @on_board(input)
    :rules => if input is :key('\x1b' | '\r' | '?' | ' ' | 'q') { @page = :board }
    :question(asked) => match input {
      :key('y') => @carry_out(asked)
      :key('n' | '\x1b') => @page = :board
      else => {}
    }
    :replay(showing) => match input {
      :key('\x1b') => @page = :board
      :key('q') => @ask('q')
      else => @page = :replay(showing.after(input))
    }
  }
}

fn Showing.after(self, input: Input) -> Showing {
  next = min(@done + 1, @moves.size)
  match input {
    :wait if @is_running => Showing { ..self, done: next, is_running: next < @moves.size }
    :key(' ') if @done == @moves.size => Showing { moves: @moves }
    :key(' ') => Showing { ..self, is_running: not @is_running }
    :arrow(:column, :back) => Showing { ..self, done: max(@done - 1, 0), is_running: false }
    :arrow(:column, :forward) => Showing { ..self, done: next, is_running: false }
    else => copy self
  }
}

fn ModelPlayer.on_board(edit self, input: Input) {
  match input {
    :key('u' | '\x7f' | '\x08') => @undo()
    :key('g') => @page = :replay(Showing { moves: @solution })
    :key('?') => @page = :rules
    :key(key) if key is 'r' | 'n' | 'q' | '1'..='8' => @ask(key)
    :key('p') if @is_solved() => @page = :replay(Showing { moves: @kept })
    :key('\r') if @is_solved() => @ask('\r')
    else => if not @is_solved() { @on_unsolved_board(input) }
  }
}

fn ModelPlayer.on_unsolved_board(edit self, input: Input) {
  match input {
    :arrow(axis, direction) => @select_toward(axis, direction)
    :shift_arrow(axis, direction) => @push(axis, direction)
    :key('w') => @push(:row, :back)
    :key('s') => @push(:row, :forward)
    :key('a') => @push(:column, :back)
    :key('d') => @push(:column, :forward)
    :key(' ') =>
      @play(:shrink, Line { axis: @selected.axis.across, at: model.ends(@cells, @selected).0 })
    :key('\t') => @select_kink()
    else => {}
  }
}

fn ModelPlayer.ask(edit self, key: Char) {
  if @kept.is_empty() or @is_solved() { @carry_out(key) } else { @page = :question(key) }
}

fn ModelPlayer.carry_out(edit self, key: Char) {
  match key {
    'q' => @has_quit = true
    'r' => self = ModelPlayer.new(@level, @number)
    'n' => @deal(@level)
    '\r' => @deal(Level.all[min(Int(@level) + 1, 7)])
    else => @deal(Level.all[Int(key) - Int('1')])
  }
}

fn ModelPlayer.deal(edit self, level: Level) {
  left = without_colors(@start)
  while without_colors(@start) == left { self = ModelPlayer.new(level, @number +% 1) }
}

fn without_colors(cells: Cells) -> List<List<Bool>> {
  cells.map(row => row.map(mark => mark != '.'))
}

fn ModelPlayer.select(edit self, line: Line) {
  (@selected, @is_told_off, @marked) = (line, false, [])
}

fn ModelPlayer.tell_off(edit self, take marked: List<Cell> = []) {
  (@is_told_off, @marked) = (true, marked)
}

fn ModelPlayer.neighbor(self, direction: Direction) -> Line {
  at = @selected.at + if direction is :back { -1 } else { 1 }
  Line { ..@selected, at: at.floor_mod(@cells.size) }
}

fn ModelPlayer.select_toward(edit self, axis: Axis, direction: Direction) {
  if axis == @selected.axis { return @select(@neighbor(direction)) }
  (first, last) = model.ends(@cells, @selected)
  @select(Line { axis, at: if direction is :back { first } else { last } })
}

// Looks down from the selected row and around, or from the top if a column is selected.
fn ModelPlayer.select_kink(edit self) {
  first = if @selected.axis is :row { @selected.at + 1 } else { 0 }
  for offset in 0..@cells.size {
    line = Line { axis: :row, at: (first + offset) % @cells.size }
    if model.after(@cells, Move { line, action: :shrink }) is not none { return @select(line) }
  }

  @tell_off()
}

fn ModelPlayer.push(edit self, axis: Axis, direction: Direction) {
  if axis == @selected.axis { @play(:push(direction), @neighbor(direction)) } else { @tell_off() }
}

fn ModelPlayer.play(edit self, action: Action, next: Line) {
  move = Move { line: @selected, action }
  @cells = model.after(@cells, move) else return @tell_off(
    if action is :shrink { [] } else { model.blamed(@cells, @selected, next) }
  )

  @kept.push(move)
  @select(next)
}

fn ModelPlayer.undo(edit self) {
  move = @kept.pop() else return @tell_off()
  @cells = @cells_after(@kept)
  @select(move.line)
}
