// A plain model of the whole program, written from README.md and NOTES.md. It shares only the deal
// and the search with the real one.
import ./grid { Axis, Cell, Direction, Line }
import ./model
import ./moves { Action, Move }
import ./samples
import ./snarl { Level }
import ./solver

pub type Input =
  | arrow(Axis, Direction)
  | shift_arrow(Axis, Direction)
  | key(Char)  // Tab, Enter, Esc and Backspace are their control characters.
  | wait       // for as long as a replay spends on a move

pub type Cells = List<List<u8>>

pub type Shape = List<List<Bool>>

pub data Showing { start: Cells, moves: List<Move>, done: Size = 0, is_running: Bool = true }

// A question is about the key that raised it.
pub type Page = board | rules | question(Char) | replay(Showing)

// The moves that are left, or none for a hint to undo.
pub data Advice { moves: List<Move>?, is_tip: Bool = false }

pub data ModelPlayer {
  level: Level,
  number: u32,
  start: Cells,
  solution: List<Move>,
  par_moves: List<Move>,
  // Every puzzle since the program started, this one included.
  dealt: List<Shape>,
  kept: List<Move> = [],
  cells: Cells,
  selected: Line = Line { axis: :row, at: 0 },
  is_told_off: Bool = false,
  has_found_no_kink: Bool = false,
  marked: List<Cell> = [],
  page: Page = :board,
  // Each grid on the way to a finish that has been worked out, and the moves from there.
  ways: List<(Cells, List<Move>)> = [],
  advice: Advice? = none,
  hints: Int = 0,
  has_hint_for_grid: Bool = false,
  has_just_asked: Bool = false,
  has_watched: Bool = false,
  has_had_tip: Bool = false,
  has_quit: Bool = false,
}

pub fn ModelPlayer.new(level: Level, number: u32) -> ModelPlayer {
  puzzle = snarl.deal(level, number)
  start = samples.cells_of(puzzle.tangle())
  solution = puzzle.solution.moves
  par_moves = if search(start) is some(found) and found.size < solution.size {
    found
  } else {
    solution
  }

  dealt: List<Shape> = [without_colors(start)]
  var player = ModelPlayer { level, number, start, solution, par_moves, dealt, cells: start }
  player.remember(start, par_moves)
  player
}

fn search(cells: Cells) -> List<Move>? { solver.solve(samples.from_cells(cells))?.moves }

fn ModelPlayer.remember(edit self, take cells: Cells, way: [Move]) {
  for at, move in way {
    @ways.push((copy cells, copy way[at..]))
    cells = model.after(cells, move) else panic("a hinted move isn't allowed")
  }
}

fn ModelPlayer.known_way(self, cells: Cells) -> List<Move>? {
  @ways.first_where(way => way.0 == cells).map(way => copy way.1)
}

// A grid keeps its hint, so a new way ends like the first old one that it meets.
fn ModelPlayer.way_on(edit self) -> List<Move>? {
  if @known_way(@cells) is some(way) { return way }
  found = try search(@cells)
  var cells = copy @cells
  var stops = List<Cells>()
  for move in found {
    stops.push(cells)
    cells = model.after(cells, move) else panic("a hinted move isn't allowed")
  }

  var way = List<Move>()
  for at, stop in reverse stops {
    way = @known_way(stop) else ([found[at]] + way)
    @ways.push((copy stop, copy way))
  }

  way
}

pub fn ModelPlayer.is_solved(self) -> Bool {
  model.is_untangled(samples.from_cells(@cells), @level.loops)
}

// No grid is remembered, so undo and replay have to agree with playing it all again.
pub fn cells_after(take cells: Cells, made: [Move]) -> Cells {
  for move in made {
    cells = model.after(cells, move) else panic("a recorded move isn't allowed")
  }

  cells
}

// At its tightest, a grid takes two columns and a row for each line, and room for the labels. The
// message takes two rows, and the sidebar 28 columns or else the top line a row.
pub fn ModelPlayer.fits_in(self, terminal: (Int, Int)) -> Bool {
  (columns, rows) = terminal
  (across, down) = if columns >= 72 { (columns - 28, rows - 2) } else { (columns, rows - 3) }
  2 * @level.size + 3 <= across and @level.size + 1 <= down
}

// `terminal` is its columns and rows.
pub fn ModelPlayer.receive(edit self, input: Input, terminal: (Int, Int)) {
  is_in_sight = @fits_in(terminal)
  if is_in_sight and input is not :wait | :key('h') { @has_just_asked = false }
  match copy @page {
    :board => if is_in_sight or input is :key('?' | 'n' | 'q' | '1'..='8' | 'p' | '\r') {
      @on_board(input)
    }
    :rules => if input is :key('\x1b' | '\r' | '?' | ' ' | 'q') { @page = :board }
    :question(asked) => match input {
      :key('y') => @carry_out(asked)
      :key('n' | '\x1b') => @page = :board
      else => {}
    }
    :replay(showing) => match input {
      :key('\x1b') => @page = :board
      :key('q') => @ask('q')
      else => @page = :replay(showing.after(input))
    }
  }
}

fn Showing.after(self, input: Input) -> Showing {
  next = min(@done + 1, @moves.size)
  match input {
    :wait if @is_running => Showing { ..self, done: next, is_running: next < @moves.size }
    :key(' ') if @done == @moves.size => Showing { start: @start, moves: @moves }
    :key(' ') => Showing { ..self, is_running: not @is_running }
    :arrow(:column, :back) => Showing { ..self, done: max(@done - 1, 0), is_running: false }
    :arrow(:column, :forward) => Showing { ..self, done: next, is_running: false }
    else => copy self
  }
}

fn ModelPlayer.on_board(edit self, input: Input) {
  match input {
    :key('u' | '\x7f' | '\x08') => @undo()
    :key('g') => @watch()
    :key('?') => @page = :rules
    :key(key) if key is 'r' | 'n' | 'q' | '1'..='8' => @ask(key)
    :key('p') if @is_solved() => @page = :replay(Showing { start: @start, moves: @kept })
    :key('\r') if @is_solved() => @ask('\r')
    else => if not @is_solved() { @on_unsolved_board(input) }
  }
}

fn ModelPlayer.on_unsolved_board(edit self, input: Input) {
  match input {
    :arrow(axis, direction) => @select_toward(axis, direction)
    :shift_arrow(axis, direction) => @push(axis, direction)
    :key('w') => @push(:row, :back)
    :key('s') => @push(:row, :forward)
    :key('a') => @push(:column, :back)
    :key('d') => @push(:column, :forward)
    :key(' ') =>
      @play(:shrink, Line { axis: @selected.axis.across, at: model.ends(@cells, @selected).0 })
    :key('\t') => @select_kink()
    :key('t') => @show_tip()
    :key('h') => if @has_just_asked {
      @follow_hint()
    } else {
      @show_hint()
      @has_just_asked = true
    }
    else => {}
  }
}

fn ModelPlayer.watch(edit self) {
  if @is_solved() {
    @page = :replay(Showing { start: @start, moves: @par_moves })
    return
  }

  way = @way_on() else return @show_hint()
  (@page, @has_watched) = (:replay(Showing { start: @cells, moves: way }), true)
}

fn ModelPlayer.show_hint(edit self) {
  way = @way_on()
  @select(if way is some(left) { left[0].line } else { @selected })
  if not @has_hint_for_grid { @hints += 1 }
  (@advice, @has_hint_for_grid) = (Advice { moves: way }, true)
}

fn ModelPlayer.show_tip(edit self) {
  way = @way_on()
  @select(if way is some(left) { left[0].line } else { @selected })
  (@advice, @has_had_tip) = (Advice { moves: way, is_tip: true }, true)
}

// Presses the key that the hint names.
fn ModelPlayer.follow_hint(edit self) {
  @has_just_asked = false
  left = @way_on() else return @undo()
  @on_board(:key(key_for(left[0])))
}

pub fn key_for(move: Move) -> Char {
  :push(direction) = move.action else return ' '
  (back, forward) = if move.line.axis is :row { ('w', 's') } else { ('a', 'd') }
  if direction is :back { back } else { forward }
}

fn ModelPlayer.ask(edit self, key: Char) {
  if @kept.is_empty() or @is_solved() { @carry_out(key) } else { @page = :question(key) }
}

fn ModelPlayer.carry_out(edit self, key: Char) {
  match key {
    'q' => @has_quit = true
    'r' => self = ModelPlayer { ..ModelPlayer.new(@level, @number), dealt: @dealt }
    'n' => @deal(@level)
    '\r' => @deal(Level.all[min(Int(@level) + 1, 7)])
    else => @deal(Level.all[Int(key) - Int('1')])
  }
}

fn ModelPlayer.deal(edit self, level: Level) {
  earlier = copy @dealt
  while earlier.last_items(9).has(without_colors(@start)) {
    self = ModelPlayer.new(level, @number +% 1)
  }

  @dealt = earlier + [without_colors(@start)]
}

pub fn without_colors(cells: Cells) -> Shape { cells.map(row => row.map(mark => mark != '.')) }

fn ModelPlayer.select(edit self, line: Line) {
  (@selected, @is_told_off, @marked, @advice) = (line, false, [], none)
  @has_found_no_kink = false
}

fn ModelPlayer.tell_off(edit self, take marked: List<Cell> = []) {
  (@is_told_off, @marked, @advice) = (true, marked, none)
  @has_found_no_kink = false
}

fn ModelPlayer.neighbor(self, direction: Direction) -> Line {
  at = @selected.at + if direction is :back { -1 } else { 1 }
  Line { ..@selected, at: at.floor_mod(@cells.size) }
}

fn ModelPlayer.select_toward(edit self, axis: Axis, direction: Direction) {
  if axis == @selected.axis { return @select(@neighbor(direction)) }
  (first, last) = model.ends(@cells, @selected)
  @select(Line { axis, at: if direction is :back { first } else { last } })
}

// Looks down from the selected row and around, or from the top if a column is selected.
fn ModelPlayer.select_kink(edit self) {
  first = if @selected.axis is :row { @selected.at + 1 } else { 0 }
  for offset in 0..@cells.size {
    line = Line { axis: :row, at: (first + offset) % @cells.size }
    if model.after(@cells, Move { line, action: :shrink }) is not none { return @select(line) }
  }

  @tell_off()
  @has_found_no_kink = true
}

fn ModelPlayer.push(edit self, axis: Axis, direction: Direction) {
  if axis == @selected.axis { @play(:push(direction), @neighbor(direction)) } else { @tell_off() }
}

fn ModelPlayer.play(edit self, action: Action, next: Line) {
  move = Move { line: @selected, action }
  @cells = model.after(@cells, move) else return @tell_off(
    if action is :shrink { [] } else { model.blamed(@cells, @selected, next) }
  )

  @kept.push(move)
  @has_hint_for_grid = false
  @select(next)
}

fn ModelPlayer.undo(edit self) {
  move = @kept.pop() else return @tell_off()
  @cells = cells_after(@start, @kept)
  @has_hint_for_grid = false
  @select(move.line)
}
