// Plays the program and its plain model side by side, and compares them after every key.
import random { Rng }
import extra/term_ui as ui
import extra/tui { Frame }
import ./app { App }
import ./board { Marks }
import ./grid { Axis, Direction, Line }
import ./model
import ./model_player { Advice, Cells, Input, ModelPlayer, Page, Shape, Showing }
import ./moves { Move }
import ./samples
import ./snarl { Level }
import ./view

const usual_terminal = (80, 24)

type Pair {
  state: App,
  session: ui.Session,
  expected: ModelPlayer,
  terminal: (Int, Int) = usual_terminal,
}

fn Pair.new(level: Level, number: u32) -> Pair {
  var pair = Pair {
    state: App.new(level, number),
    session: ui.Session.new(usual_terminal),
    expected: ModelPlayer.new(level, number),
  }

  pair.compare()
  pair
}

table arrow_letter(axis: Axis, direction: Direction) -> Str {
  :row    | :back    => "A"
  :row    | :forward => "B"
  :column | :forward => "C"
  :column | :back    => "D"
}

fn Pair.send(edit self, input: Input) {
  match input {
    :arrow(axis, direction) => @session.send_keys("\x1b[{arrow_letter(axis, direction)}")
    :shift_arrow(axis, direction) => @session.send_keys("\x1b[1;2{arrow_letter(axis, direction)}")
    :key(key) => @session.send_keys("{key}", uses_alt: false)
    :wait => @session.advance(700ms)
  }

  @expected.receive(input, @terminal)
  @compare()
}

fn Pair.resize(edit self, terminal: (Int, Int)) {
  @terminal = terminal
  @session.resize(terminal)
  @compare()
}

fn Pair.screen(edit self) -> Text {
  @session.render((edit provider) => with ui.View = edit provider { view.show(edit @state) }).text()
}

fn Pair.compare(edit self) {
  shown = @screen()
  expect @session.has_quit() == @expected.has_quit
  expect @state.game.trail.moves == @expected.kept and @state.game.selected == @expected.selected
  expect samples.cells_of(@state.game.tangle()) == @expected.cells
  expect @state.level == @expected.level and @state.number == @expected.number
  expect @state.game.help.hint_count == @expected.hints
  expect @state.game.help.has_watched == @expected.has_watched
  expect @state.game.help.has_had_tip == @expected.has_had_tip
  if @expected.has_quit { return }
  if @terminal != usual_terminal { return expect_at_any_size(shown, @expected, @terminal) }

  expect shown.contains("How to play") == (@expected.page is :rules)
  expect shown.contains("will be lost") == (@expected.page is :question(_))
  match @expected.page {
    :board => expect_game(shown, @expected)
    :replay(showing) => expect_replay(shown, @expected, showing)
    :question('r') => expect shown.contains("Start over?")
    :question('q') => expect shown.contains("Quit?")
    :question(_) => expect shown.contains("Leave this puzzle?")
    :rules => {}
  }
}

// Whether the grid shows, and whether there's advice. A tiny screen has no room for the words.
fn expect_at_any_size(shown: Str, expected: ModelPlayer, terminal: (Int, Int)) {
  (columns, rows) = terminal
  if columns < 40 or rows < 5 or expected.page is :rules { return }
  is_in_sight = expected.fits_in(terminal)
  if expected.page is not :question(_) {
    expect shown.contains("needs a larger terminal") == not is_in_sight
  }

  if is_in_sight and expected.page is :question(_) { return }
  said = shown.lines().get(rows - 2) else ""
  match expected.page {
    :replay(_) => expect said.starts_with(" Move ") or said.starts_with(" That's the end")
    :board if expected.is_solved() => expect said.starts_with(" Loose at last")
    :board => expect (said.is_blank() or said.starts_with(" Press ? for")) == not is_in_sight
    else => expect not ["Push", "Hint:", "Tip:", "Snagged"].any(word => shown.contains(word))
  }
}

const punctuation = ascii_set(",:")

fn expect_game(shown: Str, expected: ModelPlayer) {
  is_solved = expected.is_solved()
  marks = if is_solved {
    Marks {}
  } else {
    Marks { selected: expected.selected, interfering: expected.marked }
  }

  expect_board(shown, expected, expected.cells, marks, expected.kept.size)
  expect shown.contains("Loose at last") == is_solved
  if is_solved { expect shown.contains(finish_in_words(expected)) }
  expect shown.contains(" Push {expected.selected.axis.name} ")
    == not (is_solved or expected.is_told_off or expected.advice is not none)
  expect shown.contains("Hint:") == (expected.advice?.is_tip == false)
  expect shown.contains("Tip:") == (expected.advice?.is_tip == true)
  if expected.advice is some(advice) {
    expect shown.contains(
      if advice.is_tip { tip_in_words(advice) } else { hint_in_words(advice, expected.cells.size) }
    )
  }

  // A row has two corners, so a grid of rectangles has just two rows for each loop.
  has_only_rectangles = expected.cells.size == 2 * expected.level.loops
  expect shown.contains("no kinks yet") == (expected.has_found_no_kink and not has_only_rectangles)
  expect shown.contains("No kinks are left") == (expected.has_found_no_kink and has_only_rectangles)

  expect shown.contains("Snagged at") == not expected.marked.is_empty()
  for cell in expected.marked {
    name = "{Char(u8('A' + cell.column))}{cell.row + 1}"
    expect shown.words().filter(word => word.trim_chars(punctuation) == name).size == 1
  }
}

fn expect_replay(shown: Str, expected: ModelPlayer, showing: Showing) {
  next = showing.moves.get(showing.done)
  cells = model_player.cells_after(showing.start, showing.moves[..showing.done])
  expect_board(shown, expected, cells, Marks { selected: next?.line }, showing.done)
  move = next else {
    expect shown.contains("That's the end")
    return
  }

  expect shown.contains(
    "Move {showing.done + 1} of {showing.moves.size}: {in_words(move, cells.size)}."
  )
  expect shown.contains("(paused)") == not showing.is_running
}

fn finish_in_words(expected: ModelPlayer) -> Text {
  help = match (expected.has_watched, expected.hints) {
    (true, _) => "after watching the solution"
    (false, 0) if expected.has_had_tip => "with tips but no hints"
    (false, 0) => "with no help"
    (false, 1) => "with 1 hint"
    (false, count) => "with {count} hints"
  }

  "Loose at last, in {expected.kept.size} moves (par {expected.par_moves.size}), {help}!"
}

fn hint_in_words(advice: Advice, size: Size) -> Text {
  left = advice.moves else return "Hint: undo (u)."
  key = if left[0].action is :shrink { "Space" } else { "{model_player.key_for(left[0])}" }
  noun = if left.size == 1 { "move" } else { "moves" }
  "Hint: {in_words(left[0], size)} ({key}). {left.size} {noun} to go."
}

fn tip_in_words(advice: Advice) -> Text {
  left = advice.moves else return "Tip: undo (u)."
  "Tip: try {line_in_words(left[0].line)}."
}

fn line_in_words(line: Line) -> Text {
  if line.axis is :row { "row {line.at + 1}" } else { "column {Char(u8('A' + line.at))}" }
}

fn in_words(move: Move, size: Size) -> Text {
  names = List.filled_by(size, at => line_in_words(Line { ..move.line, at }))
  at = move.line.at
  :push(direction) = move.action else return "shrink the kink in {names[at]}"
  other = names.get(if direction is :back { at - 1 } else { at + 1 })
    else return "roll {names[at]} around to the other side"
  "swap {names[at]} with {other}"
}

// The part of an 80 by 24 screen that's left of the sidebar and above the message.
const board_columns = 52
const board_rows = 22

// board.tests checks the drawing itself, so this checks what was given to it.
fn expect_board(shown: Str, expected: ModelPlayer, cells: Cells, marks: Marks, move_count: Size) {
  spacing =
    board.spacing_for(expected.level.size, board_columns, board_rows) else panic("it doesn't fit")
  var drawn = Frame.new((board_columns, board_rows))
  board.draw(edit drawn, samples.from_cells(cells), spacing, marks)
  lines = shown.lines()
  for at, line in drawn.text().lines() {
    expect lines[at].starts_with(line + " ".repeat(board_columns - line.char_count()))
  }

  expect shown.contains("Level {Int(expected.level) + 1}, no. {expected.number}")
  expect shown.contains("Loops     {expected.level.loops} ")
  expect shown.contains("Grid      {cells.size} → {2 * expected.level.loops} ")
  expect shown.contains("Crossings {model.crossing_count(cells)} ")
  expect shown.contains("Moves     {move_count} (par {expected.par_moves.size}) ")
  expect shown.contains("Hints     {expected.hints} ")
}

// Follows the puzzle's solution from its start.
fn Pair.solve(edit self) {
  for move in copy @expected.solution {
    while @expected.selected != move.line {
      @send(
        :arrow(move.line.axis, if move.line.at < @expected.selected.at { :back } else { :forward })
      )
    }

    @send(
      if move.action is :push(direction) {
        :shift_arrow(move.line.axis, direction)
      } else {
        :key(' ')
      }
    )
  }

  expect @expected.is_solved()
}

fn keys(text: Str) -> List<Input> { text.char_list().map(key => Input.key(key)) }

const arrows: List<Input> =
  Axis.all.flat_map(axis => Direction.all.map(way => Input.arrow(axis, way)))

const shift_arrows: List<Input> =
  Axis.all.flat_map(axis => Direction.all.map(way => Input.shift_arrow(axis, way)))

// These include some that do nothing anywhere.
const all_inputs: List<Input> =
  arrows + shift_arrows + keys("wasd \tu\x7f\x08rgthnpy?q\r\x1b0123456789xWH") + [Input.wait]

// Mostly picks something that suits the page, or a walk would seldom get far or get back.
fn random_input(expected: ModelPlayer, edit rng: Rng) -> Input {
  likely = match expected.page {
    :board if expected.is_solved() => keys("ppppuu\r")
    :board => arrows + arrows + shift_arrows + keys("wasdwasd  \t\tuugtthhhhhh")
    :replay(_) => arrows + keys("  \x1b") + [Input.wait, :wait, :wait]
    :question(_) => keys("ynn\x1b")
    :rules => keys("\x1b\r? q")
  }

  (if rng.chance(0.25) { rng.choice(all_inputs) } else { rng.choice(likely) })
    else panic("no inputs")
}

fn Pair.wander(edit self, seed: u32, steps: Size) {
  var rng = random.new(seed)
  for _ in 0..steps {
    if @expected.has_quit { return }
    @send(random_input(@expected, edit rng))
  }
}

test "random keys at any level do what the model does" (level: Level, number: u32, seed: u32) {
  set_time_limit(120s)
  var pair = Pair.new(level, number)
  pair.wander(seed, 100)
}

test "so do random keys in a terminal that keeps changing size" (
  level: Level,
  number: u32,
  seed: u32,
  is_solved: Bool,
) {
  set_time_limit(120s)
  var pair = Pair.new(level, number), rng = random.new(seed)
  while is_solved and not pair.expected.is_solved() { pair.send(:key('h')) }
  for _ in 0..12 {
    pair.resize(if rng.chance(0.3) { usual_terminal } else { (rng.below(100), rng.below(24)) })
    pair.wander(u32(rng.below(1 << 32)), 8)
  }
}

test "so does a push that snags at both I1 and I13, whose names begin alike" {
  var pair = Pair.new(:birds_nest, 50)
  pair.send(:arrow(:column, :forward))
  pair.send(:shift_arrow(:column, :back))
  expect pair.screen().contains("Snagged at I1, I13, H1 and H13:")
}

test "so do the keys that solve a puzzle, and random ones after them" (
  level: Level,
  number: u32,
  seed: u32,
) {
  set_time_limit(120s)
  var pair = Pair.new(level, number)
  pair.solve()
  pair.wander(seed, 30)
}

// Random keys seldom undo this far, or watch a replay to its end.
test "at each level, a whole game is replayed both ways and then undone" {
  set_time_limit(120s)
  var pair = Pair.new(each(Level.all), 1)
  pair.solve()
  count = pair.expected.kept.size
  pair.send(:key('p'))
  for _ in 0..=count { pair.send(:wait) }
  for _ in 0..=count { pair.send(:arrow(:column, :back)) }
  pair.send(:key('\x1b'))
  for _ in 0..=count { pair.send(:key('u')) }
  expect pair.expected.cells == pair.expected.start
}

test "hints lead to the finish from wherever random keys have led" (
  level: Level,
  number: u32,
  seed: u32,
) {
  set_time_limit(120s)
  var pair = Pair.new(level, number), rng = random.new(seed)
  strays = arrows + shift_arrows + keys("wasd \tuthh")
  for _ in 0..40 { pair.send(rng.choice(strays) else panic("no inputs")) }
  if pair.expected.is_solved() { return }

  for input in keys("xh") { pair.send(input) }
  promised = pair.expected.advice?.moves?.size else panic("the hint is to undo")
  total = pair.expected.kept.size + promised
  for _ in 1..2 * promised { pair.send(:key('h')) }
  expect pair.expected.is_solved() and pair.expected.kept.size == total
}

// Each of these deals one puzzle. They favor level 1, which repeats most.
const ways_to_deal: List<Text> = ["n", "1", "1", "2", "r1", "wry1", "wnnny", "w1y"]

test "no tangle comes twice in ten puzzles, however they're asked for" (number: u32, seed: u32) {
  set_time_limit(120s)
  var pair = Pair.new(:stray_twist, number), rng = random.new(seed)
  var seen = List<Shape>()
  for _ in 0..16 {
    shape = model_player.without_colors(samples.cells_of(pair.state.game.tangle()))
    expect not seen.last_items(9).has(shape)
    seen.push(shape)

    if rng.chance(0.1) {
      while not pair.expected.is_solved() { pair.send(:key('h')) }
      pair.send(:key('\r'))
    } else {
      for input in keys(rng.choice(ways_to_deal) else panic("no inputs")) { pair.send(input) }
    }
  }
}

// Random keys seldom get as far as plain loops.
test "Tab's advice suits each grid on the way to the finish" (level: Level, number: u32) {
  set_time_limit(120s)
  var pair = Pair.new(level, number)
  while not pair.expected.is_solved() {
    for input in keys("\thh") { pair.send(input) }
  }
}

test "a hint moves the line that its grid's tip named, even after tips on other grids" (
  level: Level,
  number: u32,
  seed: u32,
) {
  set_time_limit(120s)
  var pair = Pair.new(level, number), rng = random.new(seed)
  var tipped = List<Line>()  // one for each grid on the way
  strays = arrows + shift_arrows
  for _ in 0..30 {
    if pair.expected.is_solved() { break }
    if tipped.size == pair.expected.kept.size {
      pair.send(:key('t'))
      tipped.push(pair.state.game.selected)
    }

    pair.send(rng.choice(strays) else panic("no inputs"))
  }

  for count, line in reverse tipped {
    while pair.expected.kept.size > count { pair.send(:key('u')) }
    for input in keys("hh") { pair.send(input) }
    expect pair.state.game.trail.moves[count].line == line
  }
}

test "every key does what the model does, on every page" {
  set_time_limit(120s)
  var pair = Pair.new(:stray_twist, 1)

  // A roll is never refused, so after `w` there's a move to lose.
  (is_solved, before) = each(
    (false, ""),
    (false, "w"),
    (false, "w?"),
    (false, "h"),
    (false, "whh"),
    (false, "wh?"),
    (false, "whg"),
    (false, "whr"),
    (false, "t"),
    (false, "wht"),
    (false, "wt?"),
    (false, "wtg"),
    (false, "wtr"),
    (false, "wg"),
    (false, "wg "),
    (false, "wr"),
    (false, "wq"),
    (false, "w2"),
    (true, ""),
    (true, "p"),
    (true, "u"),
  )
  if is_solved { pair.solve() }
  for input in keys(before) { pair.send(input) }
  pair.send(each(all_inputs))

  // What `h` does depends on the key before it.
  if not pair.expected.has_quit { pair.send(:key('h')) }
}
