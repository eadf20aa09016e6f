// Searches for a short way to finish a puzzle, from any grid.
import ./grid { Grid, Line }
import ./loops
import ./moves { Move }
import ./runs { Run }
import ./trail { Trail }

// The search goes a move at a time, and keeps this many of the easiest grids after each.
const beam_width = 10

// It gives up after this many moves. It doesn't go by the clock, so that a grid gets the same
// answer on any machine.
const max_moves = 200

// What a line of the grid, and each step toward the nearest kink, are worth in steps of yarn.
const line_weight = 20
const kink_weight = 4

// A grid that the search has reached, and how.
data Attempt { tangle: Grid, made: List<Move> }

// One more move from the attempt at `from` in the beam.
data Option { from: Size, move: Move, tangle: Grid, difficulty: Int }

// Returns none if it finds no way, though there may be one.
pub fn solve(start: Grid) -> Trail? {
  claim if result is some(route) { route.start() == start and loops.is_untangled(route.end()) }

  var route = Trail.new(start)
  for move in try search(start) {
    route.play(move) catch _ { panic("the search made a move that isn't allowed") }
  }

  if not loops.is_untangled(route.end()) { panic("the search stopped too soon") }
  route
}

fn search(start: Grid) -> List<Move>? {
  var beam: List<Attempt> = [Attempt { tangle: start, made: [] }]
  var seen = Set.of([start])
  for _ in 0..=max_moves {
    if beam.first_where(each => loops.is_untangled(each.tangle)) is some(done) { return done.made }
    beam = next_beam(beam, edit seen)
  }

  none
}

// The easiest grids that are one move on, and haven't been in the beam before.
fn next_beam(beam: [Attempt], edit seen: Set<Grid>) -> List<Attempt> {
  var options = List<Option>()
  for from, attempt in beam {
    for move in allowed_moves(attempt.tangle) {
      tangle = moves.after(attempt.tangle, move)
      options.push(Option { from, move, difficulty: difficulty(tangle), tangle })
    }
  }

  options.sort_by_int(option => option.difficulty)
  var next = List<Attempt>()
  for option in options {
    if next.size == beam_width { break }
    if seen.add(option.tangle) {
      next.push(Attempt { tangle: option.tangle, made: beam[option.from].made + [option.move] })
    }
  }

  next
}

// Every kink has a row, so the columns needn't be shrunk as well.
fn allowed_moves(tangle: Grid) -> List<Move> {
  claim every move in result { moves.is_allowed(tangle, move) }

  rows = List.filled_by(tangle.size(), at => Line { axis: :row, at })
  rows.filter(line => tangle.has_kink(line)).map(line => Move { line, action: :shrink })
    + moves.allowed_pushes(tangle)
}

// A guess at how much is left to do. Shortening the yarn eases a snarl, and also draws plain loops
// apart.
fn difficulty(tangle: Grid) -> Int {
  if loops.is_untangled(tangle) { return 0 }
  yarn = tangle.rows.sum(run => length(run)) + tangle.columns.sum(run => length(run))
  line_weight * tangle.size() + kink_weight * (steps_to_a_kink(tangle) else 0) + yarn
}

// The least that the two runs at a corner have to lose to be a kink. It's none if every loop is
// plain.
fn steps_to_a_kink(tangle: Grid) -> Int? {
  steps = tangle.rows.filter_map(run => {
    (left, right) = (tangle.columns[run.low], tangle.columns[run.high])
    if left.has_span_of(right) { return none }
    length(run) + min(length(left), length(right)) - 2
  })

  steps.min()
}

fn length(run: Run) -> Int { run.high - run.low }
