// Makes puzzles, by starting from plain loops and working backward.
import random { Rng }
import ./grid { Cell, Direction, Grid, Line }
import ./loops
import ./moves { Move }
import ./trail { Trail }

pub table Level  | title: Str       | loops: Size | size: Size {
  stray_twist    | "Stray Twist"    | 1           | 5
  dropped_stitch | "Dropped Stitch" | 1           | 7
  two_ply        | "Two Ply"        | 2           | 8
  pocket_tangle  | "Pocket Tangle"  | 1           | 10
  cats_cradle    | "Cat's Cradle"   | 3           | 11
  kittens_work   | "Kitten's Work"  | 2           | 13
  birds_nest     | "Bird's Nest"    | 3           | 14
  gordian_skein  | "Gordian Skein"  | 4           | 16
}

// A tangle, which is where its solution starts.
pub type Puzzle { pub readonly solution: Trail }
  // Every puzzle can be solved.
  claim loops.is_untangled(@solution.end())
  // It isn't finished until the last move of its solution, so a player can make them all.
  claim every i in 0..@solution.moves.size { loops.has_spare_corner(@solution.positions[i]) }

// The kinks that are tried for each one that's kept.
const kinks_to_try = 12

// The most pushes that are spent on burying a kink.
const pushes_per_kink = 10

// Each of those is the best of this many, so that the snarl tightens without always taking one
// path.
const pushes_to_compare = 3

// A slack run is a place to start, which is worth this many crossings to the player.
const slack_penalty = 4

// The same level and number always give the same puzzle.
pub fn deal(level: Level, number: u32) -> Puzzle {
  claim not loops.is_untangled(result.tangle())
  claim result.tangle().size() == level.size and result.solution.end() == loops.plain(level.loops)

  // Past the first level, there's more to do than pull out the slack.
  claim level is :stray_twist or without_slack(result.tangle()).size() > 2 * level.loops

  var rng = random.stream(number, Int(level))
  loop {
    puzzle = snarled(level, edit rng)

    // The first level's grid is too small to hold a tight snarl.
    if level is :stray_twist or without_slack(puzzle.tangle()).size() > 2 * level.loops {
      return puzzle
    }
  }
}

// Buries kinks in the level's plain loops until the grid has the level's size.
fn snarled(level: Level, edit rng: Rng) -> Puzzle {
  claim terminates
  claim never panics except [loops.crossing_count]  // whose count would overflow on a vast grid
  claim result.tangle().size() == level.size and result.solution.end() == loops.plain(level.loops)

  var puzzle = Puzzle { solution: Trail.new(loops.plain(level.loops)) }
  while puzzle.tangle().size() < level.size {
    // Each turn adds one line, and leaves the solution's end alone.
    invariant puzzle.tangle().size() <= level.size
      and puzzle.solution.end() == loops.plain(level.loops)
    decreases level.size - puzzle.tangle().size()

    tries = List.filled_by(kinks_to_try, _ => puzzle.with_buried_kink(edit rng))

    // So it doesn't matter to the proof which one is kept.
    prove every each in tries {
      each.tangle().size() == puzzle.tangle().size() + 1
        and each.solution.end() == puzzle.solution.end()
    }

    puzzle = tries.max_by(each => (tightness(each.tangle()), messiness(each.tangle())))
      else panic("no kink was tried")
  }

  puzzle
}

pub fn Puzzle.tangle(self) -> read Grid { @solution.start() }

// Adds a kink and pushes lines about, and returns the messiest stage of that.
fn Puzzle.with_buried_kink(self, edit rng: Rng) -> Puzzle {
  claim result.tangle().size() == @tangle().size() + 1 and result.solution.end() == @solution.end()

  var current = copy self
  current.add_kink(edit rng)
  var best = copy current
  for _ in 0..pushes_per_kink {
    invariant current.tangle().size() == @tangle().size() + 1
      and current.solution.end() == @solution.end()

    push = current.choose_push(edit rng) else break
    current.add_push(push)
    if messiness(current.tangle()) > messiness(best.tangle()) { best = copy current }
  }

  best
}

fn Puzzle.add_kink(edit self, edit rng: Rng) {
  claim @tangle().size() == (old self).tangle().size() + 1 and not @solution.moves.is_empty()
  claim @solution.end() == (old self).solution.end()

  tangle = copy @tangle()
  column = rng.below(tangle.size())
  run = tangle.columns[column]
  corner = Cell { row: if rng.chance(0.5) { run.low } else { run.high }, column }
  new_row = corner.row + rng.below(2)
  lean: Direction = if rng.chance(0.5) { :back } else { :forward }

  proof grid.shrinking_undoes_a_kink(tangle, corner, new_row, lean)
  shrink = Move { line: Line { axis: :row, at: new_row }, action: :shrink }
  @solution.begin_at(tangle.kinked(corner, new_row, lean), shrink)
}

fn Puzzle.add_push(edit self, push: Move) {
  proved require push.action is :push(_), moves.is_allowed(@tangle(), push)
  proved require not @solution.moves.is_empty()
  claim @tangle().size() == (old self).tangle().size() and not @solution.moves.is_empty()
  claim @solution.end() == (old self).solution.end()

  tangle = copy @tangle()
  proof loops.pushes_keep_a_spare_corner(tangle, push)
  proof moves.pushes_can_be_reversed(tangle, push)
  @solution.begin_at(moves.after(tangle, push), moves.push_back(push, tangle.size()))
}

// Returns none if every push leads to a grid that the snarl has already been through.
fn Puzzle.choose_push(self, edit rng: Rng) -> Move? {
  claim if result is some(push) {
    push.action is :push(_) and moves.is_allowed(@tangle(), push)
  }

  var pushes = moves.allowed_pushes(@tangle())
  rng.shuffle(edit pushes)
  var choices = List<Move>()
  for push in pushes {
    invariant every each in choices {
      each.action is :push(_) and moves.is_allowed(@tangle(), each)
    }

    if choices.size == pushes_to_compare { break }
    if not @solution.positions.has(moves.after(@tangle(), push)) { choices.push(push) }
  }

  choices.max_by(push => messiness(moves.after(@tangle(), push)))
}

fn messiness(tangle: Grid) -> Int {
  loops.crossing_count(tangle) - slack_penalty * tangle.lines().count(line => tangle.is_slack(line))
}

// A tangle can be full of crossings and still fall apart at the first tug. This adds what's left
// when all the slack has been pulled out to what's left after the best single push as well.
fn tightness(tangle: Grid) -> Int {
  core = without_slack(tangle)
  var smallest = core.size()
  for push in moves.allowed_pushes(core) {
    smallest = min(smallest, without_slack(moves.after(core, push)).size())
  }

  core.size() + smallest
}

// A slack run can always be slid along until it makes a kink, so this much takes no thought.
fn without_slack(take tangle: Grid) -> Grid {
  claim every at in 0..result.size() {
    not result.is_slack(Line { axis: :row, at }) and not result.is_slack(Line { axis: :column, at })
  }

  while tangle.lines().first_where(line => tangle.is_slack(line)) is some(line) {
    tangle = tangle.without(line)
  }

  tangle
}
