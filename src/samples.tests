// Grids, lines and moves for the tests, and pictures of the grids.
import random
import ./grid { Direction, Grid, Line }
import ./moves { Action, Move }
import ./runs { Run }

pub const nested = "a..a .bb. .bb. a..a"

// Neither of these can be untangled.
pub const linked_rings = "a.a. .b.b a.a. .b.b"
pub const trefoil = "a.a.. .a.a. ..a.a a..a. .a..a"

pub type SmallSize = Int where 2 <= it <= 9

// These count from 0, as the code does, so `row(0)` is what the screen calls row 1.
pub fn row(at: Size) -> Line { Line { axis: :row, at } }

pub fn column(at: Size) -> Line { Line { axis: :column, at } }

pub fn push(line: Line, direction: Direction) -> Move { Move { line, action: :push(direction) } }

pub fn shrink(line: Line) -> Move { Move { line, action: :shrink } }

// A picture has a word for each row, with a dot for an empty cell and a letter for a corner. The
// letter names the loop: "aa.. aa.. ..bb ..bb" is two squares.
pub fn from_picture(drawn: Str) -> Grid { from_cells(drawn.words().map(word => copy word.bytes)) }

pub fn from_cells(cells: [List<u8>]) -> Grid {
  Grid.of(cells.map(row => run_in(row)), transposed(cells).map(column => run_in(column)))
}

pub fn picture(tangle: Grid) -> Text {
  words = tangle.rows.map(run => {
    var word = ""
    for column in 0..tangle.size() {
      word.push(if run.ends_at(column) { 'a' + u8(run.yarn) } else { '.' })
    }

    word
  })

  words.join(" ")
}

pub fn cells_of(tangle: Grid) -> List<List<u8>> {
  picture(tangle).words().map(word => copy word.bytes)
}

pub fn transposed(cells: [List<u8>]) -> List<List<u8>> {
  List.filled_by(cells.size, column => cells.map(row => row[column]))
}

fn run_in(line: [u8]) -> Run {
  corners = List.filled_by(line.size, at => at).filter(at => line[at] != '.')
  [low, high] = corners else panic("a line of the picture doesn't have two corners")
  Run { low, high, yarn: line[low] - 'a' }
}

// A grid of any sort, which may be knotted or linked. It's all one color.
pub fn shuffled(size: Size, seed: u32) -> Grid {
  var rng = random.new(seed)
  var firsts = List.filled_by(size, at => at), seconds = List.filled_by(size, at => at)
  rng.shuffle(edit firsts)
  while any row in 0..size { firsts[row] == seconds[row] } { rng.shuffle(edit seconds) }
  rows = List.filled_by(size, row => {
    List.filled_by(size, at => u8(if at == firsts[row] or at == seconds[row] { 'a' } else { '.' }))
  })

  from_cells(rows)
}

// One of the moves that are allowed, at random.
pub fn random_move(tangle: Grid, edit rng: random.Rng, may_shrink: Bool) -> Move {
  actions: List<Action> = [:push(:back), :push(:forward), :shrink]
  allowed = tangle.lines()
    .flat_map(line => actions.map(action => Move { line, action }))
    .filter(move => (may_shrink or move.action is :push(_)) and moves.refusal(tangle, move) is none)
  rng.choice(allowed) else panic("a roll is always allowed")
}

// The grid after that many random moves.
pub fn wandered(take tangle: Grid, count: Size, seed: u32, may_shrink: Bool) -> Grid {
  var rng = random.new(seed)
  for _ in 0..count {
    tangle = moves.after(tangle, random_move(tangle, edit rng, may_shrink))
  }

  tangle
}
