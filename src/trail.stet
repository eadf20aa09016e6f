// A record of moves, for undoing and replaying them.
import ./grid { Grid }
import ./moves { Move }

// `positions[i]` is the grid after the first `i` moves.
pub type Trail { pub readonly positions: List<Grid>, pub readonly moves: List<Move> }
  claim @positions.size == @moves.size + 1
  claim every i in 0..@moves.size { leads_to(@positions[i], @moves[i], @positions[i + 1]) }

// Whether the move is allowed in `before`, and turns it into `next`.
pub spec fn leads_to(before: Grid, move: Move, next: Grid) -> Bool {
  moves.is_allowed(before, move) and moves.after(before, move) == next
}

pub fn Trail.new(take start: Grid) -> Trail { Trail { positions: [start], moves: [] } }

pub fn Trail.start(self) -> read Grid { @positions[0] }

pub fn Trail.end(self) -> read Grid { @positions[@moves.size] }

// Makes the move, or fails with the reason why it isn't allowed.
pub fn Trail.play(edit self, move: Move) {
  require move.line.at < @end().size()
  claim fails == not moves.is_allowed((old self).end(), move)
  claim if fails { self == old self }
  claim if succeeds {
    @moves == old @moves + [move] and @positions[..@moves.size] == old @positions
  }

  if moves.refusal(@end(), move) is some(refusal) { fail refusal }
  @positions.push(moves.after(@end(), move))
  @moves.push(move)
}

// Takes back the last move and returns it, if there is one.
pub fn Trail.undo(edit self) -> Move? {
  claim result == (old @moves).last()
  claim match result {
    some(move) =>
      @moves + [move] == old @moves and @positions + [(old self).end()] == old @positions
    none => self == old self
  }

  move = try @moves.pop()
  _ = @positions.pop()
  move
}

// Makes the trail begin one move earlier, at `before`.
pub fn Trail.begin_at(edit self, take before: Grid, move: Move) {
  proved require leads_to(before, move, @start())
  claim @start() == before and @end() == (old self).end()
  claim @positions == [before] + old @positions and @moves == [move] + old @moves

  @positions.insert(0, before)
  @moves.insert(0, move)
}
