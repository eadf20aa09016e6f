// Shows a trail one move at a time.
import ./grid { Direction, Grid }
import ./moves { Move }
import ./trail { Trail }

pub type Replay {
  pub readonly trail: Trail,
  // How many of the moves have been made.
  pub readonly done: Size = 0,
  // Whether it goes on by itself.
  pub readonly is_running: Bool = true,
}
  claim @done <= @trail.moves.size

pub fn Replay.new(take recorded: Trail) -> Replay {
  claim result.trail == recorded and result.done == 0 and result.tangle() == recorded.positions[0]
  claim result.is_running

  Replay { trail: recorded }
}

pub fn Replay.tangle(self) -> read Grid { @trail.positions[@done] }

pub fn Replay.next_move(self) -> Move? { @trail.moves.get(@done) }

// Makes the next move, and stops running after the last.
pub fn Replay.advance(edit self) {
  // What's shown changes by just the move that was announced.
  claim match (old self).next_move() {
    some(move) => trail.leads_to((old self).tangle(), move, @tangle()) and @done == old @done + 1
    none => @done == old @done
  }

  claim @trail == old @trail

  // It goes through the moves in order, and reaches the last.
  claim @done == min(old @done + 1, @trail.moves.size)
  claim @is_running == (old @is_running and @done < @trail.moves.size)

  if @done < @trail.moves.size { @done += 1 }
  if @done == @trail.moves.size { @is_running = false }
}

// Pauses, and goes one move in that direction if there is one.
pub fn Replay.step(edit self, direction: Direction) {
  claim @trail == old @trail and not @is_running
  claim @done == match direction {
    :back => max(old @done - 1, 0)
    :forward => min(old @done + 1, @trail.moves.size)
  }

  // Either way, one recorded move is all that lies between the grids that are shown.
  claim if @done > old @done {
    trail.leads_to((old self).tangle(), @trail.moves[old @done], @tangle())
  }

  claim if @done < old @done {
    @next_move() == @trail.moves[@done]
      and trail.leads_to(@tangle(), @trail.moves[@done], (old self).tangle())
  }

  @is_running = false
  match direction {
    :back => if @done > 0 { @done -= 1 }
    :forward => @advance()
  }
}

// Pauses or resumes. At the end, it starts again.
pub fn Replay.toggle(edit self) {
  claim @trail == old @trail and @is_running != old @is_running
  claim @done == if old @done == @trail.moves.size { 0 } else { old @done }

  @is_running = not @is_running
  if @done == @trail.moves.size { @done = 0 }
}
