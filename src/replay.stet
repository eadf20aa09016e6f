// Shows a trail one move at a time.
import ./grid { Direction, Grid }
import ./moves { Move }
import ./trail { Trail }

pub type Replay {
  pub readonly trail: Trail,
  // How many of the moves have been made.
  pub readonly done: Size = 0,
  // Whether it goes on by itself.
  pub readonly is_running: Bool = true,
}
  claim @done <= @trail.moves.size

pub fn Replay.new(take recorded: Trail) -> Replay { Replay { trail: recorded } }

pub fn Replay.tangle(self) -> read Grid { @trail.positions[@done] }

pub fn Replay.next_move(self) -> Move? { @trail.moves.get(@done) }

// Makes the next move, and stops running after the last.
pub fn Replay.advance(edit self) {
  // What's shown changes by just the move that was announced.
  claim match (old self).next_move() {
    some(move) => trail.leads_to((old self).tangle(), move, @tangle()) and @done == old @done + 1
    none => @done == old @done
  }

  claim @trail == old @trail

  if @done < @trail.moves.size { @done += 1 }
  if @done == @trail.moves.size { @is_running = false }
}

// Pauses, and goes one move in that direction if there is one.
pub fn Replay.step(edit self, direction: Direction) {
  @is_running = false
  match direction {
    :back => if @done > 0 { @done -= 1 }
    :forward => @advance()
  }
}

// Pauses or resumes. At the end, it starts again.
pub fn Replay.toggle(edit self) {
  @is_running = not @is_running
  if @done == @trail.moves.size { @done = 0 }
}
