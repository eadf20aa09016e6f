// One puzzle as it's being played. This module knows nothing about the screen.
import ./grid { Axis, Direction, Grid, Line }
import ./loops
import ./moves { Action, Move, Refusal }
import ./trail { Trail }

// Why the last key did nothing.
pub type Notice = refused(Refusal) | pushed_lengthwise | no_kinks | nothing_to_undo

pub type Game {
  pub readonly trail: Trail,
  pub readonly selected: Line = Line { axis: :row, at: 0 },
  pub readonly notice: Notice? = none,
}
  claim @selected.at < @trail.end().size()

pub fn Game.new(take start: Grid) -> Game { Game { trail: Trail.new(start) } }

pub fn Game.tangle(self) -> read Grid { @trail.end() }

pub fn Game.is_solved(self) -> Bool { loops.is_untangled(@tangle()) }

// Selects the next line of that axis. From a line of the other axis, it follows the yarn around
// the corner that lies in that direction.
pub fn Game.select(edit self, axis: Axis, direction: Direction) {
  run = @tangle().run(@selected)
  at = if axis == @selected.axis {
    grid.step(@selected.at, direction, @tangle().size())
  } else if direction is :back {
    run.low
  } else {
    run.high
  }

  @selected = Line { axis, at }
  @notice = none
}

pub fn Game.select_next_kink(edit self) {
  kinks = List
    .filled_by(@tangle().size(), at => Line { axis: :row, at })
    .filter(line => @tangle().has_kink(line))
  following = kinks.first_where(line => @selected.axis is :row and line.at > @selected.at)
  line = following else kinks.first() else {
    @notice = :no_kinks
    return
  }

  @selected = line
  @notice = none
}

// Pushes the selected line, if it's of that axis. The selection goes with it.
pub fn Game.push(edit self, axis: Axis, direction: Direction) {
  if axis != @selected.axis {
    @notice = :pushed_lengthwise
    return
  }

  @play(:push(direction), moves.landing(@selected, direction, @tangle().size()))
}

// Shrinks the selected kink. The selection goes to the run that its legs have become.
pub fn Game.shrink(edit self) {
  @play(:shrink, Line { axis: @selected.axis.across, at: @tangle().run(@selected).low })
}

fn Game.play(edit self, action: Action, selected_after: Line) {
  proved require selected_after.at < @tangle().size() - if action is :shrink { 1 } else { 0 }

  @trail.play(Move { line: @selected, action }) catch refusal {
    @notice = :refused(refusal)
    return
  }

  @selected = selected_after
  @notice = none
}

// The selection goes back to where it was before the move.
pub fn Game.undo(edit self) {
  move = @trail.undo() else {
    @notice = :nothing_to_undo
    return
  }

  @selected = move.line
  @notice = none
}
