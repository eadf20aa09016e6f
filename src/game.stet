// One puzzle as it's being played. This module knows nothing about the screen.
import ./grid { Axis, Direction, Grid, Line }
import ./guide { Hint }
import ./loops
import ./moves { Action, Move, Refusal }
import ./trail { Trail }

// Why the last key did nothing, or the help that it asked for.
pub type Notice =
  | refused(Refusal)
  | pushed_lengthwise
  | no_kinks_yet
  | no_kinks_left
  | nothing_to_undo
  | hint(Hint)
  | tip(Tip)

// As much of a hint as says where to look.
pub type Tip = try_line(Line) | undo

// What has come of hints since the grid last changed.
pub type HintStage =
  | unasked
  | counted  // One was given, so asking again is free.
  | offered  // The last key asked for it, so asking again makes its move.

// The help that the player has had since the deal, or since starting over.
pub data Help {
  hint_count: Size = 0,
  // Whether a solution was shown while the puzzle was unfinished.
  has_watched: Bool = false,
  // A tip costs no hint, but it's still help.
  has_had_tip: Bool = false,
}

// Claims use this and not `Help {}`, so that they check those defaults too.
pub spec fn no_help() -> Help {
  Help { hint_count: 0, has_watched: false, has_had_tip: false }
}

pub type Game {
  pub readonly trail: Trail,
  pub readonly selected: Line = Line { axis: :row, at: 0 },
  pub readonly notice: Notice? = none,
  pub readonly help: Help = Help {},
  pub readonly hint_stage: HintStage = :unasked,
}
  claim @selected.at < @trail.end().size()
  // No hint is on the screen, or about to be followed, without having been counted.
  claim @hint_stage is :unasked or @help.hint_count > 0
  claim if @notice is some(:hint(_)) { @hint_stage is not :unasked }
  // The player is told to make a kink only while some loop has more than four corners, and that
  // none are left only while no loop has.
  claim if @notice is some(:no_kinks_yet) { not loops.loops_are_plain(@trail.end()) }
  claim if @notice is some(:no_kinks_left) { loops.loops_are_plain(@trail.end()) }

pub fn Game.new(take start: Grid) -> Game {
  claim result.trail.positions == [start] and result.notice is none
  claim result.help == no_help() and result.hint_stage is :unasked

  Game { trail: Trail.new(start) }
}

pub fn Game.tangle(self) -> read Grid {
  claim @trail.positions.last() == result

  @trail.end()
}

pub fn Game.is_solved(self) -> Bool {
  claim result == (loops.loops_are_plain(@tangle()) and loops.loops_are_separate(@tangle()))

  proof loops.untangled_means_plain_and_separate(@tangle())
  loops.is_untangled(@tangle())
}

// Selects the next line of that axis. From a line of the other axis, it follows the yarn around
// the corner that lies in that direction.
pub fn Game.select(edit self, axis: Axis, direction: Direction) {
  claim never panics
  claim self == Game { ..old self, selected: @selected, notice: none } and @selected.axis == axis

  // Every line can be reached, so every move can be made.
  claim if axis == old @selected.axis {
    @selected.at
      == (old @selected.at + if direction is :back { -1 } else { 1 }).floor_mod(@tangle().size())
  } else {
    @tangle().corner_on(axis, @selected.at, old @selected.at) is not none
  }

  run = @tangle().run(@selected)
  at = if axis == @selected.axis {
    grid.step(@selected.at, direction, @tangle().size())
  } else if direction is :back {
    run.low
  } else {
    run.high
  }

  @selected = Line { axis, at }
  @notice = none
}

pub fn Game.select_next_kink(edit self) {
  claim never panics
  claim self == Game { ..old self, selected: @selected, notice: @notice }
  claim if @notice is none {
    @tangle().has_kink(@selected)
  } else {
    @selected == old @selected and @notice is some(:no_kinks_yet | :no_kinks_left)
  }

  // The player is never told that there's no kink when there is one.
  claim every line: Line {
    if line.at < @tangle().size() and @tangle().has_kink(line) { @notice is none }
  }

  kinks = List
    .filled_by(@tangle().size(), at => Line { axis: :row, at })
    .filter(line => @tangle().has_kink(line))
  following = kinks.first_where(line => @selected.axis is :row and line.at > @selected.at)
  line = following else kinks.first() else {
    prove every at in 0..@tangle().size() { not @tangle().has_kink(Line { axis: :row, at }) }
    prove every at in 0..@tangle().size() {
      not @tangle().has_kink(Line { axis: :column, at })
    } by {
      grid.every_kink_has_a_row(@tangle(), at)
    }

    proof loops.untangled_means_plain_and_separate(@tangle())
    @notice = if loops.has_only_rectangles(@tangle()) { :no_kinks_left } else { :no_kinks_yet }
    return
  }

  @selected = line
  @notice = none
}

// Pushes the selected line, if it's of that axis. The selection goes with it.
pub fn Game.push(edit self, axis: Axis, direction: Direction) {
  claim never panics
  claim if axis == old @selected.axis {
    follows_try(old self, :push(direction), self)
  } else {
    self == Game { ..old self, notice: :pushed_lengthwise }
  }

  claim if @notice is none {
    @selected == moves.landing(old @selected, direction, @tangle().size())
  }

  if axis != @selected.axis {
    @notice = :pushed_lengthwise
    return
  }

  @play(:push(direction), moves.landing(@selected, direction, @tangle().size()))
}

// Shrinks the selected kink. The selection goes to the run that its legs have become.
pub fn Game.shrink(edit self) {
  claim never panics
  claim follows_try(old self, :shrink, self)

  @play(:shrink, Line { axis: @selected.axis.across, at: @tangle().run(@selected).low })
}

fn Game.play(edit self, action: Action, selected_after: Line) {
  proved require selected_after.at < @tangle().size() - if action is :shrink { 1 } else { 0 }

  @trail.play(Move { line: @selected, action }) catch refusal {
    @notice = :refused(refusal)
    return
  }

  @selected = selected_after
  @notice = none
  @hint_stage = :unasked
}

// The selection goes back to where it was before the move.
pub fn Game.undo(edit self) {
  claim never panics
  claim follows_undo(old self, self)

  move = @trail.undo() else {
    @notice = :nothing_to_undo
    return
  }

  @selected = move.line
  @notice = none
  @hint_stage = :unasked
}

// Shows the hint, or does what it says if the last key showed it.
pub fn Game.take_hint(edit self, hint: Hint) {
  proved require fits(hint, @tangle())
  claim follows_hint(old self, hint, self)

  if @hint_stage is not :offered {
    @show_hint(hint)
    @hint_stage = :offered
    return
  }

  :take_step(step) = hint else return @undo()
  @selected = step.move.line
  match step.move.action {
    :push(direction) => @push(@selected.axis, direction)
    :shrink => @shrink()
  }
}

pub fn Game.show_hint(edit self, hint: Hint) {
  proved require fits(hint, @tangle())
  claim shows_hint(old self, hint, self) and @hint_stage is :counted

  if @hint_stage is :unasked { @help.hint_count += 1 }
  if hint is :take_step(step) { @selected = step.move.line }
  @notice = :hint(hint)
  @hint_stage = :counted
}

// Shows which line the hint would move, and no more of it.
pub fn Game.show_tip(edit self, hint: Hint) {
  proved require fits(hint, @tangle())
  claim shows_tip(old self, hint, self)

  match hint {
    :take_step(step) => {
      @selected = step.move.line
      @notice = :tip(:try_line(step.move.line))
    }
    :undo => @notice = :tip(:undo)
  }

  @help.has_had_tip = true
  @pass_up_hint()
}

// After this, asking for the hint only shows it again.
pub fn Game.pass_up_hint(edit self) {
  claim @hint_stage is not :offered and self == Game { ..old self, hint_stage: @hint_stage }
  claim (@hint_stage is :unasked) == (old @hint_stage is :unasked)

  if @hint_stage is :offered { @hint_stage = :counted }
}

pub fn Game.note_watching(edit self) {
  claim self == Game { ..old self, help: Help { ..old @help, has_watched: true } }

  @help.has_watched = true
}

spec fn fits(hint: Hint, tangle: Grid) -> Bool {
  if hint is :take_step(step) { moves.is_allowed(tangle, step.move) } else { true }
}

// Whether `next` is the game after the player has asked for a hint, and that's the one that there
// is.
pub spec fn follows_hint(before: Game, hint: Hint, next: Game) -> Bool {
  if before.hint_stage is not :offered {
    return shows_hint(before, hint, next) and next.hint_stage is :offered
  }

  match hint {
    :take_step(step) => next.trail.moves == before.trail.moves + [step.move]
      and next.notice is none
      and next.hint_stage is :unasked
      and next.trail.start() == before.trail.start()
      and next.help == before.help
    :undo => follows_undo(before, next)
  }
}

// Showing a hint leaves the grid and the moves alone, and counts it once until the grid changes.
pub spec fn shows_hint(before: Game, hint: Hint, next: Game) -> Bool {
  cost = if before.hint_stage is :unasked { 1 } else { 0 }
  next.trail == before.trail
    and next.notice == :hint(hint)
    and next.selected == (if hint is :take_step(step) { step.move.line } else { before.selected })
    and next.help == Help { ..before.help, hint_count: before.help.hint_count + cost }
}

// A tip leaves the grid, the moves and the count of hints alone. The next hint costs what it would
// have, and is only shown.
pub spec fn shows_tip(before: Game, hint: Hint, next: Game) -> Bool {
  says_where = match hint {
    :take_step(step) =>
      next.notice == :tip(:try_line(step.move.line)) and next.selected == step.move.line
    :undo => next.notice == :tip(:undo) and next.selected == before.selected
  }

  says_where
    and next.trail == before.trail
    and next.help == Help { ..before.help, has_had_tip: true }
    and next.hint_stage == (if before.hint_stage is :unasked { :unasked } else { :counted })
}

// Whether `next` is the game after the player has tried that action on the selected line. If it's
// allowed, just that move is made and recorded. If not, nothing changes but the notice.
pub spec fn follows_try(before: Game, action: Action, next: Game) -> Bool {
  move = Move { line: before.selected, action }
  match moves.refusal(before.tangle(), move) {
    some(reason) => next == Game { ..before, notice: :refused(reason) }
    none => next.trail.moves == before.trail.moves + [move]
      and next.trail.positions == before.trail.positions + [moves.after(before.tangle(), move)]
      and next.notice is none
      and next.hint_stage is :unasked
      and next.help == before.help
  }
}

// Whether `next` is the game with its last move taken back, if it had one.
pub spec fn follows_undo(before: Game, next: Game) -> Bool {
  last = before.trail.moves.last() else return next == Game { ..before, notice: :nothing_to_undo }
  next.trail.moves + [last] == before.trail.moves
    and next.trail.positions + [before.tangle()] == before.trail.positions
    and next.selected == last.line
    and next.notice is none
    and next.hint_stage is :unasked
    and next.help == before.help
}

// Undo takes the player back to just where they were: the grid, the selection and the moves before.
pub proof fn undo_reverses_a_move(before: Game, action: Action, played: Game, undone: Game) {
  require follows_try(before, action, played), played.notice is none, follows_undo(played, undone)
  claim undone == Game { ..before, notice: none, hint_stage: :unasked }
}
