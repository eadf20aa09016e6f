// Claims about the harm that a move must never do to the yarn. They don't use the rules' own words.
part of moves

// Yarn never passes through yarn. For two runs to change places, one is lifted over the other. Yarn
// that only crosses them lies on top and is lifted too, but a leg of the other run would be in the
// way. So one of the two must have no corner of the other anywhere along its length.
pub proof fn a_swap_lifts_one_run_clear(
  tangle: Grid,
  line: Line,
  direction: Direction,
  other: Line,
) {
  require other.at < tangle.size(), other.axis == line.axis
  require other.at == if direction is :back { line.at - 1 } else { line.at + 1 }
  require is_allowed(tangle, Move { line, action: :push(direction) })
  claim is_clear_of(tangle, line, other) or is_clear_of(tangle, other, line)
}

spec fn is_clear_of(tangle: Grid, lifted: Line, other: Line) -> Bool {
  lifted.at < tangle.size() and every across in tangle.run(lifted).low..=tangle.run(lifted).high {
    tangle.corner_on(other.axis, other.at, across) is none
  }
}

// No move cuts a loop or joins two. Tag some of the lines along the move's axis, and let each tag
// go with its line. The tagged runs make up whole loops afterward just when they did before.
pub proof fn moves_keep_loops_whole(tangle: Grid, move: Move, tags: [Bool], tags_after: [Bool]) {
  spec line = move.line

  require is_allowed(tangle, move)
  require tags.size == tangle.size(), tags_after.size == after(tangle, move).size()
  require every at, tag in tags_after { tag == tags[came_from(move, tangle.size(), at)] }

  // A run that's shrunk has no tag afterward, so it has to go by the next run along its yarn.
  require move.action is :push(_) or is_tagged_alike(tangle.legs(line).0, tags)

  claim tags_whole_loops(after(tangle, move), line.axis, tags_after)
    == tags_whole_loops(tangle, line.axis, tags)

  spec legs = runs_across(tangle, line.axis)
  spec legs_after = runs_across(after(tangle, move), line.axis)
  prove every at, run in legs_after {
    is_tagged_alike(run, tags_after) == is_tagged_alike(legs[leg_before(tangle, move, at)], tags)
  } by {
    legs_keep_their_ends(tangle, move, at)
  }

  if tags_whole_loops(after(tangle, move), line.axis, tags_after) {
    prove every at, run in legs { is_tagged_alike(run, tags) } by {
      if move.action is :shrink and at > tangle.run(line).low {
        prove is_tagged_alike(legs_after[at - 1], tags_after)
      }
    }
  }
}

// Each run across the move's axis joins the lines that it did before. The exception is the one that
// a shrink makes of two, which reaches on to the far end of the first.
proof fn legs_keep_their_ends(tangle: Grid, move: Move, at: Size) {
  spec line = move.line

  require is_allowed(tangle, move), at < after(tangle, move).size()

  spec run = runs_across(after(tangle, move), line.axis)[at]
  spec was = runs_across(tangle, line.axis)[leg_before(tangle, move, at)]
  spec ends = (came_from(move, tangle.size(), run.low), came_from(move, tangle.size(), run.high))
  spec old_ends = if move.action is :shrink and at == tangle.run(line).low {
    (tangle.legs(line).0.other_end(line.at), was.other_end(line.at))
  } else {
    (was.low, was.high)
  }

  spec is_same_pair = ends == old_ends or ends == (old_ends.1, old_ends.0)
  claim is_same_pair

  match move.action {
    :shrink => prove is_same_pair by { cases line.axis }
    :push(direction) => if is_roll(line, direction, tangle.size()) {
      prove is_same_pair by { cases line.axis }
    } else {
      prove is_same_pair by { cases line.axis }
    }
  }
}

spec fn leg_before(tangle: Grid, move: Move, at: Int) -> Int {
  if move.action is :shrink and move.line.at < tangle.size() and at >= tangle.run(move.line).low {
    at + 1
  } else {
    at
  }
}

// Where the line that's at `at` after the move was before it.
spec fn came_from(move: Move, size: Int, at: Int) -> Int {
  from = move.line.at
  match move.action {
    :shrink => if at < from { at } else { at + 1 }
    :push(:back) if from == 0 => if at == size - 1 { 0 } else { at + 1 }
    :push(:forward) if from == size - 1 => if at == 0 { from } else { at - 1 }
    :push(direction) => {
      to = if direction is :back { from - 1 } else { from + 1 }
      if at == from { to } else if at == to { from } else { at }
    }
  }
}

// Whether no yarn leads from a tagged line of that axis to one that isn't tagged.
spec fn tags_whole_loops(tangle: Grid, axis: Axis, tags: [Bool]) -> Bool {
  every run in runs_across(tangle, axis) { is_tagged_alike(run, tags) }
}

spec fn runs_across(tangle: Grid, axis: Axis) -> [Run] {
  if axis is :row { tangle.columns } else { tangle.rows }
}

spec fn is_tagged_alike(run: Run, tags: [Bool]) -> Bool {
  run.high < tags.size and tags[run.low] == tags[run.high]
}
