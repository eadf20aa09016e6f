// The ways to finish that have been found so far, which the hints come from.
//
// A new search from each grid could change its mind, and lead the player in circles. So each grid
// keeps the first step that it was given, and a new route is only followed until it meets an old
// one.
import ./grid { Grid }
import ./loops
import ./moves { Move }
import ./snarl { Puzzle }
import ./solver
import ./trail { Trail }

// The move to make next. `to_go` includes it.
pub data Step { move: Move, to_go: Size }

pub type Hint = take_step(Step) | undo

pub type Guide { steps: Map<Grid, Step> }
  claim every tangle, step in @steps { is_one_closer(@steps, tangle, step) }

// Whether the step is allowed, and leads to a grid that has just one move fewer to go.
spec fn is_one_closer(steps: Map<Grid, Step>, tangle: Grid, step: Step) -> Bool {
  not loops.is_untangled(tangle)
    and moves.is_allowed(tangle, step.move)
    and count_in(steps, moves.after(tangle, step.move)) is some(left)
    and step.to_go == left + 1
}

fn count_in(steps: Map<Grid, Step>, tangle: Grid) -> Size? {
  if loops.is_untangled(tangle) { 0 } else { steps.get(tangle)?.to_go }
}

// Knows the way from the deal: the search's, unless undoing the snarl is shorter.
pub fn Guide.new(puzzle: Puzzle) -> Guide {
  claim result.moves_to_go(puzzle.tangle()) is some(count) and count <= puzzle.solution.moves.size

  var guide = Guide { steps: Map() }
  if solver.solve(puzzle.tangle()) is some(route)
      and route.moves.size < puzzle.solution.moves.size {
    guide.learn(route)
  } else {
    guide.learn(puzzle.solution)
  }

  guide
}

// Returns none if no way is known.
pub fn Guide.moves_to_go(self, tangle: Grid) -> Size? { count_in(@steps, tangle) }

// Returns none if no way is known, or the grid is finished.
pub fn Guide.step_from(self, tangle: Grid) -> Step? { copy @steps.get(tangle) }

pub fn Guide.hint(self, tangle: Grid) -> Hint {
  proved require not loops.is_untangled(tangle)
  claim match result {
    :take_step(step) => @step_from(tangle) == step and moves.is_allowed(tangle, step.move)
    :undo => @moves_to_go(tangle) is none
  }

  if @step_from(tangle) is some(step) { :take_step(step) } else { :undo }
}

// Looks for a way from that grid, unless one is known.
pub fn Guide.explore(edit self, tangle: Grid) {
  claim extends(old self, self)
  claim @moves_to_go(tangle) is not none or solver.solve(tangle) is none

  if @moves_to_go(tangle) is none and solver.solve(tangle) is some(route) { @learn(route) }
}

// Whether every grid that had a step still has the same one.
pub spec fn extends(before: Guide, next: Guide) -> Bool {
  every tangle: Grid {
    if before.step_from(tangle) is some(step) { next.step_from(tangle) == step }
  }
}

// Works back from the finish, so that each new step leads to a grid that has its count.
fn Guide.learn(edit self, route: Trail) {
  proved require loops.is_untangled(route.end())
  claim extends(old self, self) and @moves_to_go(route.start()) is not none
  claim if (old self).steps.is_empty() {
    @moves_to_go(route.start()) is some(count) and count <= route.moves.size
  }

  var to_go: Size = 0
  for at in reverse 0..route.moves.size {
    invariant extends(old self, self) and @moves_to_go(route.positions[at]) == to_go
    invariant if (old self).steps.is_empty() {
      to_go <= route.moves.size - at
        and every _, step in @steps { step.to_go <= route.moves.size - at }
    }

    if @moves_to_go(route.positions[at]) is some(known) {
      to_go = known
    } else {
      to_go += 1
      @steps[route.positions[at]] = Step { move: route.moves[at], to_go }
    }
  }
}

// The moves that its steps give from that grid, or none if no way is known.
pub fn Guide.route_from(self, start: Grid) -> Trail? {
  claim terminates
  claim never panics
  claim (result is none) == (@moves_to_go(start) is none)
  claim if result is some(route) { @is_route(start, route) }

  if @moves_to_go(start) is none { return none }
  var route = Trail.new(start)
  while @step_from(route.end()) is some(step) {
    invariant @leads_along(start, route)
    decreases @moves_to_go(route.end()) else 0

    route.play(step.move) catch _ { panic("a step isn't allowed") }
  }

  route
}

// Whether the trail takes the steps from `start`, and finishes in just the moves that each
// promises.
pub spec fn Guide.is_route(self, start: Grid, route: Trail) -> Bool {
  route.start() == start
    and loops.is_untangled(route.end())
    and @moves_to_go(start) == route.moves.size
    and every at, move in route.moves {
      @step_from(route.positions[at]) is some(step)
        and step.move == move
        and step.to_go == route.moves.size - at
    }
}

// The same, for a trail that may have further to go.
spec fn Guide.leads_along(self, start: Grid, route: Trail) -> Bool {
  route.start() == start
    and @moves_to_go(route.end()) is some(left)
    and @moves_to_go(start) is some(total)
    and total == route.moves.size + left
    and every at, move in route.moves {
      @step_from(route.positions[at]) is some(step)
        and step.move == move
        and step.to_go == total - at
    }
}
