import random
import ./samples { column, from_picture, linked_rings, nested, push, row }
import ./snarl { Level }

test "the pars of numbers 0 to 19 total 4,000 at most, and none is longer than its snarl" {
  set_time_limit(120s)
  var total = 0
  for level in Level.all {
    for number in 0..20 {
      puzzle = snarl.deal(level, u32(number))
      route = Guide.new(puzzle).route_from(puzzle.tangle()) else panic("it has no route")
      expect route.moves.size <= puzzle.solution.moves.size and loops.is_untangled(route.end())
      total += route.moves.size
    }
  }

  expect total <= 4000
}

test "as a player strays, each grid keeps its step, and the steps count down to the finish" (
  level: Level,
  number: u32,
  seed: u32,
) {
  set_time_limit(120s)
  puzzle = snarl.deal(level, number)
  var guide = Guide.new(puzzle), tangle = copy puzzle.tangle(), rng = random.new(seed)
  var given = List<(Grid, Step?)>()
  for _ in 0..6 {
    guide.explore(tangle)
    route = guide.route_from(tangle) else panic("no way was found")
    expect loops.is_untangled(route.end())
    for at, move in route.moves {
      expect guide.step_from(route.positions[at]) == Step { move, to_go: route.moves.size - at }
    }

    given.extend(route.positions.map(each => (copy each, guide.step_from(each))))
    tangle = moves.after(tangle, samples.random_move(tangle, edit rng, may_shrink: true))
  }

  for (earlier, step) in given { expect guide.step_from(earlier) == step }
}

fn trail_of(drawn: Str, made: [Move]) -> Trail {
  var played = Trail.new(from_picture(drawn))
  for move in made {
    played.play(move) catch _ { panic("it's refused") }
  }

  played
}

test "a route's detour is left out, and a later route gives way to an earlier one" {
  (down, up, finish) = (push(row(0), :forward), push(row(1), :back), push(row(0), :back))
  var guide = Guide { steps: Map() }
  guide.learn(trail_of(nested, [down, up, finish]))
  expect guide.route_from(from_picture(nested))?.moves == [finish]

  guide.learn(trail_of(nested, [push(column(0), :back)]))
  expect guide.route_from(from_picture(nested))?.moves == [finish]
  expect guide.route_from(from_picture(".bb. a..a .bb. a..a"))?.moves == [up, finish]
}

test "nothing is learned where there's no way" {
  rings = from_picture(linked_rings)
  var guide = Guide { steps: Map() }
  guide.explore(rings)
  expect guide.step_from(rings) is none and guide.route_from(rings) is none
}
