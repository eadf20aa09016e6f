import ./samples

test "a puzzle starts tangled, and its solution leads to its plain loops" (
  level: Level,
  number: u32,
) {
  set_time_limit(120s)
  puzzle = deal(level, number)
  expect puzzle.tangle().size() == level.size and loops.crossing_count(puzzle.tangle()) > 0

  var played = Trail.new(puzzle.tangle())
  for move in puzzle.solution.moves {
    expect not loops.is_untangled(played.end())
    played.play(move)
  }

  expect played.end() == loops.plain(level.loops)
}

test "a number stands for one puzzle" {
  expect deal(:two_ply, 7) == deal(:two_ply, 7)
  expect deal(:two_ply, 7).tangle() != deal(:two_ply, 8).tangle()
}

test "past the first level, a puzzle doesn't fall apart when its slack is pulled out" {
  set_time_limit(120s)
  level = each(Level.all[1..])
  tangle = deal(level, u32(each(0..4))).tangle()
  expect without_slack(tangle).size() > 2 * level.loops
}

test "nor does one of level 2 whose first snarl came out loose" {
  expect without_slack(deal(:dropped_stitch, each(6297, 9340, 14776)).tangle()).size() > 2
}

// Players pass these numbers on, so a change to the code that the deal shares mustn't move them.
test "numbers 0 to 19 of each level deal the grids that they always have" {
  set_time_limit(120s)
  var digest: u32 = 0
  for level in Level.all {
    for number in 0..20 {
      for mark in samples.picture(deal(level, u32(number)).tangle()).bytes {
        digest = digest *% 31 +% u32(mark)
      }
    }
  }

  expect digest == 3327883804
}
