fn span(low: Size, high: Size) -> Run { Run { low, high } }

fn blamed_ends(run: Run, other: Run) -> List<Size> {
  [run.low, run.high].filter(end => interferes(run, end, other))
}

test snag {
  span(0, 1), span(2, 3) => none
  span(0, 3), span(1, 2) => none
  span(1, 2), span(0, 3) => none
  span(0, 2), span(1, 3) => :overlap
  span(1, 3), span(0, 2) => :overlap
  span(0, 1), span(1, 2) => :level_ends
  span(0, 3), span(0, 2) => :level_ends
  span(0, 3), span(0, 3) => :level_ends
}

test blamed_ends {
  span(1, 2), span(0, 3) => []
  span(0, 2), span(1, 3) => [2]
  span(1, 3), span(0, 2) => [1]
  span(0, 2), span(0, 3) => [0]
  span(0, 3), span(0, 3) => [0, 3]
}
