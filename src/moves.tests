import ./model
import ./samples {
  SmallSize, cells_of, column, from_picture, linked_rings, picture, push, row, shrink, trefoil,
}

fn cell(row: Size, column: Size) -> Cell { Cell { row, column } }

test "runs that overlap are refused, with the end of each that's inside the other" {
  tangle = from_picture(linked_rings)
  expect refusal(tangle, push(row(0), :forward)) == :snagged(:overlap, [cell(0, 2), cell(1, 1)])
  expect refusal(tangle, push(column(3), :back)) == :snagged(:overlap, [cell(1, 3), cell(2, 2)])
}

test "runs with level ends are refused, with those ends" {
  tangle = from_picture("aa. a.a .aa")
  expect refusal(tangle, push(row(0), :forward)) == :snagged(:level_ends, [cell(0, 0), cell(1, 0)])
}

test "a push off the edge is a roll, whatever the run at the other edge is like" {
  expect picture(after(from_picture(linked_rings), push(row(0), :back))) == ".b.b a.a. .b.b a.a."
}

test "a shrink is refused unless the run is part of a kink" {
  tangle = from_picture("aa... ...bb ...bb .aa.. a.a..")
  expect refusal(tangle, shrink(row(0))) == :long_legs
  expect refusal(tangle, shrink(row(1))) == :plain_loop
  expect refusal(tangle, shrink(row(4))) == :long_run
  expect refusal(tangle, shrink(row(3))) is none
}

fn every_move(size: Size) -> List<Move> {
  var all = List<Move>()
  for axis in Axis.all {
    for at in 0..size {
      line = Line { axis, at }
      all.extend([push(line, :back), push(line, :forward), shrink(line)])
    }
  }

  all
}

test "every move agrees with the plain model" (size: SmallSize, seed: u32) {
  tangle = samples.shuffled(size, seed)
  for move in every_move(size) {
    match model.after(cells_of(tangle), move) {
      some(cells) =>
        expect refusal(tangle, move) is none and after(tangle, move) == samples.from_cells(cells)
      none => expect refusal(tangle, move) is not none
    }
  }
}

// Counts the ways to color the yarn with the numbers below a prime, so that the two sides of each
// underpass add up to twice the run on top (Fox colorings). Moving yarn about never changes that,
// and passing yarn through yarn usually does. There are `prime` to the power of the result.
fn coloring_freedom(tangle: Grid, prime: Int) -> Int {
  // A column is never under anything, so it has one color. Each row gives an equation in those.
  var equations = List<List<Int>>()
  for row, run in tangle.rows {
    var terms = List.filled(tangle.size(), 0)
    terms[run.low] = 1
    for column in run.low + 1..run.high {
      if tangle.columns[column].low < row < tangle.columns[column].high {
        terms = terms.map(term => -term)
        terms[column] += 2
      }
    }

    terms[run.high] -= 1
    equations.push(terms.map(term => term.floor_mod(prime)))
  }

  var freedom = 0
  for unknown in 0..tangle.size() {
    if equations.find_where(terms => terms[unknown] != 0) is some(found) {
      pivot = equations.remove(found)
      equations = equations.map(terms => List.filled_by(terms.size, at => {
        (terms[at] * pivot[unknown] - pivot[at] * terms[unknown]).floor_mod(prime)
      }))
    } else {
      freedom += 1
    }
  }

  freedom
}

// Modulo 2, the freedom is the number of loops.
fn fingerprint(tangle: Grid) -> List<Int> {
  [2, 3, 5, 7].map(prime => coloring_freedom(tangle, prime))
}

test "colorings tell knots and links from plain loops" {
  expect fingerprint(from_picture("aa aa")) == [1, 1, 1, 1]
  expect fingerprint(from_picture(trefoil)) == [1, 2, 1, 1]
  expect fingerprint(from_picture(".bb. a..a .bb. a..a")) == [2, 2, 2, 2]
  expect fingerprint(from_picture(linked_rings)) == [2, 1, 1, 1]
}

test "no move knots, unknots, links, cuts or joins loops" (size: SmallSize, seed: u32) {
  tangle = samples.shuffled(size, seed)
  before = fingerprint(tangle)
  for move in every_move(size) {
    if refusal(tangle, move) is none { expect fingerprint(after(tangle, move)) == before }
  }
}
