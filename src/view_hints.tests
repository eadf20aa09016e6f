// Hints: showing, following and counting them.
import random
import ./model
import ./moves { Action, Move }
import ./player { Player, escape, has_score, message, right }
import ./samples { cells_of, linked_rings, row }

test "a hint clears a refusal, and asking again after the rules is free and makes no move" {
  var player = Player(:stray_twist, 24)
  expect player.press("s").contains("Snagged at C1 and B2")
  shown = player.press("h")
  expect shown.count("X") == 0 and has_score(shown, 0, 1)
  expect message(shown).ends_with(". {player.state.par} moves to go.")
  expect player.state.game.tangle() == player.state.puzzle.tangle()
  _ = player.press("?" + escape)
  expect player.press("h") == shown
}

test "a second h makes the move, undo brings its hint back, and starting over clears the count" {
  var player = Player(:stray_twist, 24)
  first = message(player.press("h"))
  expect has_score(player.press("h"), 1, 1)
  second = player.press("h")
  expect second.contains(" {player.state.par - 1} moves to go.") and has_score(second, 1, 2)
  expect has_score(player.press("u"), 0, 2)
  expect player.state.game.tangle() == player.state.puzzle.tangle()
  again = player.press("h")
  expect message(again) == first and has_score(again, 0, 3)
  expect has_score(player.press("r"), 0, 0)
}

test "any key between two h's stops the move, but a wait or a resize doesn't" {
  var player = Player(:stray_twist, 24)
  shown = player.press("h")
  expect player.press(each("x", "\x1b[15~", "\x1b[200~h\x1b[201~")) == shown
  expect player.press("h") == shown
  _ = player.resize(100, 30)
  _ = player.wait(1m)
  expect has_score(player.press("h"), 1, 1)
}

test "Ctrl-H after a hint undoes" {
  var player = Player(:stray_twist, 24)
  expect has_score(player.press("wh\x08"), 0, 1)
}

test "the hinted move counts down when it's made from the other line of its swap or kink" {
  var player = Player(:pocket_tangle, 1)
  for to_go in reverse 1..=player.state.par {
    expect player.press("h").contains(" {to_go.with_noun("move", "moves")} to go.")
    before = copy player.state.game.tangle()
    _ = player.press("h")
    hinted = player.state.game.trail.moves.last() else panic("h made no move")
    next = cells_of(player.state.game.tangle())
    twins = before.lines()
      .flat_map(line => [Action.shrink, :push(:back)].map(action => Move { line, action }))
      .filter(move => move != hinted and model.after(cells_of(before), move) == next)
    _ = player.press("u")
    player.make(twins.last() else hinted)
  }

  expect player.state.game.is_solved()
}

test "the same keys give the same hints after starting over" {
  var player = Player(:kittens_work, 1)
  before = copy player.state
  _ = player.press("whwh{right}dhhry")
  expect player.state == before
}

// No puzzle is known that leads to such a grid, so this one has linked rings.
test "where no way is found, the hint is to undo, and a second h does" {
  var player = Player.with_grid(linked_rings)
  shown = player.press("wh")
  expect message(shown) == "Hint: undo (u)." and has_score(shown, 1, 1)
  expect player.state.game.selected == row(3)
  expect has_score(player.press("h"), 0, 1)
}

test "hints take par, whether h makes their moves or the keys that they name do" {
  var by_h = Player(:stray_twist, 24), by_hand = Player(:stray_twist, 24)
  par = by_h.state.par
  for _ in 0..par {
    key = message(by_hand.press("h")).cut('(').1?.cut(')').0 else panic("it names no key")
    expect by_hand.press(if key == "Space" { " " } else { key }) == by_h.press("hh")
  }

  expect message(by_h.press(""))
    .starts_with("Loose at last, in {par} moves (par {par}), with {par} hints!")
  expect by_h.press("p").contains("Move 1 of {par}:")
  expect by_h.state.mode is :replaying(watched) and watched.trail == by_hand.state.game.trail
}

test "after 200 random pushes on the last level, the hints count down to four separate loops" (
  seed: u32,
) {
  set_time_limit(120s)
  var player = Player(:gordian_skein, 14), rng = random.new(seed)
  for _ in 0..200 {
    edit game = player.state.game
    move = samples.random_move(game.tangle(), edit rng, may_shrink: false)
    while game.selected != move.line { game.select(move.line.axis, :forward) }
    if move.action is :push(direction) { game.push(move.line.axis, direction) }
  }

  count =
    message(player.press("h")).cut_text("). ").1?.cut(' ').0.to_int() else panic("it has no count")
  for to_go in reverse 1..=count {
    expect message(player.press("")).ends_with(" {to_go.with_noun("move", "moves")} to go.")
    _ = player.press("hh")
  }

  expect player.state.game.trail.moves.size == 200 + count
  expect model.is_untangled(player.state.game.tangle(), 4)
}
