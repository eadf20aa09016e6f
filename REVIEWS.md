# Reviews

## 2027-01-07, at 50ad68e
One small bug, in a message. No wrong move, lost work, panic or slow key was found.

### Bug: once every loop is plain, Tab tells the player to make a kink, which can't be done
- **Input:** `tmp/main --level 5 --puzzle 5`. Press `h` 28 times, and then Tab. The sidebar says
  "Grid 6 → 6" and "Crossings 0". All three loops are rectangles, and one is inside another.
- **Right answer:** that no kinks are left, and that what remains is to move the loops apart, or at
  least nothing to the contrary. Pushes keep a rectangle a rectangle, and by NOTES.md a closed square
  has no kink, so no push can make one. Here the puzzle is one move from its finish.
- **What it did:** "There are no kinks yet. Push lines until two short runs meet at a corner." Two
  short runs already meet at C1. The player is sent after something impossible, just when they may
  be wondering why the puzzle isn't finished.
- It's a usual stage of a game. The hints pass through a grid of plain loops that aren't yet separate
  in 14, 13 and 16 of numbers 0 to 19, on levels 3, 5 and 8.

### Known gaps, for the owner to decide
- **After starting over, a hint can move another line than the tip named** (the second question in
  NOTES.md). The ticket's second "must hold" makes no such exception. On level 8, no. 0, press `w`,
  `t`, `s`, `t`: "Tip: try row 1." Then press `r`, `y`, `w`, ↓, `s`, `h`: the grid is the same, and
  the hint is "swap column N with column O". On grids two to four moves from the deal, along the hints
  that follow one stray push, this happened on 3% to 7% at each of levels 2 to 8, and never on level 1.
- **A grid that doesn't fit can still be changed, unseen.** On level 8 in 60 by 16, "This puzzle
  needs a larger terminal" takes the grid's place, and `w` makes a move and counts it. Undo mends it.
- **Ctrl-C drops a game in progress without asking,** and nothing is saved.

### What was tried
- The built program on a terminal, beside a separate model of the pushes and the finish that read
  each grid off the screen. There were 40 games, over all levels, in three sizes of terminal, of
  random pushes, undos and tips. Each was then finished by tips and hints, and replayed. The grids,
  refusals, crossings, counts and tips all agreed.
- Keys, pastes and focus events between two `h`s; `t` in a replay and in a question; `q` twice; help
  after a finish and an undo; and `n` after the highest number.
- 3,000 deals at each level. All start with a crossing, and the slowest took 75 ms.
- A hunt for grids that defeat the hints: 160 climbs of 400 steps, on levels 5 to 8. A way was always
  found, in 56 moves and 37 ms at most, so "undo" was never seen as a hint or a tip.
- 10,000 moves in one game, after which a key takes about 4 ms and the program has 31 MB.
- Resizing from 1 by 1 to 500 by 200 on each page, bad options, no terminal, Ctrl-C, Ctrl-Z, SIGTERM,
  SIGHUP and a closed terminal.
