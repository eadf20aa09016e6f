# Reviews

## 2027-01-07, second review, at 09fb5dd
No new bug was found. The code hasn't changed since the review below, and its bug is still there.

### More gaps, for the owner to decide
NOTES.md allows each of these.
- **Level 1 soon repeats itself.** Numbers 0 to 99,999 deal only 66 different grids, all of par 4.
  `n` avoids just the puzzle that it replaces, so on level 1, no. 4, pressing `n` twice deals the
  same grid again as no. 6. That happens 6% of the time, and 93% of runs of ten puzzles have a
  repeat. On level 2 it's 0.4% and 12%.
- **In a narrow terminal, the keys are hard to find.** At 60 by 24 there's no sidebar, and the rules
  page stops after the first line of KEYS. ↓ doesn't scroll it. Page Down does, but neither the
  screen nor README.md says so.
- **A player can copy the solution and be told "with no help".** On level 1, no. 24, press `g`, Esc
  and `r`, which doesn't ask, since no move was made. Then ↓, `s`, and Tab and Space three times give
  "Loose at last, in 4 moves (par 4), with no help!"

### What was tried
- Every puzzle that the program can start with at random: numbers 0 to 99,999 of all eight levels.
  Each has three crossings or more, the pars run from 4 to 51, and the slowest deal took 86 ms.
- The search behind the hints, on grids taken in order and not at random: all 1,279 that can be
  reached from numbers 0 to 2,999 of level 1, the 200,000 nearest to those numbers on each of levels
  2 and 3, and a million arrangements of two to four plain loops. It always found a way.
- 2,000 tips in one game of level 8, with stray pushes between them. A tip then takes about 35 ms,
  and the program has 111 MB.
- The replay's timing, after a pause, a second `g`, other keys, a resize, and stopping the process
  for five seconds. It keeps its beat and skips no move. Also stepping past its end, and playing it
  again.
- 1,242 pairs of a level and a terminal size, on both sides of each point where the spacing or the
  sidebar changes. The grid has all its corners, or else the message asks for a larger terminal.
- 33 keys and replies as other terminals send them (rxvt, kitty, the Linux console, the keypad,
  function keys). None made a stray move or changed the level. Twelve other keys in a question left
  it open and the game alone. A refusal's ends still show with NO_COLOR, and as vt100 or dumb.

## 2027-01-07, at 50ad68e
One small bug, in a message. No wrong move, lost work, panic or slow key was found.

### Bug: once every loop is plain, Tab tells the player to make a kink, which can't be done
- **Input:** `tmp/main --level 5 --puzzle 5`. Press `h` 28 times, and then Tab. The sidebar says
  "Grid 6 → 6" and "Crossings 0". All three loops are rectangles, and one is inside another.
- **Right answer:** that no kinks are left, and that what remains is to move the loops apart, or at
  least nothing to the contrary. Pushes keep a rectangle a rectangle, and by NOTES.md a closed square
  has no kink, so no push can make one. Here the puzzle is one move from its finish.
- **What it did:** "There are no kinks yet. Push lines until two short runs meet at a corner." Two
  short runs already meet at C1. The player is sent after something impossible, just when they may
  be wondering why the puzzle isn't finished.
- It's a usual stage of a game. The hints pass through a grid of plain loops that aren't yet separate
  in 14, 13 and 16 of numbers 0 to 19, on levels 3, 5 and 8.

### Known gaps, for the owner to decide
- **After starting over, a hint can move another line than the tip named** (the second question in
  NOTES.md). The ticket's second "must hold" makes no such exception. On level 8, no. 0, press `w`,
  `t`, `s`, `t`: "Tip: try row 1." Then press `r`, `y`, `w`, ↓, `s`, `h`: the grid is the same, and
  the hint is "swap column N with column O". On grids two to four moves from the deal, along the hints
  that follow one stray push, this happened on 3% to 7% at each of levels 2 to 8, and never on level 1.
- **A grid that doesn't fit can still be changed, unseen.** On level 8 in 60 by 16, "This puzzle
  needs a larger terminal" takes the grid's place, and `w` makes a move and counts it. Undo mends it.
- **Ctrl-C drops a game in progress without asking,** and nothing is saved.

### What was tried
- The built program on a terminal, beside a separate model of the pushes and the finish that read
  each grid off the screen. There were 40 games, over all levels, in three sizes of terminal, of
  random pushes, undos and tips. Each was then finished by tips and hints, and replayed. The grids,
  refusals, crossings, counts and tips all agreed.
- Keys, pastes and focus events between two `h`s; `t` in a replay and in a question; `q` twice; help
  after a finish and an undo; and `n` after the highest number.
- 3,000 deals at each level. All start with a crossing, and the slowest took 75 ms.
- A hunt for grids that defeat the hints: 160 climbs of 400 steps, on levels 5 to 8. A way was always
  found, in 56 moves and 37 ms at most, so "undo" was never seen as a hint or a tip.
- 10,000 moves in one game, after which a key takes about 4 ms and the program has 31 MB.
- Resizing from 1 by 1 to 500 by 200 on each page, bad options, no terminal, Ctrl-C, Ctrl-Z, SIGTERM,
  SIGHUP and a closed terminal.
