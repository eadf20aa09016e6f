# Loosen the Skein

This is an untangling puzzle for the terminal. You swap neighboring strands and shrink kinks until a
snarl of yarn becomes plain, separate loops.

## A first game
Build the program, and start it on level 1, no. 24.

    stet build
    tmp/main --level 1 --puzzle 24

It draws the grid on the left, where the heavy line shows that row 1 is selected. Press ↓ to select
row 2, and `s` to push it down past row 3. That gives the grid on the right, which has a kink (◆).

        A     B     C     D     E            A     B     C     D     E
     1  ┍━━━━━━━━━━━┑     ·     ·         1  ╭───────────╮     ·     ·
        │           │                        │           │
        │           │                        │           │
     2  │     ╭─────│─────╮     ·         2  ╰───────────│───────────╮
        │     │     │     │                              │           │
        │     │     │     │                              │           │
     3  ╰─────│─────│─────│─────╮         3  ·     ┍━━━━━│━━━━━┑     │
              │     │     │     │                  │     │     │     │
              │     │     │     │                  │     │     │     │
     4  ·     │     ╰─────╯     │         4  ·     │     ╰─────◆     │
              │                 │                  │                 │
              │                 │                  │                 │
     5  ·     ╰─────────────────╯         5  ·     ╰─────────────────╯

Press Tab to select the kink, and Space to shrink it. Press Tab and Space twice more, and the yarn is
a plain square. The message begins:

    Loose at last, in 4 moves (par 4), with no help!

Press Enter to go on to level 2, or `q` to quit.

With no options, you get a random puzzle of level 1. There are eight levels, from one loop on a grid
of 5 to four loops on a grid of 16, and a level and a number always give the same puzzle. All of them
fit a UTF-8 terminal of 80 by 24. If yours is too small for the grid, play waits until you enlarge it
or choose a smaller level. Nothing is saved.

## How to play
Each row and each column holds one run of yarn between two corners, and the vertical run is on top at
a crossing. You've finished when every loop is a rectangle that lies wholly outside the others. There
are three moves.

- **Swap** a run with its neighbor. Their spans have to be separate, or one strictly inside the
  other. If they aren't, the ends that interfere are marked with a red X.
- **Roll** a run off the edge, and it comes around to the other side. That's always allowed.
- **Shrink** a kink, which is a corner between two runs of one step. The grid loses a row and a
  column.

A run of one step slides past any run whose ends aren't level with its own. So make one, slide it
until it forms a kink, and shrink that.

| Key | What it does |
|-|-|
| ↑ ↓, ← → | Select a row, or a column |
| `w` `s`, `a` `d`, or Shift and an arrow | Push it, which swaps it or rolls it |
| Tab, Space | Select the next kink, shrink the selected one |
| `u` or Backspace, `r` | Undo, start over |
| `t` | Get a tip, which names the line to try and costs no hint |
| `h` | Get a hint, which gives the next move. Press it again at once to make that move |
| `g` | Watch the hints' moves, from your grid, or from the deal once it's solved |
| `p`, Enter | Once it's solved, replay your moves, or go on to the next level |
| Space, ← →, Esc | In a replay, pause, step, or go back |
| `n`, `1` to `8` | Deal another puzzle, change level |
| `?` | Show the rules. ↑ and ↓ scroll them by a row, and Page Up and Page Down by a page |
| `q`, Ctrl-C | Quit |

If you have moves to lose on an unfinished puzzle, starting over, leaving it and `q` each ask first.
Ctrl-C doesn't.

The finish gives your moves, the par and any help that you've had. Par is the number of moves that
the hints take from the deal, which isn't always the least possible. Hints come from a search of
limited size, and if that finds no way on, the hint is to undo.

## What's proved
These are proved of the game's actions, such as a push, an undo or a tip, for every grid.
`stet prove --list-claims` prints the exact claims.

- **Moves.** Every row and column always has exactly two corners. Each move is allowed just when the
  rules above say, and does just what they say. No move cuts a loop or joins two, and one of the two
  runs in a swap can always be lifted clear of the other. A refused move leaves the grid and the
  moves alone, and a refused swap lists just the ends that interfere.
- **Puzzles.** Every puzzle starts unfinished and has a solution. It counts as finished exactly when
  its loops are plain and separate.
- **Your game.** Undo restores the grid, the selection and the moves from just before the last move.
  A replay steps through just the recorded moves, and no key in a replay or on the rules page changes
  your game. Nor does any key while the grid isn't drawn, unless it deals a puzzle or says yes to a
  question. The question is asked just when there are moves to lose, and only `y` goes ahead.
- **Kinks.** The search for a kink finds one whenever there is one. You're advised to make one only
  while some loop has more than four corners.
- **Hints.** A hinted move is allowed, and following such hints finishes the puzzle in just the moves
  promised. Those are the moves that watching the solution shows, and until you start over, a tip
  names the line that the hint on that grid moves. Par is never more than it would take to undo the
  snarl the way that it was made.
- **Help.** Showing a tip, a hint or the solution leaves your grid and your moves alone. Any help
  before the finish is remembered until you start over or leave the puzzle, and a hint is counted once
  until the grid changes.

Three rules hold because the program checks them each time. A way that the search finds really does
finish the puzzle. A new puzzle has the tangle of none of the last nine. Past level 1, just removing
runs of one step doesn't make a puzzle's loops plain.

## What's only tested
- No move knots, unknots or links loops. That's a known theorem about these moves, and the tests
  count the Fox colorings of random knots and links before and after each one.
- The search finds a way, and a deal finds a snarl that passes its checks. In one trial of 480,000
  grids, up to 300 random moves from a deal, the search never failed.
- Each key does its own action and nothing more, and the screen draws and says the right things. That
  includes the vertical run on top, whether the grid fits, and the help that the finish reports. The
  tests play every level beside a plain model of the program, and compare the two after each key.
- A puzzle starts with a crossing. Numbers 0 to 19 of the eight levels deal the grids that they always
  have, and their pars total 4,000 at most.
- A deal, a tip, a hint and `g` each take under a second on the last level. So does each of 30 deals
  in a row on the first, which has the most repeats to pass over.
- The options work, and the terminal is put back at the end.

Any index or sum that the compiler can't prove safe is checked as the program runs.

## The code
`stet prove` proves the claims, and `stet test --scripts` runs the tests. NOTES.md has the rules that
a change has to keep.

| In src/ | What it has |
|-|-|
| runs, grid, loops, moves | The rules |
| yarn_is_safe | Claims about the harm that a move must never do |
| trail, snarl | A record of moves, and the making of puzzles |
| solver, guide | The search for a way to finish, and the hints that are kept from it |
| game, replay, app | The state of play, with nothing about the screen |
| board, screen | The drawing of the yarn, and the layout around it |
| wording | All that the screen says |
| keys, view | The arrow and the letter for each direction, and what each key does on each page |
| main | The options and the terminal |
| samples, player (tests) | The grids and moves that tests share, and a player who types at the view |
| view_deals, view_finish, view_hints, view_replays, view_rules, view_sizes, view_tips (tests) | The view's tests, by subject |
| model, model_player, play (tests) | Plain models of the rules and the program, and games played beside them |
