# Loosen the Skein

An untangling puzzle for the terminal. Swap neighboring strands and shrink kinks until a snarl of
yarn becomes plain, separate loops.

       A   B   C   D   E
    1  ·   ╭───────────╮
           │           │
    2  ·   │   ╭───╮   │                 A   B
           │   │   │   │              1  ╭───╮
    3  ╭───│───│───│───╯      →          │   │
       │   │   │   │                  2  ╰───╯
    4  │   ╰───│───╯   ·
       │       │
    5  ╰───────╯   ·   ·

## Running it
    stet build
    tmp/main                          # a random puzzle of level 1
    tmp/main --level 5 --puzzle 42    # the same puzzle every time

There are eight levels, from one loop on a grid of 5 to four loops on a grid of 16. All of them fit
a UTF-8 terminal of 80 by 24, and a larger one spreads them out. If a terminal is too small for the
grid, play waits until you enlarge it or choose a smaller level. Nothing is saved.

## Playing
Each row and each column holds one run of yarn, and the vertical run is on top at a crossing.

| Key | What it does |
|-|-|
| ↑ ↓, ← → | Select a row, or a column |
| `w` `s`, `a` `d`, or Shift and an arrow | Push it past its neighbor. Pushed off the edge, it rolls around to the other side |
| Space | Shrink the selected kink (◆), a corner between two runs of one step. The grid loses a row and a column |
| Tab | Select the next kink |
| `u` or Backspace, `r` | Undo, start over |
| `p`, Enter | Once it's solved: replay your moves, go on to the next level |
| `t` | Get a tip: which line to try, and no more. It costs no hint |
| `h` | Get a hint: the next move, and how many are left. Press it again at once to make that move |
| `g` | Watch the moves that the hints would give, from your grid, or from the deal once it's solved |
| `n`, `1` to `8` | Deal another puzzle, change level |
| `?`, `q` | Show the rules, quit |

Two neighbors swap only if their spans are separate or one lies strictly inside the other. If they
can't, the ends that interfere are marked with a red X. In a replay, Space pauses, ← and → step, and
Esc goes back.

If the rules don't fit on the screen, ↑ and ↓ scroll them by a row, and Page Up and Page Down by a
page. Esc closes them.

A run of one step slides past any run whose ends aren't level with its own. So make one, slide it
until it forms a kink, and shrink that.

**Par** is the number of moves that the hints take from the deal. It isn't always the least
possible. The finish gives your moves, the par and the help that you've had since the deal or since
starting over. Tips add nothing to the hints, but they're help: if they were all that you had, it
says "with tips but no hints".

Hints come from a search of limited size. If it finds no way on, the hint is to undo. That didn't
happen once in 480,000 grids, spread evenly over the levels: 96,000 deals, and four grids from each
that were up to 300 random moves on. The slowest of those searches took 23 ms.

## What's proved
The proofs are about the game's actions, such as a push, an undo or a tip. Unless a rule below says
otherwise, two things are only tested: that each key does its own action and nothing more, and what
the screen then draws and says. That includes the words of a hint or a tip, and the moves, par and
help that the finish reports.

**The grid and the moves**
- Every row and column of every grid holds exactly two corners, and the two runs at a corner have
  one color.
- A swap is allowed exactly when the spans are separate or one is strictly inside the other. A roll
  is always allowed, and a shrink exactly when the line is part of a kink.
- A swap exchanges the corners of two lines, a roll takes the edge line to the far side, and a
  shrink removes a line and merges the two that it joined. Every other corner keeps its color and
  its place in the order. Any push can be pushed back.
- No move cuts a loop or joins two. In a swap, one run has no corner of the other along its length,
  so it can be lifted over it. That knots and links are kept is only tested.
- A refused swap lists each end that interferes, once, and no other cell, and says whether they're
  level. A refused shrink gives a true reason.

**Puzzles and the finish**
- A puzzle counts as finished exactly when every loop is a rectangle and no cell is on or inside two
  of them. Then nothing crosses.
- Every puzzle that's dealt has its level's size and starts unfinished. It has a solution, made of
  allowed moves, that finishes it at the last move and no sooner, with its level's number of loops.
- Past level 1, removing runs of one step until none is left doesn't make the loops plain. A new
  puzzle never has the shape of any of the last nine that were dealt. Both are checked on every deal,
  which tries another snarl until they hold. That it always finds one is only tested.
- A new puzzle skips a number only if that gives one of those nine. Each deal is remembered until nine
  more have come, and starting over isn't one.
- A new game is the puzzle that its level and number stand for.

**Playing**
- A push or a shrink makes and records just that move on the selected line. If it's refused, only
  the message changes. A finished puzzle takes neither.
- Selecting a line changes neither the grid nor the moves. It goes to the next line, or around a
  corner of the selected run. The search for a kink finds one whenever there is one.
- If it finds none, the advice is to make one while some loop has more than four corners, and
  otherwise that none are left. The words for each are only tested.
- Undo restores the grid, the selection and the moves from just before the last move. None of these
  actions can panic.
- `p` replays only the player's own finished game, and only `g` a solution. A replay starts at its
  record's first grid, and each step goes forward or back by one recorded move. Nothing pressed in a
  replay or on the rules page changes the game.
- While the grid isn't drawn, no key changes the grid, the moves, the selection or the help, unless
  it deals a new puzzle or says yes to a question. Whether a grid fits the terminal, and that no
  advice shows without it, are only tested.
- Starting over, leaving or quitting asks first exactly when there are moves and the puzzle isn't
  finished, and then goes ahead only on `y`. No key starts a game another way. Ctrl-C is outside this
  rule, and quits without asking.
- The screen is handed the right grid and move count, which are the replay's or else the player's,
  and a refused swap's ends to mark. Outside a replay, its message begins "Loose at last" exactly when
  the puzzle is finished.

**Hints, tips and par**
- A hinted move is allowed, and leads to a grid with exactly one move fewer to go. Following the
  hints finishes the puzzle in just the moves promised. Each answer of the search is checked before
  it's used, and that the search finds one is only tested.
- A hint says to undo only where no way is known and the search finds none, and never at the deal.
- A grid keeps its hinted move and its count until the player starts over, which brings back the
  hints of a new deal.
- Par is the number of moves that the hints take from the deal. It's never more than it would take to
  undo the snarl the way that it was made.
- Watching the solution shows just the hints' moves, from the player's grid or, once that's finished,
  from the deal. It leaves the grid, the selection and the moves alone.
- Showing a hint leaves the grid and the moves alone, and following one makes just that move. That it
  takes two `h`s in a row to follow one is only tested.
- A tip leaves the grid, the moves and the count of hints alone. The next hint costs what it would
  have, and is shown before its move is made.
- A tip selects the line that the hint would move, and a hint on that grid moves that very line until
  the player starts over. Where the hint is to undo, so is the tip, and the selection stays.
- A hint is counted once, however often it's shown before the grid changes.
- The game remembers each kind of help: a hint, a tip, or watching the solution before the finish. No
  move, selection or undo erases that, and starting over or a new puzzle does. That the finish then
  says "with no help" only when there was none is only tested.

## What's only tested
- That no move knots, unknots or links loops. The moves above are the standard ones on a grid
  diagram, which are known to keep a link as it is, but that theorem isn't proved here. The tests
  count the Fox colorings of random knots and links before and after each move.
- Which key does what, apart from the above, and which corner or kink an arrow, Tab or a shrink
  selects. The tests play every level beside a plain model of the program, and compare the state and
  the screen after each key.
- The drawing, with the vertical run on top, and the count of crossings, both against a plain model.
- That a puzzle starts with a crossing, and that numbers 0 to 19 deal the grids that they always have.
- That those numbers' pars total 4,000 at most over the eight levels (it's 2,825), and that a deal, a
  tip, a hint and `g` each take under a second on the last level. So does each of 30 deals in a
  row on the first, which has the most repeats to pass over.
- The messages, the rules page and its scrolling, the colors, the options, and that the terminal is
  put back.

Outside the moves and the finish test, indexes and arithmetic that the compiler can't prove safe are
checked at run time.

## The code
| In src/ | What it has |
|-|-|
| runs, grid, loops, moves | The rules |
| yarn_is_safe | Claims about the harm that a move must never do |
| trail, snarl | A record of moves, and the making of puzzles |
| solver, guide | The search for a way to finish, and the hints that are kept from it |
| game, replay, app | The state of play, with nothing about the screen |
| board, screen, wording, view, main | The drawing, the messages and the keys |
| model, model_player, play (tests) | Plain models of the rules and the program, and games played beside them |
