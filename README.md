# Loosen the Skein

An untangling puzzle for the terminal. Swap neighboring strands and shrink kinks until a snarl of
yarn becomes plain, separate loops.

       A   B   C   D   E
    1  ·   ╭───────────╮
           │           │
    2  ·   │   ╭───╮   │                 A   B
           │   │   │   │              1  ╭───╮
    3  ╭───│───│───│───╯      →          │   │
       │   │   │   │                  2  ╰───╯
    4  │   ╰───│───╯   ·
       │       │
    5  ╰───────╯   ·   ·

## Running it
    stet build
    tmp/main                          # a random puzzle of level 1
    tmp/main --level 5 --puzzle 42    # the same puzzle every time

There are eight levels, from one loop on a grid of 5 to four loops on a grid of 16. All of them fit
a UTF-8 terminal of 80 by 24, and a larger one spreads them out. Nothing is saved.

## Playing
Each row and each column holds one run of yarn, and the vertical run is on top at a crossing.

| Key | What it does |
|-|-|
| ↑ ↓, ← → | Select a row, or a column |
| `w` `s`, `a` `d`, or Shift and an arrow | Push it past its neighbor. Pushed off the edge, it rolls around to the other side |
| Space | Shrink the selected kink (◆), a corner between two runs of one step. The grid loses a row and a column |
| Tab | Select the next kink |
| `u` or Backspace, `r` | Undo, start over |
| `p`, Enter | Once it's solved: replay your moves, go on to the next level |
| `g` | Watch a solution, which is the snarling run backward |
| `n`, `1` to `8` | Deal another puzzle, change level |
| `?`, `q` | Show the rules, quit |

Two neighbors swap only if their spans are separate or one lies strictly inside the other. If they
can't, the ends that interfere are marked with a red X. In a replay, Space pauses, ← and → step, and
Esc goes back.

A run of one step slides past any run whose ends aren't level with its own. So make one, slide it
until it forms a kink, and shrink that.

## What's proved
- Every row and column of every grid holds exactly two corners, and the two runs at a corner have
  one color.
- A swap is allowed exactly when the spans are separate or one is strictly inside the other.
  A refused swap comes with at least two ends of those runs.
- A refused move changes neither the grid nor the record of moves. Undo restores the grid before
  the last move, and any push can be pushed back.
- Every puzzle that's dealt has a solution, made of allowed moves, that ends in a finished grid.
- In a finished grid, nothing crosses.
- Each step forward in a replay is the recorded move, and an allowed one.

## What's only tested
- That each move has the effect that it should, and that a refusal picks the right ends.
- That no move knots, unknots, links, cuts or joins loops. The tests count the Fox colorings of
  random knots and links before and after each move.
- That a puzzle starts tangled, and that it counts as finished just when its loops are rectangles
  outside each other.
- The drawing, the keys, and that they pass the right things to the rules above.

Indexes and arithmetic that the compiler can't prove safe are checked at run time.

## The code
| In src/ | What it has |
|-|-|
| runs, grid, loops, moves | The rules |
| trail, snarl | A record of moves, and the making of puzzles |
| game, replay, app | The state of play, with nothing about the screen |
| board, screen, wording, view, main | The drawing, the messages and the keys |
