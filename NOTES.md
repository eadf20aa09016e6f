# Notes

## Rules that must always hold
1. Every row and every column holds exactly two corners.
2. Two neighboring runs swap when their spans are separate or one lies strictly inside the other,
   and at no other time.
3. A refused move changes nothing, and a refused swap shows me the ends that interfere.
4. Yarn never passes through yarn: no move knots, unknots, links, cuts or joins loops, and the
   vertical run is always drawn on top.
5. Every puzzle that I'm dealt starts tangled and can be solved.
6. No tangle comes twice in any ten puzzles that I'm dealt in a row.
7. I'm told that I've finished exactly when the loops are plain and separate.
8. Undo takes me back to just where I was, and a replay shows just the moves that I kept, in order.
9. Tab tells me to make a kink only while some loop has more than four corners.
10. From any grid that I can reach, doing what the hints say finishes the puzzle, in just the number
    of moves promised. No hinted move is refused.
11. A tip names the very line that a hint on that grid then moves, until I start over.
12. Asking for a tip or a hint, or watching a solution, never changes my grid or my moves.
13. I'm told "with no help" exactly when I've had none since the deal or since starting over.
14. While the terminal is too small to show my grid, my grid, moves, selection and help stay as they
    are, unless I leave the puzzle or say yes to a question.

## Other rules that a player would notice

### Moves and the selection
- Two sides of a closed square aren't a kink.
- Two runs with level ends can't swap, even the twin sides of one rectangle. Only the level ends are
  marked then.
- Undone and refused moves aren't counted. A solved puzzle takes no more moves until one is undone.
- An arrow across the selected run follows the yarn around the corner in that direction. The
  selection goes with a pushed line. After a shrink, it's on the run that the kink's legs have become.
- Tab selects the next row down that's part of a kink, going around. From a column, it starts at the
  top. If there's no kink, the selection stays, and it says to make one or, once every loop is a
  rectangle, to push the loops apart.

### Help
- A hint names the move, its key and the moves to go. A tip names only the line: "Tip: try row 2."
  Each selects that line, and takes the place of any refusal, hint or tip. It stays for as long as a
  refusal would, and asking for a tip again shows the same one. `g` leaves the selection alone.
- `h` and `t` do nothing on a finished puzzle, in a replay, on the rules page or in a question.
- A second `h` follows the hint only if no other key came between, even `t` or one that does nothing.
  A key that's pressed while the grid is out of sight doesn't come between them.
- Once `h`, `t` or `g` has settled a grid's hint, the grid keeps it, however the player comes back.
  So the count goes down even if the move is made from the other line of the swap or the kink.
- Where the hint is to undo, it has no count and selects nothing, and a second `h` undoes. The tip is
  then "Tip: undo (u).", and `g` shows the hint, which counts as a hint and not as watching. It gives
  way if a later hint or tip leads through that grid.
- A hint is counted once until the grid changes, by a move or an undo. A tip doesn't change whether
  the next hint is counted.
- The finish says "after watching the solution" if `g` was watched, or else how many hints there
  were, or else "with tips but no hints". Watching on a finished puzzle isn't help, even if the
  player then undoes and finishes again.
- Undo takes back no help. Starting over or a new puzzle clears all of it, and forgets the settled
  hints, so the same keys on the same puzzle always give the same hints.

### Puzzles and questions
- Each new puzzle has the next number whose tangle, in any colors, isn't that of any of the last nine
  puzzles dealt, at whatever levels. Those include the one that it replaces and the one that the
  program started with. Starting over isn't a deal.
- Enter on the last level deals another of that level.
- `y` says yes to a question, and `n` or Esc says no, which returns to the board, even from a replay.

### The screen
- Below 72 columns the sidebar is hidden, and the puzzle's number and the count of hints with it.
  The top line then has the moves and the par. Below 26 rows the sidebar has no dividing lines, so
  that it can name every key. A message is cut off after two rows.
- The grid spreads out to suit the terminal. If it doesn't fit at the size that it was dealt, even
  once it has shrunk, a message takes its place. The only keys that then stop working are the game's
  arrows, pushes, Space, Tab, `u`, Backspace, `r`, `t`, `h` and `g`.
- Advice on what to push, a hint, a tip and a refusal go out of sight with the grid, and come back
  with it. The finish, a replay's caption and the offer of the rules show without it.
- Esc, Enter, Space, `?` and `q` each close the rules, which always open at the top. They wrap to the
  terminal's width, and scrolling stops at each end. Their title names Esc, ↑ and ↓ whether or not
  the page fits, and is whole in 40 columns or more.
