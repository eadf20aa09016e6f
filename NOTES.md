# Notes

## Open questions about the spec
- **Does a key that's pressed while the grid is out of sight come between two `h`s?** We say no, since
  I'm to go on from just where I was. If the last key before the terminal shrank showed a hint, then
  the first `h` after it's enlarged makes that move.

## Rules that must always hold
1. Every row and every column holds exactly two corners.
2. Two neighboring runs swap when their spans are separate or one lies strictly inside the other,
   and at no other time.
3. A refused move changes nothing, and a refused swap shows me the ends that interfere.
4. Yarn never passes through yarn: no move knots, unknots, links, cuts or joins loops, and the
   vertical run is always drawn on top.
5. Every puzzle that I'm dealt starts tangled and can be solved.
6. I'm told that I've finished exactly when the loops are plain and separate.
7. Undo takes me back to just where I was, and a replay shows just the moves that I kept, in order.
8. From any grid that I can reach, doing what the hints say finishes the puzzle, in just the number
   of moves promised. No hinted move is refused.
9. Asking for a hint or watching a solution never changes my grid or my moves.
10. I'm told "with no help" exactly when I've had none since the deal or since starting over.
11. A tip never changes my grid or my moves.
12. A tip names the very line that a hint on that grid then moves, until I start over.
13. Tab tells me to make a kink only while some loop has more than four corners.
14. No tangle comes twice in any ten puzzles that I'm dealt in a row.
15. While the terminal is too small to show my grid, my grid, moves, selection and help stay as they
    are, unless I leave the puzzle or say yes to a question.

## Other rules that a player would notice
- A kink is a corner where two runs meet that are each one step long, unless they're two sides of a
  closed square.
- A loop inside another isn't separate. The puzzle ends when every loop is a rectangle that lies
  wholly outside the others.
- A roll is never refused.
- Two runs with ends that are level can't swap, even the twin sides of one rectangle. Only the level
  ends are marked then.
- An arrow across the selected run follows the yarn around the corner in that direction. The
  selection goes with a pushed line, and returns with an undo.
- After a shrink, the selection is on the run that the kink's legs have become.
- Tab selects the next row down that's part of a kink, going around. From a column, it starts at the
  top. If there's no kink, the selection stays, and it says to make one or, once every loop is a
  rectangle, to push the loops apart.
- Esc, Enter, Space, `?` and `q` each close the rules. `n` or Esc says no to a question, and `y` yes.
  Saying no returns to the board, even from a replay.
- A solved puzzle takes no more moves until one is undone.
- Undone and refused moves aren't counted or replayed.
- Starting over, leaving a puzzle or quitting with `q` asks first if there are moves to lose and the
  puzzle isn't solved. Ctrl-C doesn't ask.
- `h` selects the line to move next, clears any refusal, and names the move, its key and the moves
  to go. It does nothing on a finished puzzle, in a replay, on the rules page or in a question.
- A second `h` makes that move, or that undo, only if no other key came between while the grid
  showed, even one that does nothing. The hint stays on the screen for as long as a refusal would.
- `t` selects the line that the hint would move, and names only that: "Tip: try row 2." Where the
  hint is to undo, it says "Tip: undo (u)." and selects nothing. It does nothing where `h` does nothing.
- A tip takes the place of a refusal or a hint, and stays for as long as a hint would. A second `t`
  shows it again, and an `h` straight after a `t` only shows the hint.
- A grid keeps the hint that it was given until the player starts over, however they come back to
  it. So the hinted move counts down even if it's made from the other line of the swap or the kink.
  A tip settles a grid's hint just as `h` does.
- A hint is to undo only if no way forward is found. It has no count and selects nothing, and it
  gives way if a later hint or tip leads through that grid.
- The same keys on the same puzzle give the same hints, after starting over too.
- Par is the number of moves that the hints take from the deal, and never more than the snarling run
  backward. The pars of numbers 0 to 19 of all eight levels total 4,000 at most.
- A number always deals the same grid. A deal, a tip, a hint or `g` takes under a second.
- `g` shows the moves that the hints would give, from the player's grid, or from the deal once the
  puzzle is finished. Where the hint is to undo, it says that instead, which counts as a hint and not
  as watching. It leaves the selection alone.
- A hint is counted once until the grid changes, by a move or an undo. Undo takes back no help, and
  starting over or a new puzzle clears it all, even a solution that was watched. A tip isn't counted
  as a hint, and doesn't change whether the next hint is.
- The finish gives the moves, the par and the hints, or "after watching the solution" if `g` was
  watched while the puzzle was unfinished. Watching on a finished one isn't help, even if the player
  then undoes and finishes again. Tips are mentioned only if they were the only help.
- Each new puzzle has the next number whose tangle, in any colors, isn't that of any of the last nine
  puzzles dealt, at whatever levels. Those include the one that it replaces and the one that the
  program started with. Starting over isn't a deal, and nothing is remembered after quitting.
- Enter on the last level deals another of that level.
- Below 72 columns the sidebar is hidden, and the puzzle's number and the count of hints with it.
  The top line has the moves and the par. A message is cut off after two rows.
- Below 26 rows the sidebar has no dividing lines, so that it can name every key.
- If the grid doesn't fit at the size that it was dealt, a message takes its place, even once it has
  shrunk. The arrows, the pushes, Space, Tab, `u`, Backspace, `r`, `t`, `h` and `g` then do nothing to
  the game. The other keys, the rules page, a question and a replay all work.
- Under that message there's no advice on what to push, and no hint, tip or refusal. They come back
  with the grid. The finish, a replay's caption and the offer of the rules still show.
- The rules wrap to the terminal's width, and scrolling them stops at each end. Their title names
  Esc, ↑ and ↓ whether or not the page fits, and is whole in 40 columns or more.
