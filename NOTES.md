# Notes

## Open questions about the spec
- **What is a "tiny kink"?** We take it to be a corner where two runs meet that are each one step
  long, unless they're two sides of a closed square. A short run between long ones has to be slid
  to the end of one first. (The looser reading, that any short run can go, lets most puzzles fall
  apart under the one key.)
- **Is a loop inside another one "separate"?** We say no. The puzzle ends when every loop is a
  rectangle that lies wholly outside the others.

## Rules that must always hold
1. Every row and every column holds exactly two corners.
2. Two neighboring runs swap when their spans are separate or one lies strictly inside the other,
   and at no other time.
3. A refused move changes nothing, and a refused swap shows me the ends that interfere.
4. Yarn never passes through yarn: no move knots, unknots, links, cuts or joins loops, and the
   vertical run is always drawn on top.
5. Every puzzle that I'm dealt starts tangled and can be solved.
6. I'm told that I've finished exactly when the loops are plain and separate.
7. Undo takes me back to just where I was, and a replay shows just the moves that I kept, in order.

## Other rules that a player would notice
- A roll is never refused.
- Two runs with ends that are level can't swap, even the twin sides of one rectangle. Only the level
  ends are marked then.
- An arrow across the selected run follows the yarn around the corner in that direction. The
  selection goes with a pushed line, and returns with an undo.
- After a shrink, the selection is on the run that the kink's legs have become.
- Tab selects the next row down that's part of a kink, going around. From a column, it starts at the
  top.
- Esc, Enter, Space, `?` and `q` each close the rules. `n` or Esc says no to a question, and `y` yes.
  Saying no returns to the board, even from a replay.
- A solved puzzle takes no more moves until one is undone.
- Undone and refused moves aren't counted or replayed.
- Starting over, leaving a puzzle or quitting with `q` asks first if there are moves to lose and the
  puzzle isn't solved. Ctrl-C doesn't ask.
- Watching a solution starts from the puzzle as it was dealt, and leaves the player's moves alone.
  It's seldom the shortest.
- Each new puzzle has the next number that doesn't give the same tangle again, in any colors. Enter
  on the last level deals another of that level.
- Below 72 columns the sidebar is hidden, and the puzzle's number with it. A message is cut off after
  two rows.
- If the grid doesn't fit at the size that it was dealt, a message takes its place, even once it has
  shrunk. The keys still work.
- The rules wrap to the terminal's width. If they're then too tall, Page Up and Page Down scroll them.
