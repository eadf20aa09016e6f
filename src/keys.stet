// The keys for each way that a line can go. Up and down are for rows, and left and right are for
// columns.
import extra/tui { Key }
import ./grid { Axis, Direction }

// It selects a line, or with Shift it pushes one.
pub table arrow(axis: Axis, direction: Direction) -> Key {
  :row    | :back    => :up
  :row    | :forward => :down
  :column | :back    => :left
  :column | :forward => :right
}

// It pushes the selected line.
pub table letter(axis: Axis, direction: Direction) -> Char {
  :row    | :back    => 'w'
  :row    | :forward => 's'
  :column | :back    => 'a'
  :column | :forward => 'd'
}
