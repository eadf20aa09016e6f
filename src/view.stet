// What the screen shows, and what each key does.
import extra/term_ui as ui
import extra/tui { Key, Style }
import ./app { App }
import ./board { Marks }
import ./game { Game }
import ./grid { Axis, Direction }
import ./screen { Scene }
import ./wording

// Up and down are for rows, and left and right are for columns.
table Heading | arrow: Key | letter: Char | axis: Axis | direction: Direction {
  up          | :up        | 'w'          | :row       | :back
  down        | :down      | 's'          | :row       | :forward
  left        | :left      | 'a'          | :column    | :back
  right       | :right     | 'd'          | :column    | :forward
}

const playing_keys: List<(Text, Text)> = [
  ("↑ ↓", "select a row"),
  ("← →", "or a column"),
  ("w a s d", "push it"),
  ("Space", "shrink a kink"),
  ("Tab", "next kink"),
  ("u", "undo"),
  ("q", "quit"),
]

const solved_keys: List<(Text, Text)> = [("u", "undo"), ("q", "quit")]

// This runs again after every key or timer, so change the state only inside a handler, such as
// `if ui.is_pressed(…)` or `if ui.every(…)`.
pub fn show(edit state: App) {
  if state.game.is_solved() {
    screen.draw(state, solved_scene(state.game))
  } else {
    screen.draw(state, playing_scene(state.game))
    handle_moves(edit state.game)
  }

  if ui.is_pressed(:char('u')) or ui.is_pressed(:backspace) { state.game.undo() }
  if ui.is_pressed(:char('q')) { ui.quit() }
}

fn playing_scene(playing: Game) -> Scene {
  var scene = Scene {
    tangle: playing.tangle(),
    marks: Marks { selected: playing.selected },
    move_count: playing.trail.moves.size,
    message: wording.prompt(playing),
    keys: playing_keys,
  }

  if playing.notice is some(notice) {
    scene.message = wording.notice(notice, playing.selected)
    scene.message_style = Style { color: :red }
    if notice is :refused(:snagged(_, ends)) { scene.marks.interfering = ends }
  }

  scene
}

fn solved_scene(solved: Game) -> Scene {
  move_count = solved.trail.moves.size
  Scene {
    tangle: solved.tangle(),
    marks: Marks {},
    move_count,
    message: "Loose at last, in {move_count.with_noun("move", "moves")}!",
    message_style: Style { color: :green, bold: true },
    keys: solved_keys,
  }
}

fn handle_moves(edit playing: Game) {
  for heading in Heading.all {
    if ui.is_pressed(heading.arrow) { playing.select(heading.axis, heading.direction) }
    if ui.is_pressed(:char(heading.letter)) or ui.is_pressed(heading.arrow, mods: :shift) {
      playing.push(heading.axis, heading.direction)
    }
  }

  if ui.is_pressed(:char(' ')) { playing.shrink() }
  if ui.is_pressed(:tab) { playing.select_next_kink() }
}
