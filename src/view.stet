// What the screen shows, and what each key does.
import extra/term_ui as ui
import extra/tui { Key, Style }
import ./app { App, Mode }
import ./board { Marks }
import ./game { Game }
import ./grid { Axis, Direction }
import ./replay { Replay }
import ./screen { Scene }
import ./wording

// Up and down are for rows, and left and right are for columns.
table Heading | arrow: Key | letter: Char | axis: Axis | direction: Direction {
  up          | :up        | 'w'          | :row       | :back
  down        | :down      | 's'          | :row       | :forward
  left        | :left      | 'a'          | :column    | :back
  right       | :right     | 'd'          | :column    | :forward
}

const playing_keys: List<(Text, Text)> = [
  ("↑ ↓", "select a row"),
  ("← →", "or a column"),
  ("w a s d", "push it"),
  ("Space", "shrink a kink"),
  ("Tab", "next kink"),
  ("u", "undo"),
  ("q", "quit"),
]

const solved_keys: List<(Text, Text)> = [("p", "replay it"), ("u", "undo"), ("q", "quit")]

const replay_keys: List<(Text, Text)> = [
  ("Space", "play or pause"),
  ("← →", "step"),
  ("Esc", "back"),
  ("q", "quit"),
]

const time_per_move = 700ms

// This runs again after every key or timer, so change the state only inside a handler, such as
// `if ui.is_pressed(…)` or `if ui.every(…)`.
pub fn show(edit state: App) {
  match state.mode {
    :playing => show_game(edit state)
    :replaying(shown) => {
      screen.draw(state, replay_scene(shown))
      handle_replay(edit state.mode)
    }
  }

  if ui.is_pressed(:char('q')) { ui.quit() }
}

fn show_game(edit state: App) {
  if state.game.is_solved() {
    screen.draw(state, solved_scene(state.game))
    if ui.is_pressed(:char('p')) { state.mode = :replaying(Replay.new(state.game.trail)) }
  } else {
    screen.draw(state, playing_scene(state.game))
    handle_moves(edit state.game)
  }

  if ui.is_pressed(:char('u')) or ui.is_pressed(:backspace) { state.game.undo() }
}

fn playing_scene(playing: Game) -> Scene {
  var scene = Scene {
    tangle: playing.tangle(),
    marks: Marks { selected: playing.selected },
    move_count: playing.trail.moves.size,
    message: wording.prompt(playing),
    keys: playing_keys,
  }

  if playing.notice is some(notice) {
    scene.message = wording.notice(notice, playing.selected)
    scene.message_style = Style { color: :red }
    if notice is :refused(:snagged(_, ends)) { scene.marks.interfering = ends }
  }

  scene
}

fn solved_scene(solved: Game) -> Scene {
  move_count = solved.trail.moves.size
  Scene {
    tangle: solved.tangle(),
    marks: Marks {},
    move_count,
    message: "Loose at last, in {move_count.with_noun("move", "moves")}!",
    message_style: Style { color: :green, bold: true },
    keys: solved_keys,
  }
}

fn replay_scene(shown: Replay) -> Scene {
  Scene {
    tangle: shown.tangle(),
    marks: Marks { selected: shown.next_move()?.line },
    move_count: shown.done,
    message: wording.caption(shown),
    keys: replay_keys,
  }
}

fn handle_moves(edit playing: Game) {
  for heading in Heading.all {
    if ui.is_pressed(heading.arrow) { playing.select(heading.axis, heading.direction) }
    if ui.is_pressed(:char(heading.letter)) or ui.is_pressed(heading.arrow, mods: :shift) {
      playing.push(heading.axis, heading.direction)
    }
  }

  if ui.is_pressed(:char(' ')) { playing.shrink() }
  if ui.is_pressed(:tab) { playing.select_next_kink() }
}

fn handle_replay(edit mode: Mode) {
  if edit mode is :replaying(shown) {
    if shown.is_running and ui.every("replay", time_per_move) { shown.advance() }
    if ui.is_pressed(:char(' ')) { shown.toggle() }
    if ui.is_pressed(:left) { shown.step(:back) }
    if ui.is_pressed(:right) { shown.step(:forward) }
  }

  if ui.is_pressed(:escape) { mode = :playing }
}
