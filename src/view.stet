// What the screen shows, and what each key does.
import extra/term_ui as ui
import extra/tui { Key, Style }
import ./app { App, Mode, Request }
import ./board { Marks }
import ./game { Game }
import ./grid { Axis, Direction }
import ./keys
import ./replay { Replay }
import ./screen { Message, Scene }
import ./snarl { Level }
import ./wording

const time_per_move = 700ms

// This runs again after every key or timer, so change the state only inside a handler, such as
// `if ui.is_pressed(…)` or `if ui.every(…)`.
pub fn show(edit state: App) {
  // No key or timer can touch the player's moves from a replay or from the rules.
  claim if old state.mode is :replaying(_) | :reading_rules { state.game == old state.game }

  // While the grid isn't drawn, the game stays as it is, unless the player leaves it or says yes.
  // `screen.draw` calls `draw_grid` only when the grid fits.
  claim screen.draw_grid called
    or App.with_new_puzzle called
    or (old state.mode is :confirming(_) and ui.is_pressed(:char('y')) returned true)
    or state.game == old state.game

  // What's drawn is the replay that's under way, or else the player's own game.
  claim screen.draw.calls.size == 1
  claim before screen.draw(_, scene) {
    scene
      == if old state.mode is :replaying(shown) {
        replay_scene(shown)
      } else {
        game_scene(old state.game, old state.par)
      }
  }

  // No key gets around the question that's asked before moves are lost.
  claim never uses App.grant except [App.request, confirmation_dialog]
  claim never uses Game.new except [App.grant]

  is_grid_shown = screen.draw(state, current_scene(state))
  match state.mode {
    :playing => handle_game(edit state, is_grid_shown)
    :replaying(_) => handle_replay(edit state.mode)
    :confirming(request) => confirmation_dialog(edit state, request)
    :reading_rules => rules_dialog(edit state)
  }

  if ui.is_pressed(:char('q')) { state.request(:quit) }
  if state.has_quit { ui.quit() }
}

fn handle_game(edit state: App, is_grid_shown: Bool) {
  claim is_grid_shown or App.with_new_puzzle called or state.game == old state.game
  claim if (old state.game).is_solved() { Game.push never called and Game.shrink never called }

  // `p` shows the player's own moves, once they've finished. Only `g` gives the solution away.
  claim before Replay.new(recorded) {
    ui.is_pressed(:char('g')) returned true
      or (ui.is_pressed(:char('p')) returned true
        and (old state.game).is_solved()
        and recorded == old state.game.trail)
  }

  // Help is given only when it's asked for.
  claim before App.watch_solution(_) { ui.is_pressed(:char('g')) returned true }
  claim before App.take_hint(_) { ui.is_pressed(:char('h')) returned true }
  claim before App.take_tip(_) { ui.is_pressed(:char('t')) returned true }

  claim after ui.is_pressed(key, _, _) returned true {
    if key == :char('p') { Replay.new called }
  }

  if ui.is_pressed(:char('?')) { state.mode = :reading_rules }
  if state.game.is_solved() and ui.is_pressed(:char('p')) {
    state.mode = :replaying(Replay.new(state.game.trail))
  }

  if is_grid_shown { handle_keys_that_need_the_grid(edit state) }
  handle_deals(edit state)
}

fn handle_keys_that_need_the_grid(edit state: App) {
  if ui.is_pressed(:char('g')) { state.watch_solution() }
  if not state.game.is_solved() {
    handle_hints(edit state)
    handle_moves(edit state.game)
  }

  if ui.is_pressed(:char('u')) or is_backspace_pressed() { state.game.undo() }
  if ui.is_pressed(:char('r')) { state.request(:restart) }
}

fn handle_hints(edit state: App) {
  proved require not state.game.is_solved()

  // Only an `h` that comes straight after the hint makes its move.
  ui.intercept_keys(event => {
    if event is not :key(:char('h'), :plain) { state.game.pass_up_hint() }
    false
  })

  if ui.is_pressed(:char('t')) { state.take_tip() }
  if ui.is_pressed(:char('h')) { state.take_hint() }
}

fn handle_moves(edit playing: Game) {
  for axis in Axis.all {
    for direction in Direction.all {
      arrow = keys.arrow(axis, direction)
      if ui.is_pressed(arrow) { playing.select(axis, direction) }
      if ui.is_pressed(:char(keys.letter(axis, direction))) or ui.is_pressed(arrow, mods: :shift) {
        playing.push(axis, direction)
      }
    }
  }

  if ui.is_pressed(:char(' ')) { playing.shrink() }
  if ui.is_pressed(:tab) { playing.select_next_kink() }
}

// Some terminals send Backspace as Ctrl-H.
fn is_backspace_pressed() -> Bool {
  ui.is_pressed(:backspace) or ui.is_pressed(:char('h'), mods: :ctrl)
}

fn handle_deals(edit state: App) {
  if state.game.is_solved() and ui.is_pressed(:enter) { state.request(:deal(state.next_level())) }
  if ui.is_pressed(:char('n')) { state.request(:deal(state.level)) }
  for index, level in Level.all {
    if ui.is_pressed(:char(Char(u8('1' + index)))) { state.request(:deal(level)) }
  }
}

fn handle_replay(edit mode: Mode) {
  if edit mode is :replaying(shown) {
    if shown.is_running and ui.every("replay", time_per_move) { shown.advance() }
    if ui.is_pressed(:char(' ')) { shown.toggle() }
    if ui.is_pressed(:left) { shown.step(:back) }
    if ui.is_pressed(:right) { shown.step(:forward) }
  }

  if ui.is_pressed(:escape) { mode = :playing }
}

fn confirmation_dialog(edit state: App, request: Request) {
  // Nothing is lost unless the player says yes.
  claim before App.grant(_, granted) {
    granted == request and ui.is_pressed(:char('y')) returned true
  }

  claim after ui.is_pressed(key, _, _) returned true {
    if key == :char('y') { App.grant called }
  }

  claim if App.grant never called {
    state.game == old state.game and state.has_quit == old state.has_quit
  }

  ui.dialog("confirm", wording.question(request), () => {
    ui.text(wording.warning)
    if ui.is_pressed(:char('y'), help: wording.yes) { state.grant(request) }
    if ui.is_pressed(:char('n'), help: wording.no) or ui.is_pressed(:escape) {
      state.mode = :playing
    }

    ui.key_help()
  })
}

fn rules_dialog(edit state: App) {
  screen.draw_rules(() => {
    for key in [Key.escape, :enter, :char('?'), :char(' '), :char('q')] {
      if ui.is_pressed(key) { state.mode = :playing }
    }
  })
}

fn current_scene(state: App) -> Scene {
  if state.mode is :replaying(shown) {
    replay_scene(shown)
  } else {
    game_scene(state.game, state.par)
  }
}

fn game_scene(playing: Game, par: Size) -> Scene {
  claim result.tangle == playing.tangle() and result.move_count == playing.trail.moves.size
  claim result.message.text.starts_with("Loose at last") == playing.is_solved()
  claim if playing.is_solved() { result.message.text == wording.finish(playing, par) }
  claim result.marks.interfering == match playing.notice {
    some(:refused(:snagged(_, ends))) if not playing.is_solved() => ends
    else => []
  }

  if playing.is_solved() { solved_scene(playing, par) } else { playing_scene(playing) }
}

fn playing_scene(playing: Game) -> Scene {
  var scene = Scene {
    tangle: playing.tangle(),
    marks: Marks { selected: playing.selected },
    move_count: playing.trail.moves.size,
    message: Message { text: wording.prompt(playing) },
    message_without_grid: Message { text: wording.welcome(playing) },
    keys: wording.playing_keys,
  }

  if playing.notice is some(notice) {
    style = if notice is :hint(_) | :tip(_) { Style { bold: true } } else { Style { color: :red } }
    scene.message = Message { text: wording.notice(notice, playing), style }
    if notice is :refused(:snagged(_, ends)) { scene.marks.interfering = ends }
  }

  scene
}

fn solved_scene(solved: Game, par: Size) -> Scene {
  finish = Message { text: wording.finish(solved, par), style: Style { color: :green, bold: true } }
  Scene {
    tangle: solved.tangle(),
    marks: Marks {},
    move_count: solved.trail.moves.size,
    message: finish,
    message_without_grid: finish,
    keys: wording.solved_keys,
  }
}

fn replay_scene(shown: Replay) -> Scene {
  claim result.tangle == shown.trail.positions[shown.done] and result.move_count == shown.done

  caption = Message { text: wording.caption(shown) }
  Scene {
    tangle: shown.tangle(),
    marks: Marks { selected: shown.next_move()?.line },
    move_count: shown.done,
    message: caption,
    message_without_grid: caption,
    keys: wording.replay_keys,
  }
}
