// A player for the tests of the view, who types keys and reads the screen with no terminal.
import extra/term_ui as ui
import extra/tui { Frame }
import ./app { App }
import ./game { Game }
import ./moves { Move }
import ./samples
import ./snarl { Level }
import ./view

pub const up = "\x1b[A"
pub const down = "\x1b[B"
pub const right = "\x1b[C"
pub const left = "\x1b[D"
pub const escape = "\x1b"
pub const page_up = "\x1b[5~"
pub const page_down = "\x1b[6~"
pub const shift_down = "\x1b[1;2B"

pub data Player { state: App, session: ui.Session }

// `terminal` is its columns and rows.
pub fn Player.new(level: Level, number: u32, terminal: (Int, Int) = (80, 24)) -> Player {
  Player { state: App.new(level, number), session: ui.Session.new(terminal) }
}

// Plays the grid in that picture, in place of level 1, no. 1.
pub fn Player.with_grid(drawn: Str) -> Player {
  var player = Player(:stray_twist, 1)
  player.state.game = Game.new(samples.from_picture(drawn))
  player
}

pub fn Player.frame(edit self) -> Frame {
  @session.render((edit provider) => with ui.View = edit provider { view.show(edit @state) })
}

// Returns the text on the screen after these keys are typed.
pub fn Player.press(edit self, keys: Str) -> Text {
  @session.send_keys(keys, uses_alt: false)
  @frame().text()
}

pub fn Player.wait(edit self, time: Duration) -> Text {
  @session.advance(time)
  @frame().text()
}

// Any keys arrive with the resize, before the screen is drawn again.
pub fn Player.resize(edit self, columns: Int, rows: Int, keys: Str = "") -> Text {
  @session.resize((columns, rows))
  @press(keys)
}

// Makes a move with the keys that a person would use.
pub fn Player.make(edit self, move: Move) {
  while @state.game.selected != move.line {
    _ = @press(if move.line.axis is :row { down } else { right })
  }

  _ = @press(match (move.line.axis, move.action) {
    (:row, :push(:back)) => "w"
    (:row, :push(:forward)) => "s"
    (:column, :push(:back)) => "a"
    (:column, :push(:forward)) => "d"
    (_, :shrink) => " "
  })
}

// The last two rows of a screen that has that many, as one line.
pub fn message(shown: Str, rows: Size = 24) -> Text {
  shown.lines()[rows - 2..].join(" ").words().list().join(" ")
}

pub fn has_score(shown: Str, moves: Int, hints: Int) -> Bool {
  shown.contains("Moves     {moves} (par") and shown.contains("Hints     {hints} ")
}
