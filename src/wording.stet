// Everything that the screen says: the rules, the sidebar, the questions and the messages.
import ./app { App, Request }
import ./board
import ./game { Game, Help, Notice }
import ./grid { Axis, Cell, Grid, Line }
import ./guide { Hint }
import ./keys
import ./loops
import ./moves { Move, Refusal }
import ./replay { Replay }
import ./snarl { Level }

// The letters that push, as they lie on the keyboard: up, left, down and right.
const push_letters: Text = "{keys.letter(:row, :back)} {keys.letter(:column, :back)} "
  + "{keys.letter(:row, :forward)} {keys.letter(:column, :forward)}"

// This is as long as a title can be in 40 columns.
pub const rules_title = "How to play (Esc closes, ↑ ↓ scroll)"

// A paragraph of the rules. Its text wraps to fit the screen, and its pictures don't.
pub data Rule { name: Text, text: Text, pictures: List<Text> = [] }

pub const picture_width = 10

// These fit a dialog in 80 by 24. They name every key, since a narrow terminal has no sidebar.
pub const rules: List<Rule> = [
  Rule {
    name: "GOAL",
    text: "Untangle the yarn until every loop is a plain rectangle, outside all the others. "
      + "Each row and each column holds one run of yarn.",
  },
  Rule {
    name: "SWAP",
    text: "Select a run with the arrows, and push it past its neighbor with {push_letters}, or "
      + "Shift and an arrow. Their spans have to be separate, or one strictly inside the other:",
    pictures: [
      """
        ╭──╮
              ╭──╮
        yes
        """,
      """
        ╭────────╮
           ╭──╮
        yes
        """,
      """
        ╭─────X
           X─────╮
        no
        """,
      """
        X──╮
        X─────╮
        no
        """,
    ],
  },
  Rule { name: "ROLL", text: "Push a run off the edge, and it comes around the other side." },
  Rule {
    name: "SHRINK",
    text: "Two runs of one step meet at a kink (◆). Select either, or press Tab, and Space takes "
      + "it out. Short runs slide easily, so make one and slide it to the end of a run that it "
      + "joins.",
  },
  Rule {
    name: "KEYS",
    text: "t gives a tip: which line to try. h gives a hint, and h again makes its move. u undoes, "
      + "r starts over, g shows a solution, n deals a new puzzle, 1-8 change the level and q "
      + "quits. When it's solved, p replays it and Enter goes on. In a replay, Space pauses, ← and "
      + "→ step, and Esc goes back. Par is the number of moves that the hints take from the deal.",
  },
]

pub const title = "Loosen the Skein"

// A row of the sidebar: a key and what it does, or a part of the score and its value.
pub type Entry = (Text, Text)

pub const playing_keys: List<Entry> = [
  ("↑ ↓", "select a row"),
  ("← →", "or a column"),
  (push_letters, "push it"),
  ("Space", "shrink a kink"),
  ("Tab", "next kink"),
  ("u", "undo"),
  ("r", "start over"),
  ("t h", "tip, hint"),
  ("g", "show solution"),
  ("n", "new puzzle"),
  ("1 to {Level.all.size}", "change level"),
  ("?", "rules"),
  ("q", "quit"),
]

pub const solved_keys: List<Entry> = [
  ("Enter", "next level"),
  ("p", "replay it"),
  ("u", "undo"),
  ("r", "start over"),
  ("n", "new puzzle"),
  ("1 to {Level.all.size}", "change level"),
  ("q", "quit"),
]

pub const replay_keys: List<Entry> = [
  ("Space", "play or pause"),
  ("← →", "step"),
  ("Esc", "back"),
  ("q", "quit"),
]

pub fn puzzle_name(state: App) -> Text { "Level {Int(state.level) + 1}, no. {state.number}" }

// The grid and the count of moves are those on the screen, which may be a replay's.
pub fn score(state: App, tangle: Grid, move_count: Size) -> List<Entry> {
  [
    ("Loops", "{state.level.loops}"),
    ("Grid", "{tangle.size()} → {2 * state.level.loops}"),
    ("Crossings", "{loops.crossing_count(tangle)}"),
    ("Moves", "{move_count} (par {state.par})"),
    ("Hints", "{state.game.help.hint_count}"),
  ]
}

// It takes the sidebar's place in a narrow terminal.
pub fn top_line(state: App, move_count: Size) -> Text {
  "{state.level.title}, {move_count.with_noun("move", "moves")} (par {state.par})"
}

pub const needs_more_room = "This puzzle needs a larger terminal. Any puzzle fits in 80 by 24."

pub table question(request: Request) -> Str {
  :restart => "Start over?"
  :deal(_) => "Leave this puzzle?"
  :quit    => "Quit?"
}

// These go under any of the questions.
pub const warning = "The moves that you've made will be lost."
pub const yes = "yes"
pub const no = "no"

// Such as "row 3" or "column C".
fn line_name(line: Line) -> Text { "{line.axis.name} {board.label(line)}" }

// Such as "C3".
fn cell_name(cell: Cell) -> Text {
  board.label(Line { axis: :column, at: cell.column })
    + board.label(Line { axis: :row, at: cell.row })
}

// Such as "w or s".
fn letters_for(axis: Axis) -> Text {
  "{keys.letter(axis, :back)} or {keys.letter(axis, :forward)}"
}

fn key_for(move: Move) -> Text {
  :push(direction) = move.action else return "Space"
  "{keys.letter(move.line.axis, direction)}"
}

pub fn notice(shown: Notice, playing: Game) -> Text {
  match shown {
    :refused(reason) => refusal(reason)
    :pushed_lengthwise => match playing.selected.axis {
      :row => "A row moves up or down, with {letters_for(:row)}. To select a column, press ← or →."
      :column =>
        "A column moves sideways, with {letters_for(:column)}. To select a row, press ↑ or ↓."
    }
    :no_kinks_yet => "There are no kinks yet. Push lines until two short runs meet at a corner."
    :no_kinks_left => "No kinks are left. Push the loops apart until each is outside the others."
    :nothing_to_undo => "There's nothing to undo."
    :hint(given) => "Hint: {advice(given, playing.tangle().size())}"
    :tip(:try_line(line)) => "Tip: try {line_name(line)}."
    :tip(:undo) => "Tip: undo (u)."
  }
}

fn advice(given: Hint, size: Size) -> Text {
  :take_step(step) = given else return "undo (u)."
  key = key_for(step.move)
  "{describe(step.move, size)} ({key}). {step.to_go.with_noun("move", "moves")} to go."
}

fn refusal(reason: Refusal) -> Text {
  match reason {
    :snagged(snag, ends) => {
      names = ends.map(end => cell_name(end))
      listed = "{names[..names.size - 1].join(", ")} and {names[names.size - 1]}"
      match snag {
        :overlap => "Snagged at {listed}: each run has just one end inside the other's span."
        :level_ends => "Snagged at {listed}: runs can't pass when their ends are level."
      }
    }
    :long_run =>
      "That run is too long. A kink ({board.kink_glyph}) is a corner between two runs of one step."
    :long_legs =>
      "Not a kink yet. Push this short run along until a run that it joins is short too."
    :plain_loop => "That loop has only four corners, so it has no kink to shrink."
  }
}

// What the player can do with the selected line.
pub fn prompt(playing: Game) -> Text {
  line = playing.selected
  kink = if playing.tangle().has_kink(line) { ", or shrink its kink with Space" } else { "" }
  "Push {line_name(line)} with {letters_for(line.axis)}{kink}.\n{welcome(playing)}".trim_end()
}

// It's empty once a move has been made.
pub fn welcome(playing: Game) -> Text {
  if not playing.trail.moves.is_empty() { return "" }
  "Press ? for the rules. The goal is plain, separate loops."
}

pub fn finish(solved: Game, par: Size) -> Text {
  count = solved.trail.moves.size.with_noun("move", "moves")
  "Loose at last, in {count} (par {par}), {help_had(solved.help)}! Press p to replay it, or Enter to go on."
}

fn help_had(help: Help) -> Text {
  claim (result == "with no help") == (help == game.no_help())

  if help.has_watched { return "after watching the solution" }
  if help.hint_count > 0 { return "with {help.hint_count.with_noun("hint", "hints")}" }
  if help.has_had_tip { "with tips but no hints" } else { "with no help" }
}

// Announces the next move of a replay.
pub fn caption(shown: Replay) -> Text {
  move = shown.next_move() else return "That's the end. Space plays it again, and Esc goes back."
  pause = if shown.is_running { "" } else { " (paused)" }
  "Move {shown.done + 1} of {shown.trail.moves.size}: {describe(move, shown.tangle().size())}.{pause}"
}

fn describe(move: Move, size: Size) -> Text {
  :push(direction) = move.action else return "shrink the kink in {line_name(move.line)}"
  if moves.is_roll(move.line, direction, size) {
    "roll {line_name(move.line)} around to the other side"
  } else {
    "swap {line_name(move.line)} with {line_name(moves.landing(move.line, direction, size))}"
  }
}
