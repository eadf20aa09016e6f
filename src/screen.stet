// The layout of the screen: the board, a sidebar with the score and the keys, and a message.
import extra/term_ui as ui
import extra/tui { Run, Style }
import ./app { App }
import ./board { Marks, Spacing }
import ./grid { Grid }
import ./wording { Entry }

const sidebar_width = 27

// A narrower terminal gives all of its width to the board.
const min_columns_for_sidebar = 72

// A shorter terminal has no room for the lines that divide the sidebar.
const min_rows_for_separators = 26

const rules_width = 80
const picture_gap = 5

// The columns that the rules' frame, padding and scrollbar take up.
const rules_border = 5

const bold = Style { bold: true }
const faint = Style { dim: true }

pub data Message { text: Text, style: Style = Style {} }

pub data Scene {
  tangle: Grid,
  marks: Marks,
  move_count: Size,
  message: Message,
  // What's said instead while the grid doesn't fit.
  message_without_grid: Message,
  keys: List<Entry>,
}

// Returns whether there was room for the grid.
pub fn draw(state: App, scene: Scene) -> Bool {
  claim if result { draw_grid called }

  var is_grid_shown = false
  ui.with_size((columns, rows) => {
    if columns >= min_columns_for_sidebar {
      ui.row(height: :fill, gap: 1, () => {
        is_grid_shown = yarn(state, scene)
        sidebar(state, scene, has_separators: rows >= min_rows_for_separators)
      })
    } else {
      ui.label(wording.top_line(state, scene.move_count), style: bold)
      is_grid_shown = yarn(state, scene)
    }

    message = if is_grid_shown { scene.message } else { scene.message_without_grid }
    ui.column(height: :fixed(2), padding: (1, 0), () => ui.text(message.text, style: message.style))
  })

  is_grid_shown
}

fn yarn(state: App, scene: Scene) -> Bool {
  var is_shown = false
  ui.with_size((columns, rows) => {
    // The spacing suits the grid at its largest, so that it can be seen to shrink.
    if board.spacing_for(state.level.size, columns, rows) is some(spacing) {
      draw_grid(scene, spacing)
      is_shown = true
    } else {
      ui.text(wording.needs_more_room)
    }
  })

  is_shown
}

// The claim on `view.show` takes a call of this to mean that the player can see the grid.
fn draw_grid(scene: Scene, spacing: Spacing) {
  claim ui.canvas called

  ui.canvas((edit frame) => board.draw(edit frame, scene.tangle, spacing, scene.marks))
}

fn sidebar(state: App, scene: Scene, has_separators: Bool) {
  ui.panel(wording.title, width: :fixed(sidebar_width), padding: (1, 0), () => {
    ui.label(state.level.title, style: bold)
    ui.label(wording.puzzle_name(state), style: faint)
    if has_separators { ui.separator() }
    for (name, value) in wording.score(state, scene.tangle, scene.move_count) {
      entry(name, faint, value)
    }

    if has_separators { ui.separator() }
    for (key, purpose) in scene.keys { entry(key, bold, purpose) }
  })
}

fn entry(name: Str, style: Style, value: Str) {
  ui.styled_text([Run { text: name.pad_end(10), style }, Run { text: value }], wraps: false)
}

// Shows the rules in a dialog, which takes every key that's pressed.
pub fn draw_rules(handle_keys: fn()) {
  // The width is measured out here, since scrolling squeezes a `with_size` to one row.
  ui.with_size(height: :fixed(0), (columns, _) => {
    width = min(columns, rules_width)
    ui.dialog("rules", wording.rules_title, width: :fixed(width), () => {
      // A dialog can scroll by itself, but not by a row. This takes Page Up and Page Down.
      ui.scroll("page", takes_focus: false, height: :fit, () => rules_page(width - rules_border))
      if ui.is_pressed(:up) { ui.scroll_by("page", -1) }
      if ui.is_pressed(:down) { ui.scroll_by("page", 1) }
      handle_keys()
    })
  })
}

fn rules_page(columns: Int) {
  ui.column(gap: 1, () => {
    for rule in wording.rules {
      ui.styled_text([Run { text: rule.name, style: bold }, Run { text: " {rule.text}" }])
      pictures(rule.pictures, columns)
    }
  })
}

// Puts as many side by side as there's room for.
fn pictures(all: [Text], columns: Int) {
  per_row = max((columns + picture_gap) / (wording.picture_width + picture_gap), 1)
  for row in all.chunks(per_row) {
    ui.row(gap: picture_gap, () => {
      for picture in row { ui.text(picture, width: :fixed(wording.picture_width)) }
    })
  }
}
