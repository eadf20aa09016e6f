// The page of rules: what it says, and how it wraps and scrolls.
import random
import ./player { Player, down, escape, page_down, page_up, up }
import ./wording

const swap_examples: List<List<Text>> = [
  ["╭──╮      ", "      ╭──╮", "yes       "],
  ["╭────────╮", "   ╭──╮   ", "yes       "],
  ["╭─────X   ", "   X─────╮", "no        "],
  ["X──╮      ", "X─────╮   ", "no        "],
]

// Whether the lines of the picture are on the screen, each right below the last.
fn has_picture(shown: Str, picture: [Text]) -> Bool {
  lines = shown.lines().map(line => line.pad_end(100).char_list())
  wanted = picture.map(line => line.char_list())
  any top in 0..=lines.size - wanted.size {
    any x in 0..80 {
      every y, part in wanted { lines[top + y][x..x + part.size] == part }
    }
  }
}

// The rows inside the rules' frame, where that's as wide as the screen.
fn page_rows(shown: Str) -> List<Text> {
  lines = shown.lines()
  top = lines.find_where(line => line.contains("How to play")) else panic("the rules aren't open")
  bottom = lines.find_last_where(line => line.starts_with("╰")) else panic("they have no end")
  lines[top + 1..bottom].map(line => copy line.replace("│", " ").replace("┃", " ").trim_end())
}

fn says_how_to_scroll(shown: Str) -> Bool {
  shown.contains("↑ ↓ scroll") and shown.contains("Esc closes")
}

test "the rules are offered at the start, and fit on the screen" {
  var player = Player(:stray_twist, 1)
  expect player.press("").contains("Press ? for the rules")
  shown = player.press("?w")
  flowed = shown.replace("│", " ").words().list().join(" ")
  for rule in wording.rules { expect flowed.contains("{rule.name} {rule.text}") }
  for example in swap_examples { expect has_picture(shown, example) }
  expect not player.press(escape).contains("How to play")
  expect player.state.game.trail.moves.is_empty()
}

test "in 60 columns, the rules still show that runs with level ends can't swap" {
  var player = Player(:stray_twist, 1, terminal: (60, 24))
  expect has_picture(player.press("?"), swap_examples[3])
}

test "at any width, each example of a swap is whole, over its own answer" {
  var player = Player(:stray_twist, 1)
  _ = player.press("?")

  // In 24 rows the page may have to scroll, which lays it out another way.
  (narrowest, rows) = each((16, 100), (40, 24))
  for columns in reverse narrowest..=80 {
    shown = player.resize(columns, rows)
    for example in swap_examples { expect has_picture(shown, example) }
  }
}

test "on a small screen, Page Down reaches the end of the rules" {
  var player = Player(:stray_twist, 1, terminal: (40, 20))
  expect not player.press("?").contains("back.")
  shown = player.press(page_down.repeat(3))
  expect shown.contains("back.") and shown.contains("deal.")
}

test "in 60 by 24, the rules say that the arrows scroll them, which leaves the game alone" {
  var player = Player(:stray_twist, 24, terminal: (60, 24))
  opened = player.press("?")
  expect says_how_to_scroll(opened) and page_rows(opened)[0].starts_with("  GOAL")
  expect page_rows(player.press(down)).starts_with(page_rows(opened)[1..])
  expect page_rows(player.press(down.repeat(30))).last()?.ends_with("the deal.") == true
  expect player.press(up.repeat(31)) == opened
  expect player.press(escape).contains("Push row 1")
    and player.state == Player(:stray_twist, 24).state
}

test "the rules open at the top, wherever they were left" {
  var player = Player(:stray_twist, 24, terminal: (60, 24))
  expect not player.press("?" + down.repeat(3)).contains("GOAL")
  expect page_rows(player.press(escape + "?"))[0].starts_with("  GOAL")
}

// A wider terminal doesn't widen the rules, and a shorter one has no room inside their frame.
type RulesColumns = Int where 40 <= it <= 80
type RulesRows = Int where 3 <= it <= 40

test "at any size, all of the rules can be read by the keys that the screen names" (
  columns: RulesColumns,
  rows: RulesRows,
  seed: u32,
) {
  set_time_limit(120s)
  var player = Player(:stray_twist, 24, terminal: (columns, 100))
  whole = page_rows(player.press("?"))
  expect whole[0].starts_with("  GOAL") and whole[whole.size - 1].ends_with("deal.")

  _ = player.resize(columns, rows)
  height = min(rows - 2, whole.size)
  page = max(height - 1, 1)
  steps: List<(Text, Int)> = [(down, 1), (up, -1), (page_down, page), (page_up, -page)]
  var rng = random.new(seed), top = 0
  strays = List.filled_by(10, _ => steps[rng.below(steps.size)])

  // It goes past the top and then past the bottom, before it strays.
  for (key, distance) in [steps[1]] + List.filled(whole.size - height + 1, steps[0]) + strays {
    shown = player.press(key)
    top = (top + distance).clamp(0, whole.size - height)
    expect page_rows(shown) == whole[top..top + height]
    if height < whole.size { expect says_how_to_scroll(shown) }
  }
}
