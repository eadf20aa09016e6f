// skein
//
// Loosen the Skein, an untangling puzzle for the terminal.
import cli
import io
import screen_io { ScreenIo }
import terminal
import extra/term_ui as ui
import ./app { App }
import ./snarl { Level }
import ./view

// Loosen the Skein: untangle a snarl of yarn into plain, separate loops.
data Options {
  level: LevelNumber = 1,  // how large a snarl to start with
  puzzle: u32?,            // which puzzle of that level, or else a random one
}

Options is cli.Cli

type LevelNumber = Int where 1 <= it <= Level.all.size

// A random puzzle has a number that's short enough to pass on to a friend.
const random_puzzles = 100_000

// The game has no use for the mouse or for Alt.
const ui_options = ui.Options { uses_mouse: false, uses_alt: false }

// How long the program has to finish after a signal such as SIGTERM.
const time_to_stop = 5s

// Takes over the terminal, runs the view until it ends, and then puts the terminal back.
fn run_on_screen(edit app: App) -> ui.Ending {
  (ending, received) = terminal.full_screen(time_to_stop, screen => with ScreenIo = screen.io() {
    ui.run(edit app, ui_options, (edit draft, edit provider) => with ui.View = edit provider {
      view.show(edit draft)
    })
  })

  // If a signal stopped the program, it exits by that signal once main has returned.
  if received is some(signal) { Signals.exit_with_signal(signal) }
  ending
}

fn main() -> u8 {
  options = cli.read<Options>("skein") catch e { return cli.report(e) }
  number = options.puzzle else u32(Random.below(random_puzzles))
  var app = App.new(Level.all[options.level - 1], number)
  ending = run_on_screen(edit app) catch e {
    return io.report(1, "skein: can't use the terminal: {e}")
  }

  match ending {
    :quit => 0
    :interrupted => 130  // as a shell reports Ctrl-C
  }
}
