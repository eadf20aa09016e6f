// The program's state: which puzzle is on the table, and how far the player has got with it.
import ./game { Game }
import ./replay { Replay }
import ./snarl { Level, Puzzle }

// Something that the player asked for, which gives up the moves that they've made.
pub type Request = restart | deal(Level) | quit

pub type Mode = playing | replaying(Replay) | confirming(Request) | reading_rules

pub type App {
  pub readonly level: Level,
  pub readonly number: u32,
  pub readonly puzzle: Puzzle,
  pub game: Game,
  pub mode: Mode = :playing,
  pub readonly has_quit: Bool = false,
}

pub fn App.new(level: Level, number: u32) -> App {
  puzzle = snarl.deal(level, number)
  App { level, number, puzzle, game: Game.new(puzzle.tangle()) }
}

// The last level is followed by more of the same.
pub fn App.next_level(self) -> Level { Level.all.get(Int(@level) + 1) else @level }

// Asks first if the player is partway through the puzzle, since these keys are near the others.
pub fn App.request(edit self, request: Request) {
  if @game.trail.moves.is_empty() or @game.is_solved() {
    @grant(request)
  } else {
    @mode = :confirming(request)
  }
}

pub fn App.grant(edit self, request: Request) {
  @mode = :playing
  match request {
    :restart => @game = Game.new(@puzzle.tangle())
    // After the highest number, the puzzles start again from 0.
    :deal(level) => self = App.new(level, @number +% 1)
    :quit => @has_quit = true
  }
}
