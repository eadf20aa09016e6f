// The program's state: which puzzle is on the table, and how far the player has got with it.
import ./game { Game }
import ./replay { Replay }
import ./snarl { Level, Puzzle }

pub type Mode = playing | replaying(Replay)

pub type App {
  pub readonly level: Level,
  pub readonly number: u32,
  pub readonly puzzle: Puzzle,
  pub game: Game,
  pub mode: Mode = :playing,
}

pub fn App.new(level: Level, number: u32) -> App {
  puzzle = snarl.deal(level, number)
  App { level, number, puzzle, game: Game.new(puzzle.tangle()) }
}
