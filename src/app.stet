// The program's state: which puzzle is on the table, and how far the player has got with it.
import ./game { Game, Help }
import ./grid { Grid }
import ./guide { Guide }
import ./replay { Replay }
import ./snarl { Level, Puzzle }
import ./solver

// Something that the player asked for, which gives up the moves that they've made.
pub type Request = restart | deal(Level) | quit

pub type Mode = playing | replaying(Replay) | confirming(Request) | reading_rules

// A new puzzle has none of the tangles of this many before it.
const puzzles_to_remember = 9

pub type App {
  pub readonly level: Level,
  pub readonly number: u32,
  pub readonly puzzle: Puzzle,
  pub readonly par: Size,
  // The tangles of the latest deals, in order, ending with this one.
  pub readonly recent: List<Grid>,
  // What the guide knew at the deal.
  pub readonly first_guide: Frozen<Guide>,
  // It grows as the player asks for help, and it's frozen so that each key needn't copy it.
  pub readonly guide: Frozen<Guide>,
  pub game: Game,
  pub mode: Mode = :playing,
  pub readonly has_quit: Bool = false,
}
  // Par is the number of moves that the hints take from the deal, whatever they've learned since.
  claim @first_guide.moves_to_go(@puzzle.tangle()) == @par
  claim @guide.moves_to_go(@puzzle.tangle()) == @par
  claim @par <= @puzzle.solution.moves.size
  claim @recent.last() == @puzzle.tangle() and @recent.size <= puzzles_to_remember

pub fn App.new(level: Level, number: u32) -> App {
  claim result.game.trail.positions == [result.puzzle.tangle()] and not result.game.is_solved()
  claim result.level == level
    and result.number == number
    and result.puzzle == snarl.deal(level, number)
  claim result.recent == [result.puzzle.tangle()]

  puzzle = snarl.deal(level, number)
  first_guide = Frozen.of(Guide.new(puzzle))
  par = first_guide.moves_to_go(puzzle.tangle()) else panic("a new guide knows the deal")
  App {
    level,
    number,
    puzzle,
    par,
    recent: [puzzle.tangle()],
    first_guide,
    guide: first_guide,
    game: Game.new(puzzle.tangle()),
  }
}

// The last level is followed by more of the same.
pub fn App.next_level(self) -> Level { Level.all.get(Int(@level) + 1) else @level }

// Shows a hint, or does what it says if the last key showed it.
pub fn App.take_hint(edit self) {
  proved require not @game.is_solved()
  claim game.follows_hint(old @game, @guide.hint((old @game).tangle()), @game)
  claim keeps_its_hints(old self, self) and keeps_its_deals(old self, self) and @mode == old @mode
  claim @has_looked_from((old @game).tangle())

  @explore()
  @game.take_hint(@guide.hint(@game.tangle()))
}

// Says which line the hint would move. The guide keeps that hint, so a later one agrees with it.
pub fn App.take_tip(edit self) {
  proved require not @game.is_solved()
  claim game.shows_tip(old @game, @guide.hint((old @game).tangle()), @game)
  claim keeps_its_hints(old self, self) and keeps_its_deals(old self, self) and @mode == old @mode
  claim @has_looked_from((old @game).tangle())

  @explore()
  @game.show_tip(@guide.hint(@game.tangle()))
}

// A tip names the very line that a hint on that grid then moves, wherever the player has been
// between the two. Starting over forgets the hints, and so the tips as well.
pub proof fn hints_move_the_tipped_line(before: Game, tipped: App, later: Game, moved: App) {
  require not before.is_solved(), later.tangle() == before.tangle()
  require game.shows_tip(before, tipped.guide.hint(before.tangle()), tipped.game)
  require keeps_its_hints(tipped, moved), later.hint_stage is :offered
  require game.follows_hint(later, moved.guide.hint(later.tangle()), moved.game)
  claim if tipped.game.notice is some(:tip(:try_line(line))) {
    moved.game.trail.moves.size == later.trail.moves.size + 1
      and moved.game.trail.moves.last()?.line == line
  }
}

// Replays the moves that the hints would give: from the player's grid, or from the deal once that's
// finished. If the hint is to undo, it's shown instead.
pub fn App.watch_solution(edit self) {
  spec played = old @game
  spec start = if played.is_solved() { (old @puzzle).tangle() } else { played.tangle() }
  claim @game.trail == played.trail and @game.selected == played.selected
  claim keeps_its_hints(old self, self) and keeps_its_deals(old self, self)
  claim @has_looked_from(start)
  claim if @guide.moves_to_go(start) is none {
    @mode == old @mode and game.shows_hint(played, :undo, @game) and @game.hint_stage is :counted
  } else {
    @mode is :replaying(shown)
      and @guide.is_route(start, shown.trail)
      and shown.done == 0
      and @game.help
        == if played.is_solved() { played.help } else { Help { ..played.help, has_watched: true } }
  }

  @explore()
  is_solved = @game.is_solved()
  route = @guide.route_from(if is_solved { @puzzle.tangle() } else { @game.tangle() })
    else return @game.show_hint(:undo)
  if not is_solved { @game.note_watching() }
  @mode = :replaying(Replay.new(route))
}

// Looks for a way on from the player's grid, unless one is known.
fn App.explore(edit self) {
  claim keeps_its_hints(old self, self) and keeps_its_deals(old self, self)
  claim @game == old @game and @mode == old @mode and @has_looked_from(@game.tangle())

  if @guide.moves_to_go(@game.tangle()) is not none { return }
  var wider = copy @guide.value
  wider.explore(@game.tangle())
  @guide = Frozen.of(wider)
}

// Whether every grid that had a hinted move still has it.
spec fn keeps_its_hints(before: App, next: App) -> Bool {
  guide.extends(before.guide.value, next.guide.value)
}

// Whether the puzzle, what the guide knew at its deal, and the recent deals are as they were.
spec fn keeps_its_deals(before: App, next: App) -> Bool {
  next.puzzle == before.puzzle
    and next.first_guide == before.first_guide
    and next.recent == before.recent
}

// Whether a way is known from that grid, or else the search finds none.
spec fn App.has_looked_from(self, tangle: Grid) -> Bool {
  @guide.moves_to_go(tangle) is not none or solver.solve(tangle) is none
}

// Asks first if the player is partway through the puzzle, since these keys are near the others.
pub fn App.request(edit self, request: Request) {
  claim if (old @game).trail.moves.size > 0 and not (old @game).is_solved() {
    self == App { ..old self, mode: :confirming(request) }
  } else {
    follows_grant(old self, request, self)
  }

  if @game.trail.moves.is_empty() or @game.is_solved() {
    @grant(request)
  } else {
    @mode = :confirming(request)
  }
}

pub fn App.grant(edit self, request: Request) {
  claim follows_grant(old self, request, self)

  @mode = :playing
  match request {
    :restart => {
      @game = Game.new(@puzzle.tangle())

      // The hints mustn't depend on where the player went before.
      @guide = @first_guide
    }
    :deal(level) => self = @with_new_puzzle(level)
    :quit => @has_quit = true
  }
}

// A small grid has few tight snarls, so nearby numbers often give the same one. After the highest
// number, the puzzles start again from 0.
fn App.with_new_puzzle(self, level: Level) -> App {
  var number = @number +% 1
  loop {
    invariant @has_only_repeats_before(level, number)

    next = App.new(level, number)
    if not @is_repeat(next.puzzle.tangle()) {
      return App { ..next, recent: @recent.last_items(puzzles_to_remember - 1) + next.recent }
    }

    number = number +% 1
  }
}

fn App.is_repeat(self, tangle: Grid) -> Bool { @recent.any(dealt => tangle.has_shape_of(dealt)) }

// Whether each number between this puzzle's and that one gives a recent tangle at that level.
spec fn App.has_only_repeats_before(self, level: Level, number: u32) -> Bool {
  first = @number +% 1
  every skipped: u32 {
    if skipped -% first < number -% first { @is_repeat(snarl.deal(level, skipped).tangle()) }
  }
}

// Whether `next` is the state once the request has been carried out.
pub spec fn follows_grant(before: App, request: Request, next: App) -> Bool {
  is_fresh = next.game.trail.positions == [next.puzzle.tangle()]
    and next.game.help == game.no_help()
    and next.guide == next.first_guide
    and next.mode is :playing
  match request {
    :restart => is_fresh
      and next == App { ..before, guide: next.guide, game: next.game, mode: :playing }
    :deal(level) => is_fresh
      and not next.has_quit
      and next.level == level
      and next.puzzle == snarl.deal(level, next.number)
      and before.has_only_repeats_before(level, next.number)
      and next.recent == before.recent.last_items(8) + [next.puzzle.tangle()]  // nine in all
      and every dealt in before.recent { not next.puzzle.tangle().has_shape_of(dealt) }
    :quit => next == App { ..before, mode: :playing, has_quit: true }
  }
}
