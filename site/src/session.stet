// The game that's being played, and the page's own part in it.
import worker
import widgets/dialog
import ./levels { Level, Water }
import ./modes { Mode, Mover, has_beaten_the_page, last_choice, mover }
import ./pearls
import ./rules/draft { Draft }
import ./rules/game { Game, Move }
import ./rules/history { History }
import ./rules/ledges { Ledge }
import ./rules/review { Review }
import ./rules/strategy { best_move }
import ./rules/survey { Survey }

// The page waits this long before it moves, so that the move before can be seen.
const pause = 900ms

pub var level = Level.nursery
pub var mode = Mode.octopus
pub var water = Water.warm
pub var record = History(Level.nursery.start(:warm))
pub var plan = Draft(Level.nursery.start(:warm))

// It's none until the solver has finished with this cave and season.
pub var solved: Frozen<Survey>? = none

// The game waits while a review is open.
pub var under_review: Review? = none

pub live position: Game = @record.now()
pub live turn: Mover = mover(@mode, @position.phase)
pub live is_replying: Bool = @turn == :person and @position.phase is :raided(_)
pub live is_won: Bool = has_beaten_the_page(@mode, @position.phase)
pub live undo_step: Int? = last_choice(@mode, @record)

task solve {
  restart on @level, @water

  start = @level.start(@water)
  found = await worker.run(() => Survey(start.cave, start.season))

  // If the worker can't be loaded, it's better to stall for a moment than not to play.
  @solved = Frozen.of(found else Survey(start.cave, start.season))
}

task take_turn {
  run while @turn == :page and @solved is not none and @under_review is none
  restart on @record

  await sleep(pause)
  if @solved is some(solved)
      and best_move(solved, @position, roll: Random.below(1000)) is some(move) {
    play(move)
  }
}

// Begins a game with another setup, asking first if that would throw away someone's moves.
pub action choose(next_level: Level, next_mode: Mode, wanted: Water) {
  skip if running

  next_water = next_mode.water else wanted
  if (next_level, next_mode, next_water) == (@level, @mode, @water) { return }
  if not await may_abandon() { return }
  if (next_level, next_water) != (@level, @water) { @solved = none }
  @level = next_level
  @mode = next_mode
  @water = next_water
  resume(History(next_level.start(next_water)))
}

pub action start_over() {
  skip if running

  if await may_abandon() { resume(@record.up_to(0)) }
}

fn may_abandon() -> Bool {
  if @undo_step is none or @position.is_over() { return true }
  await dialog.confirm("Leave this season unfinished?", accept: "Leave", decline: "Keep playing")
}

pub fn tap(ledge: Ledge) {
  if @turn != :person { return }
  match @position.phase {
    :prowling => if not @position.formation.has(ledge) { play(:raid(ledge)) }
    :raided(_) => @plan.tap(ledge)
    :tiring => if @position.formation.has(ledge) { play(:rest(ledge)) }
    :hatched | :robbed(_) => {}
  }
}

pub fn drag(from: Ledge, to: Ledge) {
  if @is_replying { @plan.drag(from, to) }
}

pub fn confirm_reply() {
  if @plan.is_ready() { play(:reply(@plan.reply)) }
}

pub fn suggest_reply() {
  if not @is_replying { return }
  now = @position
  if @solved is some(solved) and best_move(solved, now) is some(:reply(best)) {
    @plan = Draft.from_reply(now, best)
  }
}

pub fn clear_reply() { @plan = Draft(@position) }

pub fn undo() {
  if @undo_step is some(step) { resume(@record.up_to(step)) }
}

pub fn open_review() {
  if @solved is some(solved) { @under_review = Review(solved, @record) }
}

pub fn close_review() { @under_review = none }

// Replaces the game, and plays on from the end of this one.
pub fn resume(line: History) {
  @record = line
  close_review()
  clear_reply()
}

fn play(move: Move) {
  @record.add(move)
  if @is_won { pearls.award(@level, @mode) }
  clear_reply()
}
