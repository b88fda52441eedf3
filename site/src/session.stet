// Holds the game that's being played. It runs the solver, times the page's moves, and asks before a
// person's moves are lost.
import widgets/dialog
import ./background
import ./levels { Water }
import ./making/design { Design }
import ./modes { Mode, Mover, last_choice }
import ./pearls { Reward }
import ./rules/draft { Draft }
import ./rules/game { Game }
import ./rules/history { History }
import ./rules/ledges { Ledge }
import ./rules/review { LineKind, Review }
import ./rules/survey { Survey }
import ./sitting { Sitting }
import ./venue { Venue }

// The page waits this long before it moves, so that the move before can be seen.
const pause = 900ms

var current = Sitting(:level(:nursery), :octopus, :warm)

// The page makes no move while a cave is being drawn.
var is_paused = false

pub live venue: Venue = @current.venue
pub live design: Design = @venue.design()
pub live mode: Mode = @current.mode
pub live water: Water = @current.water
live record: History = @current.record
pub live plan: Draft = @current.plan
pub live solved: Frozen<Survey>? = @current.solved
pub live under_review: Review? = @current.under_review

pub live position: Game = @record.now()
pub live turn: Mover = @current.turn()
pub live is_replying: Bool = @current.is_replying()
pub live reward: Reward? = pearls.reward_for(@current)
pub live can_review: Bool = @current.can_review()
pub live undo_step: Int? = last_choice(@mode, @record)

task solve {
  restart on @venue, @water

  start = @venue.start(@water)
  found = await background.run(() => Survey(start.cave, start.season))
  @current.learn(Frozen.of(found))
}

task take_turn {
  run while @turn == :page and @solved is not none and not @is_paused
  restart on @record

  await sleep(pause)
  @current.take_turn(Random.below(1000))
}

pub fn set_paused(should_pause: Bool) { @is_paused = should_pause }

// Begins a game with another setup, asking first if that would throw away someone's moves.
pub action choose(next_venue: Venue, next_mode: Mode, wanted: Water) {
  skip if running

  if (next_venue, next_mode, next_mode.water else wanted) == (@venue, @mode, @water) { return }
  if await may_abandon() { @current.choose(next_venue, next_mode, wanted) }
}

pub action start_over() {
  skip if running

  if await may_abandon() { @current.start_over() }
}

// Begins a new season without asking, for a caller that has asked `may_abandon`.
pub fn move_to(next_venue: Venue) { @current.choose(next_venue, @mode, @water) }

pub fn may_abandon() -> Bool {
  if @undo_step is none or @position.is_over() { return true }
  await dialog.confirm("Leave this season unfinished?", accept: "Leave", decline: "Keep playing")
}

pub fn tap(ledge: Ledge) { play(sitting => sitting.tap(ledge)) }

pub fn confirm_reply() { play(sitting => sitting.confirm_reply()) }

// Only the winning move is rewarded, so a pearl that was refused has to be won again.
fn play(make_move: pure fn(edit Sitting)) {
  if @position.is_over() { return }
  make_move(edit @current)
  if @current.earns_pearl() { pearls.award(@current) }
}

pub fn drag(from: Ledge, to: Ledge) { @current.drag(from, to) }

pub fn suggest_reply() { @current.suggest_reply() }

pub fn clear_reply() { @current.clear_reply() }

pub fn undo() { @current.undo() }

pub fn open_review() { @current.open_review() }

pub fn close_review() { @current.close_review() }

pub action retry(kind: LineKind, step: Int) {
  skip if running

  if @current.retry(kind, step) { return }
  question = "Retry, and lose moves that were played?"
  if await dialog.confirm(question, accept: "Retry", decline: "Keep the game") {
    _ = @current.retry(kind, step, has_consent: true)
  }
}
