// Holds the game that's being played, and does all that needs a wait, a question or the storage.
import widgets/dialog
import ./background
import ./levels { Level, Water }
import ./making/design { Design }
import ./making/playable { Playable }
import ./modes { Mode, Mover, last_choice }
import ./pearls
import ./rules/draft { Draft }
import ./rules/game { Game }
import ./rules/history { History }
import ./rules/ledges { Ledge }
import ./rules/review { LineKind, Review }
import ./rules/survey { Survey }
import ./saved_caves
import ./sitting { Sitting }
import ./venue { Venue }

// The page waits this long before it moves, so that the move before can be seen.
const pause = 900ms

var current = Sitting(:level(:nursery), :octopus, :warm)

// The page makes no move while a cave is being drawn.
var is_paused = false

pub live venue: Venue = @current.venue
pub live design: Design = @venue.design()
pub live mode: Mode = @current.mode
pub live water: Water = @current.water
live record: History = @current.record
pub live plan: Draft = @current.plan
pub live solved: Frozen<Survey>? = @current.solved
pub live under_review: Review? = @current.under_review

pub live position: Game = @record.now()
pub live turn: Mover = @current.turn()
pub live is_replying: Bool = @current.is_replying()
pub live is_won: Bool = @current.is_won()
pub live earns_pearl: Bool = @current.earns_pearl()
pub live can_review: Bool = @current.can_review()
pub live undo_step: Int? = last_choice(@mode, @record)

task solve {
  restart on @venue, @water

  start = @venue.start(@water)
  found = await background.run(() => Survey(start.cave, start.season))
  @current.learn(Frozen.of(found))
}

task take_turn {
  run while @turn == :page and @solved is not none and not @is_paused
  restart on @record

  await sleep(pause)
  @current.take_turn(Random.below(1000))
}

pub fn set_paused(should_pause: Bool) { @is_paused = should_pause }

// Begins a game with another setup, asking first if that would throw away someone's moves.
pub action choose(next_venue: Venue, next_mode: Mode, wanted: Water) {
  skip if running

  if (next_venue, next_mode, next_mode.water else wanted) == (@venue, @mode, @water) { return }
  if await may_abandon() { @current.choose(next_venue, next_mode, wanted) }
}

pub fn open_level(level: Level) {
  open_saved.stop()
  choose(:level(level), @mode, @water)
}

// A saved cave can't be played until its season has been worked out. `shared` is the cave that an
// address holds, if that's what opened it.
pub action open_saved(id: Int, shared: Design? = none) {
  restart if running

  // It may be changed or deleted during the wait.
  while to_open(id, shared) is some(wanted) {
    cave = await saved_caves.with_season(copy wanted)
    if to_open(id, shared) == cave.design { return choose(:made(id, cave), @mode, @water) }
  }
}

// An address plays its own cave, however the saved one has changed. Neither plays once it's
// deleted.
fn to_open(id: Int, shared: Design?) -> Design? {
  saved = try saved_caves.shelf.design(id)
  shared else saved
}

pub action start_over() {
  skip if running

  if await may_abandon() { @current.start_over() }
}

// A change to the cave that's being played begins a new season there. Returns its id, or none,
// with nothing changed, if that's declined or the cave can't be stored.
pub fn save_cave(id: Int?, cave: Playable) -> Int? {
  begins_anew = id is not none and @venue.saved_id() == id and @design != cave.design
  if begins_anew and not await may_abandon() { return none }
  saved_id = try saved_caves.save(id, cave)
  if begins_anew { @current.choose(:made(saved_id, cave), @mode, @water) }
  saved_id
}

// Deleting the cave that's being played goes to the first one.
pub action delete_cave(id: Int, name: Text) {
  skip if running

  if not await dialog.confirm(
    "Delete “{name}”?",
    detail: "Its pearls go with it.",
    accept: "Delete",
    decline: "Keep it",
    is_destructive: true,
  ) {
    return
  }

  if @venue.saved_id() == id and not await may_abandon() { return }
  if saved_caves.delete(id) and @venue.saved_id() == id {
    @current.choose(:level(:nursery), @mode, @water)
  }
}

fn may_abandon() -> Bool {
  if @undo_step is none or @position.is_over() { return true }
  await dialog.confirm("Leave this season unfinished?", accept: "Leave", decline: "Keep playing")
}

pub fn tap(ledge: Ledge) { play(sitting => sitting.tap(ledge)) }

pub fn confirm_reply() { play(sitting => sitting.confirm_reply()) }

// Only the winning move is rewarded, so a pearl that was refused has to be won again.
fn play(make_move: pure fn(edit Sitting)) {
  if @position.is_over() { return }
  make_move(edit @current)
  if @current.earns_pearl() { pearls.award(@current) }
}

pub fn drag(from: Ledge, to: Ledge) { @current.drag(from, to) }

pub fn suggest_reply() { @current.suggest_reply() }

pub fn clear_reply() { @current.clear_reply() }

pub fn undo() { @current.undo() }

pub fn open_review() { @current.open_review() }

pub fn close_review() { @current.close_review() }

pub action retry(kind: LineKind, step: Int) {
  skip if running

  if @current.retry(kind, step) { return }
  question = "Retry, and lose moves that were played?"
  if await dialog.confirm(question, accept: "Retry", decline: "Keep the game") {
    _ = @current.retry(kind, step, has_consent: true)
  }
}
