// The game that's being played.
import ./levels { Level }
import ./rules/draft { Draft }
import ./rules/game { Game, Move }
import ./rules/history { History }
import ./rules/ledges { Ledge }

pub var level = Level.nursery
pub var record = History(Level.nursery.start(:warm))
pub var plan = Draft()

pub live position: Game = @record.now()
pub live undo_step: Int? = if @record.moves.is_empty() { none } else { @record.moves.size - 1 }

pub fn tap(ledge: Ledge) {
  match @position.phase {
    :prowling => if not @position.formation.has(ledge) { play(:raid(ledge)) }
    :raided(_) => @plan.tap(@position, ledge)
    :tiring => if @position.formation.has(ledge) { play(:rest(ledge)) }
    :hatched | :robbed(_) => {}
  }
}

pub fn confirm_reply() {
  if @plan.is_ready(@position) { play(:reply(@plan.reply)) }
}

pub fn clear_reply() { @plan = Draft() }

pub fn undo() {
  if @undo_step is some(step) { resume(@record.up_to(step)) }
}

pub fn start_over() { resume(@record.up_to(0)) }

// Replaces the game, and plays on from the end of this one.
pub fn resume(line: History) {
  @record = line
  clear_reply()
}

fn play(move: Move) {
  @record.add(move)
  clear_reply()
}
