import ./levels { Water }
import ./rules/game { Phase }
import ./rules/history { History }

// Which sides people play. Someone who plays alone always gets the water that their side can win
// in.
pub table Mode | label: Str    | water: Water? {
  octopus      | "Octopus"     | :warm
  crab         | "Crab"        | :cold
  both         | "Two players" | none
  watch        | "Watch"       | none
}

pub type Mover = person | page | nobody

pub table mover(mode: Mode, phase: Phase) -> Mover {
  _                 | :hatched or :robbed(_) => :nobody
  :crab or :both    | :prowling              => :person
  :octopus or :both | :raided(_) or :tiring  => :person
  _                 | _                      => :page
}

// The latest step at which a person made a move.
pub fn last_choice(mode: Mode, record: History) -> Int? {
  record.positions[..record.moves.size].find_last_where(
    position => mover(mode, position.phase) == :person
  )
}

pub table has_beaten_the_page(mode: Mode, phase: Phase) -> Bool {
  :octopus | :hatched   => true
  :crab    | :robbed(_) => true
  _        | _          => false
}
