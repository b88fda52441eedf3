// One ledge of the board, with its egg. It's a button.
import ../rules/game { Game, Phase }
import ../rules/ledges { Ledge, Ledges, letter }
import ./creatures { Egg, Hatchling }

// What a tap was made with. A pointer is a mouse or a finger.
pub type Device = pointer | keyboard

pub table Cover | label: Str {
  held          | "held by an arm"
  bare          | "bare"
  exposed       | "out of reach"
}

pub fn cover_of(game: Game, formation: Ledges, ledge: Ledge) -> Cover {
  if formation.has(ledge) { return :held }

  // A gap does no harm once there's no raid left to come.
  if game.night == game.season.nights and game.phase is :raided(_) | :hatched { return :bare }
  if game.cave.gaps(formation).has(ledge) { :exposed } else { :bare }
}

pub view Perch(
  ledge: Ledge,
  phase: Phase,
  cover: Cover,
  is_invited: Bool,
  is_starred: Bool,
  is_chosen: Bool,
  // The first word of its id, which tells the editor's ledges from the game's.
  name: Literal = "ledge",
  ...g,
) {
  live is_raided = phase == :raided(ledge)

  <g
    id="{name}-{letter(ledge)}"
    class="ledge cover-{cover.name}"
    class.raided={@is_raided}
    class.invited={is_invited}
    class.starred={is_starred}
    role="button"
    tabindex="0"
    aria-label="Ledge {letter(ledge)}, {cover.label}{if @is_raided { ", raided" } else { "" }}"
    aria-pressed={is_chosen}
    ...
  >
    <circle class="halo" r="56"/>
    <circle class="shelf" r="33"/>
    if phase == :hatched {
      <Hatchling/>
    } else if phase != :robbed(ledge) {
      <Egg/>
    }
    <text y={if phase == :hatched { 21 } else { 11 }} class.alone={phase == :robbed(ledge)}>
      {letter(ledge)}
    </text>
    if is_starred {
      <path class="star" d="M38-60l6 16l16 6l-16 6l-6 16l-6-16l-16-6l16-6z"/>
    }
  </g>
}
