// One ledge of the board, with its egg. It's a button.
import ../rules/game { Phase }
import ../rules/ledges { Ledge, Ledges, letter }
import ./creatures { Egg, Hatchling }
import ./grip { dragging }
import ./layout { disc_radius }

// What a tap was made with. A pointer is a mouse or a finger.
pub type Device = pointer | keyboard

pub table Cover | label: Str {
  held          | "held by an arm"
  bare          | "bare"
  exposed       | "out of reach"
}

pub fn cover_of(ledge: Ledge, held: Ledges, exposed: Ledges) -> Cover {
  if held.has(ledge) { :held } else if exposed.has(ledge) { :exposed } else { :bare }
}

pub view Perch(
  ledge: Ledge,
  phase: Phase,
  cover: Cover,
  is_invited: Bool,
  is_starred: Bool,
  is_chosen: Bool,
  hand: dragging,
  // Whether a drag can begin here.
  can_grab: Bool,
  // The first word of its id, which tells the editor's ledges from the game's.
  name: Literal = "ledge",
  on.tap: Device,
  ...g,
) {
  live is_raided = phase == :raided(ledge)

  // The empty on.pointermove makes Stet follow a pointer that was pressed here even outside the
  // drawing. Its moves bubble up to the board.
  <g
    id="{name}-{letter(ledge)}"
    class="ledge cover-{cover.name}"
    class.raided={@is_raided}
    class.invited={is_invited}
    class.starred={is_starred}
    role="button"
    tabindex="0"
    aria-label="Ledge {letter(ledge)}, {cover.label}{if @is_raided { ", raided" } else { "" }}"
    aria-pressed={is_chosen}
    on.pointerdown={
      hand.press()
      if can_grab { hand.grab(ledge, event) }
    }
    on.pointermove={}
    on.click={if hand.click() { on.tap(:pointer) }}
    on.keydown.enter={if not event.repeat { on.tap(:keyboard) }}
    on.keydown.space.prevent={if not event.repeat { on.tap(:keyboard) }}
    ...
  >
    <circle class="halo" r="56"/>
    <circle class="disc" r={disc_radius}/>
    if phase == :hatched {
      <Hatchling/>
    } else if phase != :robbed(ledge) {
      <Egg/>
    }
    <text y={if phase == :hatched { 21 } else { 11 }} class.alone={phase == :robbed(ledge)}>
      {letter(ledge)}
    </text>
    if is_starred {
      <path class="star" d="M38-60l6 16l16 6l-16 6l-6 16l-6-16l-16-6l16-6z"/>
    }
  </g>
}
