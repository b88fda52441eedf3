import widgets/shortcuts { Command }
import ./making/easel { Easel, Tool }
import ./rules/ledges { Ledge, letter }

// How far an arrow key moves a ledge.
const stride = 10

pub type EditorOrder = tap(Ledge) | take_up(Tool) | add | place_arms | nudge(right: Int, down: Int)

pub const commands: List<Command<EditorOrder>> = [
  Command { id: EditorOrder.take_up(:ledges), label: "Move ledges", keys: "1" },
  Command { id: EditorOrder.take_up(:links), label: "Link and unlink", keys: "2" },
  Command { id: EditorOrder.take_up(:arms), label: "Place arms", keys: "3" },
  Command { id: EditorOrder.take_up(:eraser), label: "Remove ledges", keys: "4" },
  Command { id: EditorOrder.add, label: "Add a ledge", keys: "5" },
  Command { id: EditorOrder.place_arms, label: "Best opening", keys: "s" },
]

const arrows: List<Command<EditorOrder>> = [
  Command { id: EditorOrder.nudge(-stride, 0), label: "Left", keys: "left" },
  Command { id: EditorOrder.nudge(stride, 0), label: "Right", keys: "right" },
  Command { id: EditorOrder.nudge(0, -stride), label: "Up", keys: "up" },
  Command { id: EditorOrder.nudge(0, stride), label: "Down", keys: "down" },
]

// With no ledge chosen, the arrows are left to scroll the page.
pub fn commands_for(easel: Easel) -> List<Command<EditorOrder>> {
  taps: List<Command<EditorOrder>> = easel.design.cave.ledges.list().map(ledge => Command {
    id: EditorOrder.tap(ledge),
    label: "Tap {letter(ledge)}",
    keys: letter(ledge).lower_ascii(),
  })

  if easel.chosen is none { commands + taps } else { commands + taps + arrows }
}

// Only an arrow acts again while it's held down.
pub fn obey(edit easel: Easel, order: EditorOrder, is_repeat: Bool) {
  match order {
    :nudge(right, down) => easel.nudge(right, down)
    _ if is_repeat => {}
    :tap(ledge) => easel.tap(ledge)
    :take_up(tool) => easel.take_up(tool)
    :add => easel.add_ledge()
    :place_arms => easel.place_arms()
  }
}
