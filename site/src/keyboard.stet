import widgets/shortcuts { Command }
import ./rules/ledges { Ledge, letter }
import ./session

pub type Order = tap(Ledge) | hold | reset | suggest | undo | review

pub const commands: List<Command<Order>> = [
  Command { id: Order.hold, label: "Hold here", keys: "shift+enter" },
  Command { id: Order.reset, label: "Reset the reply", keys: "escape" },
  Command { id: Order.suggest, label: "Suggest a reply", keys: "s" },
  Command { id: Order.undo, label: "Undo", keys: "z" },
  Command { id: Order.review, label: "Review", keys: "r" },
]

var listener = shortcuts.Listener()

live ledge_commands: List<Command<Order>> = session.position.cave.ledges.list()
  .map(ledge => Command {
    id: Order.tap(ledge),
    label: "Tap {letter(ledge)}",
    keys: letter(ledge).lower_ascii(),
  })

pub fn press(key: KeyEvent) {
  // The game isn't on screen during a review, so a key mustn't change it.
  if session.under_review is not none { return }
  order = @listener.press(key, commands + @ledge_commands) else return

  // A key that's held down acts once, since by its first repeat it may be the other side's turn.
  if key.repeat { return }
  match order {
    :tap(ledge) => session.tap(ledge)
    :hold => session.confirm_reply()
    :reset => session.clear_reply()
    :suggest => session.suggest_reply()
    :undo => session.undo()
    :review => session.open_review()
  }
}
