// The keyboard's shortcuts.
import widgets/shortcuts { Command }
import ./play
import ./rules/ladybugs { Move }

pub type Order = make(Move) | undo | restart | hint

// The letters A and V look like the two pinches' triangles.
pub const all: List<Command<Order>> = [
  Command { id: Order.make(:pinch(:up)), label: "Pinch the ▲ corners", keys: "a" },
  Command { id: Order.make(:pinch(:down)), label: "Pinch the ▼ corners", keys: "v" },
  Command { id: Order.make(:turn_over), label: "Turn over", keys: "t" },
  Command { id: Order.undo, label: "Undo", keys: "z" },
  Command { id: Order.restart, label: "Restart", keys: "shift+r" },
  Command { id: Order.hint, label: "Hint", keys: "h" },
]

var listener = shortcuts.Listener()

pub fn hear(event: KeyEvent) {
  // A key that's held down would run up the count of moves.
  if event.repeat { return }
  order = @listener.press(event, all) else return
  match order {
    :make(move) => play.make(move)
    :undo => play.undo()
    :restart => play.restart()
    :hint => play.hint()
  }
}
