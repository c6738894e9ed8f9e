// Playing by keyboard.
import widgets/shortcuts { Command, Listener }
import ./party { Prop }
import ./play/planning
import ./play/rehearsing
import ./play/replaying
import ./play/undoing
import ./ring { Chair, all_chairs }

pub type Order =
  | chair(Chair)
  | prop(Prop)
  | go_ahead
  | rehearse
  | replay
  | next
  | back
  | cancel
  | undo
  | hint

pub const commands: List<Command<Order>> = [
  Command { id: :prop(:sherry), label: "Pick up the sherry", keys: "s" },
  Command { id: :prop(:cat), label: "Pick up the cat", keys: "c" },
  Command { id: :prop(:trifle), label: "Pick up the trifle", keys: "t" },
  Command { id: :go_ahead, label: "Lights out, or Try it", keys: "l" },
  Command { id: :rehearse, label: "Rehearse", keys: "e" },
  Command { id: :undo, label: "Undo", keys: "u" },
  Command { id: :hint, label: "Hint", keys: "h" },
  Command { id: :replay, label: "Replay", keys: "r" },
  Command { id: :next, label: "Next in a replay", keys: "right" },
  Command { id: :back, label: "Back in a replay", keys: "left" },
  Command { id: :cancel, label: "Never mind", keys: "escape" },
]

// These are kept apart because the help covers all eight in one sentence.
const chair_commands: List<Command<Order>> = all_chairs.map(chair => {
  Command { id: Order.chair(chair), label: "Chair {chair + 1}", keys: "{chair + 1}" }
})

var listener = Listener()

pub fn press(event: KeyEvent) {
  order = @listener.press(event, commands + chair_commands) else return

  // A held key acts once, apart from the arrows, which go on through a replay.
  if event.repeat and order != :next and order != :back { return }
  match order {
    :chair(chair) => planning.choose_chair(chair)
    :prop(prop) => planning.pick_up(prop)
    :go_ahead => planning.go_ahead()
    :rehearse => rehearsing.open()
    :replay => replaying.start_latest()
    :next => replaying.next()
    :back => replaying.back()
    :cancel => undoing.cancel()
    :undo => undoing.undo()
    :hint => planning.ask_for_hint()
  }
}
