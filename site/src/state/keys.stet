// Keyboard shortcuts, for getting through a long list of proposals.
import widgets/shortcuts { Command }
import ./review

type Shortcut = accept | reject | postpone | undo

var listener = shortcuts.Listener()

const answers: List<Command<Shortcut>> = [
  Command { id: :accept, label: "Same person", keys: "y" },
  Command { id: :reject, label: "Different people", keys: "n" },
  Command { id: :postpone, label: "Later", keys: "l" },
]

const always: List<Command<Shortcut>> = [Command { id: :undo, label: "Undo", keys: "u" }]

pub fn press(key: KeyEvent) {
  if key.repeat { return }

  // A key can answer only a question that's on the screen.
  commands = if review.is_asking { answers + always } else { always }
  match @listener.press(key, commands) else return {
    :accept => review.accept()
    :reject => review.reject()
    :postpone => review.postpone()
    :undo => review.undo_last()
  }
}
