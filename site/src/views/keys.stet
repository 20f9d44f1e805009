// Playing from a real keyboard, on which the letters are just as dead.
import widgets/shortcuts { Command }
import widgets/toasts
import ../game

pub type Shortcut = tap(Int) | delete

pub const commands: List<Command<Shortcut>> = [
  Command { id: :tap(0), label: "Take the first suggestion", keys: "1" },
  Command { id: :tap(1), label: "Take the second", keys: "2" },
  Command { id: :tap(2), label: "Take the third", keys: "3" },
  Command { id: :delete, label: "Delete the last phrase", keys: "backspace" },
]

var listener = shortcuts.Listener()

pub fn press(key: KeyEvent) {
  // This isn't among the commands, which would take Enter away from the buttons.
  if key.key == "Enter" and game.can_send and not is_on_a_control() { game.send() }

  match @listener.press(key, commands) {
    some(:tap(position)) => game.tap(position)
    some(:delete) => game.delete()
    none => if is_letter(key) { mourn_keyboard() }
  }
}

fn is_on_a_control() -> Bool {
  Window.find("button, summary, [role=menu]", "id").any(((_, has_focus)) => has_focus)
}

fn is_letter(key: KeyEvent) -> Bool {
  key.key.size == 1
    and key.key[0] is 'a'..='z' | 'A'..='Z'
    and not (key.ctrl or key.meta or key.alt)
}

// It waits for the toast to go, so that someone who types a whole word is told only once.
pub action mourn_keyboard() {
  skip if running

  toasts.show("The keyboard is full of soup. Tap a suggestion, or press 1, 2 or 3.", duration: 4s)
  await sleep(4s)
}
