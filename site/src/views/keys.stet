// Playing from a real keyboard, on which the letters are just as dead.
import widgets/shortcuts { Command }
import widgets/toasts
import ../game

pub type Shortcut = tap(Int) | delete

pub const commands: List<Command<Shortcut>> = [
  Command { id: :tap(0), label: "Take the first suggestion", keys: "1" },
  Command { id: :tap(1), label: "Take the second", keys: "2" },
  Command { id: :tap(2), label: "Take the third", keys: "3" },
  Command { id: :delete, label: "Delete the last phrase", keys: "backspace" },
]

var listener = shortcuts.Listener()

pub fn press(key: KeyEvent) {
  match @listener.press(key, commands) {
    some(:tap(position)) => game.tap(position)
    some(:delete) => game.delete()
    none => if is_letter(key) { mourn_keyboard() }
  }
}

// Enter isn't among the commands, which would take it away from the buttons.
pub fn press_enter() {
  controls = Window.find("button, summary, [role=menu]", "id")
  if game.can_send and not controls.any(((_, has_focus)) => has_focus) { game.send() }
}

fn is_letter(key: KeyEvent) -> Bool {
  key.key.size == 1
    and key.key[0] is 'a'..='z' | 'A'..='Z'
    and not (key.ctrl or key.meta or key.alt)
}

// It waits for the toast to go, so that someone who types a whole word is told only once.
pub action mourn_keyboard() {
  skip if running

  toasts.show("The keyboard is full of soup. Tap a suggestion, or press 1, 2 or 3.", duration: 4s)
  await sleep(4s)
}
