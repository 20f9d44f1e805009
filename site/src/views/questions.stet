// What the player is asked before any message is unsent.
import widgets/dialog
import ../game
import ../rules/week { Week }
import ../story/scene { Day }

// A screen that can ask one of these has to draw this.
pub view Questions(week: Week) {
  // Another tab can change the week while a question is open, and a yes would then unsend messages
  // that it wasn't asked about.
  task withdraw_questions {
    restart on week

    ask_to_go_back.stop()
    ask_to_give_up.stop()
  }

  <dialog.ConfirmDialog/>
}

pub action ask_to_go_back(morning: Day) {
  skip if running

  detail = "Everything that you've sent since then is unsent, and the phone forgets it."
  if await dialog.confirm(
    "Go back to {morning.title} morning?",
    detail: detail,
    accept: "Unsend it all",
  ) {
    game.go_back(morning)
  }
}

pub action ask_to_give_up() {
  skip if running

  if await dialog.confirm(
    "Give up this week?",
    detail: "Its messages will be lost.",
    accept: "Give it up",
  ) {
    game.give_up()
  }
}
