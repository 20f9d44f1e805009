import icons { Icon }
import widgets/dialog
import widgets/menus
import ../game
import ../rules/week { Week }
import ../story/scene { Day }

pub view Toolbar(week: Week) {
  <div class="toolbar">
    <menus.Menu class="ghost" aria-label="Go back">
      view label() {
        <Icon name={icons.rotate_ccw}/><span class="wide-only">"Go back"</span>
      }
      for day in Day.all[1..=Int(week.day)] {
        <menus.MenuItem on.click={ask_to_rewind(day)}>"To {day.title} morning"</menus.MenuItem>
      }
      <menus.MenuItem on.click={ask_to_start_over()}>"Choose another sentence"</menus.MenuItem>
    </menus.Menu>
  </div>
}

action ask_to_rewind(morning: Day) {
  skip if running

  detail = "Everything that you've sent since then is unsent, and the phone forgets it."
  if await dialog.confirm(
    "Go back to {morning.title} morning?",
    detail: detail,
    accept: "Unsend it all",
  ) {
    game.rewind(morning)
  }
}

action ask_to_start_over() {
  skip if running

  if await dialog.confirm(
    "Give up this week?",
    detail: "Its messages will be lost.",
    accept: "Give it up",
  ) {
    game.start_over(none)
  }
}
