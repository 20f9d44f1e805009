import widgets/dialog
import ./game
import ./rules/sunday
import ./saving
import ./views/desk { Desk }
import ./views/ending { Ending }
import ./views/notices { Notices }
import ./views/welcome { Welcome }

// A week is only cut short once the player has said yes to that, and there's no other way to save.
claim before saving.save(change) {
  if change.needs_a_yes() { dialog.confirm returned true }
}

claim never uses Storage.set except [saving.save]

view Page() {
  <Notices/>
  match saving.current {
    none => <Welcome/>
    some(week) => if game.shows_ending and sunday.outcome(week) is some(outcome) {
      <Ending week={week} outcome={outcome}/>
    } else {
      <Desk week={week}/>
    }
  }
}
