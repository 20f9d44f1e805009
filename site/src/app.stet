import widgets/dialog
import ./game
import ./rules/sunday
import ./views/desk { Desk }
import ./views/ending { Ending }
import ./views/welcome { Welcome }

// Messages are only unsent once the player has said yes to that.
claim before game.rewind(_) { dialog.confirm returned true }

view Page() {
  match game.current {
    none => <Welcome/>
    some(week) => if game.shows_ending and sunday.outcome(week) is some(outcome) {
      <Ending week={week} outcome={outcome}/>
    } else {
      <Desk week={week}/>
    }
  }
}
