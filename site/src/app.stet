import ./game
import ./rules/sunday
import ./views/desk { Desk }
import ./views/ending { Ending }
import ./views/welcome { Welcome }

view Page() {
  match game.current {
    none => <Welcome/>
    some(week) => if game.shows_ending and sunday.outcome(week) is some(outcome) {
      <Ending week={week} outcome={outcome}/>
    } else {
      <Desk week={week}/>
    }
  }
}
