import ./game
import ./views/desk { Desk }
import ./views/welcome { Welcome }

view Page() {
  if game.current is some(week) { <Desk week={week}/> } else { <Welcome/> }
}
