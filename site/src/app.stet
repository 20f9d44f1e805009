import ./game
import ./story/scene { Contact }
import ./views/desk { Desk }

view Page() {
  if game.current is some(week) {
    <Desk week={week}/>
  } else {
    <main class="flow">
      <h1>"Suggested Replies Only"</h1>
      for contact in Contact.all {
        <button on.click={game.start_over(contact)}>"Play for {contact.title}"</button>
      }
    </main>
  }
}
