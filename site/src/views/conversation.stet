import ../game
import ../rules/week { Week }
import ./habit { Phrases }
import ./snapshot { Snapshot }

pub view Conversation(week: Week) {
  live lines = game.arrived_lines(week)

  <div
    id="messages"
    class="scroller"
    tabindex="0"
    role="log"
    aria-label="Messages with {game.open_chat.title}"
  >
    <div class="lines">
      for at, line in @lines key at {
        match line {
          :heading(day) => <h3>{day.title}</h3>
          :theirs(text) => <p class="bubble theirs">{text}</p>
          :photo(photo) => <Snapshot photo={photo}/>
          :mine(answer) => <p class="bubble mine"><Phrases draft={answer.phrases}/></p>
        }
      }
      if game.is_typing {
        <div class="typing" aria-hidden="true"><i></i><i></i><i></i></div>
      }
    </div>
  </div>
}
