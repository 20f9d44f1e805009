import icons { Icon }
import ../game
import ../rules/sentence { Sentence }
import ../rules/week { Week }
import ./habit { Phrases }
import ./snapshot { Snapshot }

pub view Conversation(week: Week) {
  live lines = game.arrived_lines(week)

  <div
    id="messages"
    class="scroller"
    tabindex="0"
    role="log"
    aria-label="Messages with {game.open_chat.title}"
  >
    <div class="lines">
      for at, line in @lines key at {
        match line {
          :heading(day) => <h3>{day.title}</h3>
          :theirs(text) => <p class="bubble theirs">
            <Sender name={game.open_chat.title}/><span class="content">{text}</span>
          </p>
          :photo(photo) => {
            <Sender name={game.open_chat.title}/><Snapshot photo={photo}/>
          }
          :mine(answer) => <Mine answer={answer}/>
        }
      }
      if game.is_typing {
        <div class="typing" aria-hidden="true"><i></i><i></i><i></i></div>
      }
    </div>
  </div>
}

// On the screen, a line's side and color say who sent it.
view Sender(name: Str) {
  <span class="sr-only sender">"{name}: "</span>
}

// The button lies over the words, and not round them. If they were drawn again whenever it came or
// went, a screen reader would read them out as a new message. Its name has them too, so its own
// arrival isn't announced.
view Mine(answer: Sentence) {
  <p class="bubble mine">
    <Sender name="You"/>
    <span class="content"><Phrases draft={answer.phrases}/></span>
    if game.reusable.has(answer.phrases) {
      <button
        class="plain reuse"
        aria-label="Say it again: {answer.text()}"
        aria-live="off"
        on.click={game.reuse(answer.phrases)}
      >
        <span class="reuse-mark" title="Say it again"><Icon name={icons.repeat}/></span>
      </button>
    }
  </p>
}
