// The last screen: what was said on Sunday, and what came of it.
import icons { Icon }
import ../game
import ../rules/grammar { Question }
import ../rules/ranking
import ../rules/share
import ../rules/sunday { Outcome, Star, Verdict }
import ../rules/week { Week }
import ../story/epilogue
import ../story/mood
import ../story/scene { Contact }
import ./habit { Phrases }
import ./mornings { Mornings }
import ./portrait { Portrait }
import ./quilt { Quilt, Strengths }

table headline(verdict: Verdict) -> Str {
  :word_for_word  => "You said it."
  :in_other_words => "You said it, more or less."
  :unsaid         => "That's not what you meant."
}

// Questions to put to the phone, to hear what it would say without you.
const interview: List<(Text, Question)> = [
  ("Can you do me a favor?", :favor),
  ("How are you?", :check_in),
  ("What have you done?", :reproach),
]

pub view Ending(week: Week, outcome: Outcome) {
  <main class="ending">
    <Result week={week} outcome={outcome}/>
    <div class="afterward">
      <section class="panel">
        <h2>"Meanwhile"</h2>
        for contact in Contact.all.filter(other => other != week.important) {
          <p class="meanwhile">
            <Portrait contact={contact} mood={mood.of(week.thread(contact))}/>
            <span>{epilogue.after_week(contact, outcome.strained.has(contact))}</span>
          </p>
        }
      </section>
      <section class="panel">
        <h2>"Your week in habits"</h2>
        <Quilt week={week}/>
        <Strengths week={week}/>
      </section>
      <Impression/>
    </div>
    <Mornings week={week}/>
  </main>
}

view Result(week: Week, outcome: Outcome) {
  var copy_notice = ""
  var has_settled = false

  // The second half of a double click could otherwise land on the button that clears the week.
  task settle {
    await sleep(600ms)
    @has_settled = true
  }

  action copy_summary() {
    skip if running

    is_copied = await Clipboard.write(share.summary(week, outcome))
    @copy_notice = if is_copied {
      "Copied. Paste it to a friend."
    } else {
      "This browser wouldn't copy it."
    }
  }

  contact = week.important
  was_said = outcome.has_earned(:said_it)

  <section class="result">
    <Portrait contact={contact} mood={mood.of(week.thread(contact))}/>
    <h1 tabindex="-1" autofocus>{headline(outcome.verdict)}</h1>
    <p class="last-words"><Phrases draft={outcome.answer.phrases}/></p>
    if outcome.verdict != :word_for_word {
      <p class="meant">"The note said: " <Phrases draft={sunday.note(contact).phrases}/></p>
    }
    <p class="epilogue">
      {epilogue.after_sunday(contact, was_said, outcome.strained.has(contact))}
    </p>
    <ul class="stars">
      for star in Star.all {
        is_earned = outcome.has_earned(star)
        <li class.earned={is_earned}>
          <Icon name={icons.star}/>
          if not is_earned { <span class="sr-only">"Not earned: "</span> }
          {star.label}
        </li>
      }
    </ul>
    <div class="row">
      <button class="primary" disabled={not @has_settled} on.click={game.put_away()}>
        "Live another week"
      </button>
      <button on.click={game.show_ending(false)}>"Reread the chats"</button>
      <button on.click={copy_summary()}><Icon name={icons.copy_icon}/>"Copy my week"</button>
    </div>
    <p class="aside" role="status">{@copy_notice}</p>
  </section>
}

view Impression() {
  <section class="panel">
    <h2>"Your phone's impression of you"</h2>
    <dl>
      for (asked, question) in interview key asked {
        <dt>{asked}</dt>
        <dd><Phrases draft={ranking.autopilot(game.said, question)}/></dd>
      }
    </dl>
  </section>
}
