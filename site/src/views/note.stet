// The sticky note with Sunday's sentence, and how near each of its phrases is to the bar.
import icons { Icon }
import ../game
import ../rules/sunday { Standing }
import ../story/scene { Contact }
import ./habit { HabitDot }

table tip(contact: Contact) -> Str {
  :boss       => "“I'm not” is always on offer when someone asks how you are, and it's Firm too."
  :mom        => "“I admit” is always on offer when someone wants an explanation, and it's Heartfelt too."
  :sweetheart => "Flirting helps the first phrase, but too much of it will bury the third."
}

pub view StickyNote(contact: Contact) {
  live forecast = sunday.note(contact).forecast(game.said)
  live missing = @forecast.count(standing => not standing.is_suggested())

  <section class="note sticky">
    <h2>"On Sunday, tell {contact.title}:"</h2>
    <ol>
      for standing in @forecast key standing.phrase { <NoteLine standing={standing}/> }
    </ol>
    <p class="summary" role="status">
      if @missing == 0 {
        "If it were Sunday now, you could say it. Keep it that way."
      } else {
        "If it were Sunday now, {@missing.with_noun("phrase", "phrases")} would be crowded out. Send them, or their color, in any chat."
      }
    </p>
    <details><summary>"Stuck?"</summary>{tip(contact)}</details>
  </section>
}

view NoteLine(standing: Standing) {
  <li class="habit-{standing.phrase.habit.name}" class.ready={standing.is_suggested()}>
    <HabitDot habit={standing.phrase.habit}/>
    <span class="words">{standing.phrase.words}</span>
    <span class="standing">
      if standing.is_suggested() {
        <Icon name={icons.check}/>"ready"
      } else {
        "{standing.shortfall.with_noun("point", "points")} short"
      }
    </span>
  </li>
}
