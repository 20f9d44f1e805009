// The sticky note with Sunday's sentence, and how near each of its phrases is to the bar.
import icons { Icon }
import ../game
import ../rules/outlook
import ../rules/preview { Shift }
import ../rules/sunday { Standing }
import ../rules/week { Week }
import ../story/scene { Contact }
import ./habit { HabitDot }
import ./wording { briefly_short, points_short }

table tip(contact: Contact) -> Str {
  :boss       => "“I'm not” is always on offer when someone asks how you are, and it's Firm too."
  :mom        => "However a dodge begins, it can always end on something Heartfelt."
  :sweetheart => "Flirting helps the first phrase, but too much of it will bury the third."
}

fn summary(week: Week, missing: Int, is_lost: Bool) -> Text {
  if week.is_over() {
    return if is_lost {
      "It went unsaid. Go back to an earlier morning to try again."
    } else {
      "It's been said, one way or another."
    }
  }

  if is_lost {
    return "There's no way left to say it this week. Go back to an earlier morning, or see it through."
  }

  phrases = missing.with_noun("phrase", "phrases")
  if week.stage() == :big_question {
    return if missing == 0 {
      "It's time. It's all there."
    } else {
      "It's time, and you're missing {phrases}. Get as close as you can."
    }
  }

  if missing == 0 {
    return "If you were asked now, you could say it. Keep it that way."
  }

  "If you were asked now, {phrases} would be crowded out. Practice these, or their colors, in any chat."
}

pub view StickyNote(week: Week) {
  live forecast = sunday.note(week.important).forecast(game.said)
  live missing = @forecast.count(standing => not standing.is_suggested())

  <section class="note sticky">
    <h2>"On Sunday, tell {week.important.title}:"</h2>
    <ol>
      for standing in @forecast key standing.phrase { <NoteLine standing={standing}/> }
    </ol>
    <p class="summary" class.lost={game.is_lost} role="status">
      {summary(week, @missing, game.is_lost)}
    </p>
    if @missing > 0 and outlook.has_time_to_practice(week) {
      <details><summary>"Stuck?"</summary>{tip(week.important)}</details>
    }
  </section>
}

view NoteLine(standing: Standing) {
  live shift = game.draft_preview?.shifts.first_where(it => it.phrase == standing.phrase)

  <li class="habit-{standing.phrase.habit.name}" class.ready={standing.is_suggested()}>
    <HabitDot habit={standing.phrase.habit}/>
    <span class="words">{standing.phrase.words}</span>
    <span class="progress">
      <span class="standing">
        if standing.is_suggested() { <Icon name={icons.check}/> }
        {points_short(standing.shortfall)}
      </span>
      if @shift is some(shift) { <WouldStand shift={shift}/> }
    </span>
  </li>
}

view WouldStand(shift: Shift) {
  is_gain = shift.is_gain()

  <span class="shift" class.gain={is_gain} class.loss={not is_gain}>
    <span role="img" aria-label={if is_gain { "would improve to" } else { "would slip to" }}>
      <Icon name={if is_gain { icons.trending_up } else { icons.trending_down }}/>
    </span>
    {briefly_short(shift.afterward)}
  </span>
}
