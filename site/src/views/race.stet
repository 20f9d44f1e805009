// The ranking behind the bar, with the phrases that didn't make it.
import ../game
import ../rules/phrases { Phrase }
import ../rules/ranking { bar_size, points_per_use }
import ./habit { HabitDot }

pub view Race() {
  live runners =
    game.question.map(question => ranking.ranked(game.said, question, game.draft)) else []
  live best = max(1, @runners.map(phrase => ranking.score(game.said, phrase)).max() else 0)

  <section class="race panel">
    <h2>"Why these three?"</h2>
    <p class="aside">
      "A phrase scores "
      <b>"{points_per_use} points"</b>
      " for each time you've sent it, and "
      <b>"1 point"</b>
      " for each other phrase of its color that you've sent."
    </p>
    if @runners.is_empty() {
      <p class="idle">"While you're choosing, everything that could come next is ranked here."</p>
    } else {
      <ol class="on-bar" aria-label="Suggested">
        for phrase in @runners[..bar_size] { <Runner phrase={phrase} best={@best}/> }
      </ol>
      <h3>
        if @runners.size > bar_size { "Crowded out" } else { "Nothing else fits here" }
      </h3>
      <ol class="crowded-out" aria-label="Crowded out">
        for phrase in @runners[bar_size..] { <Runner phrase={phrase} best={@best}/> }
      </ol>
    }
  </section>
}

// The solid part of the bar is what the phrase earned itself, and the pale part is from its habit.
view Runner(phrase: Phrase, best: Int) {
  score = ranking.score(game.said, phrase)
  own = points_per_use * ranking.uses(game.said, phrase)

  <li class="habit-{phrase.habit.name}" title="{own} of its own, and {score - own} from its habit">
    <HabitDot habit={phrase.habit}/>
    <span class="words">{phrase.words}</span>
    <svg viewBox="0 0 {best} 1" preserveAspectRatio="none" aria-hidden="true">
      <rect class="total" width={score} height="1"/>
      <rect class="own" width={own} height="1"/>
    </svg>
    <span class="score">{score}</span>
  </li>
}
