// A finished week as text, to paste to a friend.
import ../story/scene { Day }
import ./phrases { Habit }
import ./sentence { sentence_size }
import ./sunday { Outcome, Star }
import ./week { Week }

table square(habit: Habit) -> Str {
  :sorry  => "🟦"
  :office => "🟩"
  :flirty => "🟪"
  :honest => "🟨"
  :firm   => "🟧"
}

// The squares are each day's last message, since the whole week would be too wide for a chat.
pub fn summary(week: Week, outcome: Outcome) -> Text {
  stars = Star.all.map(star => if outcome.has_earned(star) { "★" } else { "☆" }).join("")
  evenings = Day.all[1..].filter_map(day => week.sent.last_where(message => message.day == day))
  rows = List.filled_by(
    sentence_size,
    at => evenings.map(message => square(message.sentence.phrases[at].habit)).join(""),
  )
  """
    Suggested Replies Only {stars}
    {rows.join("\n")}
    On Sunday I told {week.important.title}: “{outcome.answer.text()}”
    """
}
