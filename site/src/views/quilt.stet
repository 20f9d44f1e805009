// The whole week at a glance: a column for each message, and a square for each phrase in it.
import ../rules/phrases { Habit }
import ../rules/ranking
import ../rules/sentence { sentence_size }
import ../rules/week { Message, Week }
import ../story/scene { Day }
import ./habit { HabitTag }

const pitch = 13
const day_width = 3 * pitch + 5

fn messages_on(day: Day) -> Int {
  if day == :sunday { 2 } else { 3 }
}

pub view Quilt(week: Week) {
  <svg
    class="quilt"
    viewBox="0 0 {7 * day_width + 2 * pitch} {sentence_size * pitch + 14}"
    role="img"
    aria-label="The habit of each phrase that you've sent, day by day"
  >
    for day in Day.all {
      sent = week.sent.filter(message => message.day == day)
      <g class="day-{day.name}" transform="translate({Int(day) * day_width} 0)">
        for at in 0..messages_on(day) { <Column x={at * pitch} message={sent.get(at)}/> }
        <text
          class.now={day == week.day}
          x={messages_on(day) * pitch / 2 - 1}
          y={sentence_size * pitch + 11}
        >
          if day == :last_week { "Before" } else { {day.title.first_bytes(3)} }
        </text>
      </g>
    }
  </svg>
}

view Column(x: Int, message: read Message?) {
  <g>
    if message is some(sent) {
      <title>"To {sent.to.title}: {sent.sentence.text()}"</title>
      for at, phrase in sent.sentence.phrases key at {
        <rect
          class="patch habit-{phrase.habit.name}"
          x={x}
          y={at * pitch}
          width="11"
          height="11"
          rx="3"
        />
      }
    } else {
      for at in 0..sentence_size {
        <rect class="blank" x={x} y={at * pitch} width="11" height="11" rx="3"/>
      }
    }
  </g>
}

pub view Strengths(week: Week) {
  said = week.said()

  <ul class="strengths">
    for habit in Habit.all {
      <li><HabitTag habit={habit}/><b>{ranking.strength(said, habit)}</b></li>
    }
  </ul>
}
