import fields
import extra/data_table
import ../rules/phrases { Habit }
import ../rules/week { Week }
import ../story/mood { Reason, steady_from, warm_from, wary_from }
import ../story/scene { Contact }
import ../story/thread { Thread }
import ./habit { HabitTag }
import ./portrait { Portrait }
import ./wording { meaning, number, signed }

pub view People(week: Week) {
  <section class="people panel">
    <h2>"Who's on the other end"</h2>
    <ul>
      for contact in Contact.all {
        <li><Person thread={week.thread(contact)}/></li>
      }
    </ul>
    <p class="aside scale">
      "Cold is a warmth of {number(wary_from - 1)} or less. Wary begins at {number(wary_from)}, Steady at {steady_from} and Warm at {warm_from}."
    </p>
    <p class="aside">
      "They judge your tone by how a message opens and ends, and nobody likes a dodge. Each one sees only their own chat."
    </p>
  </section>
}

view Person(thread: Thread) {
  var is_open = false

  contact = thread.contact
  feeling = mood.of(thread)

  <details open={@is_open}>
    <summary on.click.prevent={@is_open = not @is_open}>
      <Portrait contact={contact} mood={feeling}/>
      <div>
        <h3>{contact.title}" "<small>{contact.role}</small></h3>
        <Tastes label="Likes" habits={Habit.all.filter(habit => mood.liking(contact, habit) > 0)}/>
        <Tastes label="Minds" habits={Habit.all.filter(habit => mood.liking(contact, habit) < 0)}/>
      </div>
      <span class="feeling" class.strained={feeling.is_strained()}>
        <span class="mood">{feeling.label}</span>
        " "
        <span class="warmth">{number(mood.warmth(thread))}</span>
      </span>
    </summary>
    if @is_open {
      <div class="reasons"><Reasons thread={thread}/></div>
    }
  </details>
}

view Tastes(label: Str, habits: [Habit]) {
  <p class="tastes">
    <span>{label}</span>
    for habit in habits { <HabitTag habit={habit}/> }
  </p>
}

// `at` tells Sunday's two messages apart.
data Row {
  at: Int,
  day: Text,
  meaning: Text,
  answer: Text,
  opener: Text,
  ending: Text,
  warmth: Text,
}

Row is fields.Fields

fn row_for(at: Int, reason: Reason) -> Row {
  Row {
    at,
    day: reason.day.title,
    meaning: meaning(reason.question, reason.gist),
    answer: signed(reason.gist_points),
    opener: signed(reason.tone.opener),
    ending: signed(reason.tone.ending),
    warmth: number(reason.warmth),
  }
}

view Reasons(thread: Thread) {
  live reasons = mood.reasons(thread)
  live rows = List.filled_by(@reasons.size, at => row_for(at, @reasons[at]))

  // The warmth is a running total, which only makes sense in one order.
  live columns = [
    data_table.column("day", "Day", sortable: false),
    data_table.column("meaning", "Meaning", sortable: false),
    data_table.column("answer", "Answer", sortable: false, numeric: true),
    data_table.column("opener", "Opener", sortable: false, numeric: true),
    data_table.column("ending", "Ending", sortable: false, numeric: true),
    data_table.column("warmth", "Warmth", sortable: false, numeric: true),
  ]
  live table = data_table.table(@rows, row => "{row.at}", @columns)

  <data_table.Table
    table={@table}
    label="The reasons for {thread.contact.title}'s mood"
    cards={false}
  />
}
