// How the note and the three warmths stood on each morning of a finished week.
import fields
import icons { Icon }
import extra/data_table
import ../rules/sunday
import ../rules/week { Week }
import ../saving
import ../story/mood
import ../story/scene { Contact, Day }
import ./questions { Questions }
import ./wording { number, points_short }

data Row { day: Day, shortfalls: List<Int>, warmths: List<Int> }
Row is fields.Fields

fn row_for(morning: Week) -> Row {
  Row {
    day: morning.day,
    shortfalls: sunday.note(morning.important).forecast(morning.said()).map(line => line.shortfall),
    warmths: Contact.all.map(contact => mood.warmth(morning.thread(contact))),
  }
}

pub view Mornings(week: Week) {
  live wanted = sunday.note(week.important).phrases
  live rows = saving.mornings().map(row_for)
  live columns = [data_table.column("day", "Morning", sortable: false)].list()
    + @wanted.map(phrase => data_table.column(phrase.name, "“{phrase.words}”", has_data: false))
    + Contact.all.map(
      contact => data_table.column(contact.name, contact.title, numeric: true, has_data: false)
    )
    + [data_table.actions_column("Go back", width: 120)]
  live table = data_table.table(@rows, row => row.day.name, @columns)

  <section class="mornings panel">
    <h2>"Looking back"</h2>
    <p class="aside">
      "Here's how the note stood before each day's first message, and everyone's warmth."
    </p>
    <data_table.Table table={@table} label="Mornings">
      view cell(row, field) {
        if @wanted.find_where(phrase => phrase.name == field) is some(at) {
          <Shortfall points={row.shortfalls[at]}/>
        } else if Contact.from_name(field) is some(contact) {
          {number(row.warmths[Int(contact)])}
        } else if field == "actions" {
          <button
            class="small"
            aria-label="Go back to {row.day.title} morning"
            on.click={questions.ask_to_go_back(row.day)}
          >
            <Icon name={icons.rotate_ccw}/>"Go back"
          </button>
        } else {
          {row.day.title}
        }
      }
    </data_table.Table>
  </section>
  <Questions week={week}/>
}

view Shortfall(points: Int) {
  <span class="shortfall" class.ready={points == 0}>
    if points == 0 { <Icon name={icons.check}/> }
    {points_short(points)}
  </span>
}
