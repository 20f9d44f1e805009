// Every phrase, with the exact counts behind its score.
import fields
import extra/data_table { DataTable }
import ../game
import ../rules/phrases { Phrase }
import ../rules/ranking
import ./habit { HabitDot }

data Entry { phrase: Phrase, words: Text, habit: Text, sent: Int, score: Int }
Entry is fields.Fields

fn entry(said: [Phrase], phrase: Phrase) -> Entry {
  Entry {
    phrase,
    words: phrase.words,
    habit: phrase.habit.label,
    sent: ranking.uses(said, phrase),
    score: ranking.score(said, phrase),
  }
}

pub view Phrasebook() {
  live entries = Phrase.all.map(phrase => entry(game.said, phrase))
  live columns = [
    data_table.column("words", "Phrase"),
    data_table.column("habit", "Habit", filter: true),
    data_table.column("sent", "Sent", numeric: true),
    data_table.column("score", "Score", numeric: true),
  ]
  live table = data_table.table(@entries, row => row.phrase.name, @columns, default_sort: "-score")

  <DataTable table={@table} label="Phrases" cards={false}>
    view cell(row, field) {
      if field == "habit" {
        <HabitDot habit={row.phrase.habit}/>
        <span class="habit-name">{row.habit}</span>
      } else {
        {@table.cell_text(row, field)}
      }
    }
  </DataTable>
}
