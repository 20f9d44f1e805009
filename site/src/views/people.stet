import ../rules/phrases { Habit }
import ../rules/week { Week }
import ../story/mood
import ../story/scene { Contact }
import ./habit { HabitTag }
import ./portrait { Portrait }

pub view People(week: Week) {
  <section class="people panel">
    <h2>"Who's on the other end"</h2>
    <ul>
      for contact in Contact.all {
        feeling = mood.of(week.thread(contact))
        <li>
          <Portrait contact={contact} mood={feeling}/>
          <div>
            <h3>{contact.title}" "<small>{contact.role}</small></h3>
            <Tastes
              label="Likes"
              habits={Habit.all.filter(habit => mood.liking(contact, habit) > 0)}
            />
            <Tastes
              label="Minds"
              habits={Habit.all.filter(habit => mood.liking(contact, habit) < 0)}
            />
          </div>
          <span class="mood" class.strained={feeling.is_strained()}>{feeling.label}</span>
        </li>
      }
    </ul>
    <p class="aside">
      "They judge your tone by how a message opens and ends, and nobody likes a dodge. Each one sees only their own chat."
    </p>
  </section>
}

view Tastes(label: Str, habits: [Habit]) {
  <p class="tastes">
    <span>{label}</span>
    for habit in habits { <HabitTag habit={habit}/> }
  </p>
}
