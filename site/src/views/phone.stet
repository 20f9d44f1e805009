import icons { Icon }
import widgets/tabs
import ../game
import ../rules/week { Week }
import ../story/mood
import ../story/scene { Contact, Day }
import ./composer { Composer }
import ./conversation { Conversation }
import ./damage { Cracks, DeadKeyboard }
import ./portrait { Portrait }

fn countdown(day: Day) -> Text {
  days_left = Int(Day.sunday) - Int(day)
  if days_left == 0 {
    "Here it comes."
  } else {
    "{days_left.with_noun("day", "days")} until Sunday"
  }
}

pub view Phone(week: Week) {
  <section class="phone" class.glowing={game.is_answering_big_question} aria-label="Your phone">
    <div class="screen dark">
      <div class="status-bar">
        <h2 class="today">{week.day.title}</h2>
        <Icon name={icons.signal_medium}/>
        <Icon name={icons.battery_low}/>
      </div>
      <tabs.Tabs
        id="chats"
        class="chats"
        aria-label="Chats"
        items={Contact.all}
        selected={game.open_chat}
        on.select={game.open(value)}
      >
        view label(contact) {
          <Portrait contact={contact} mood={mood.of(week.thread(contact))}/>
          {contact.title}
          if week.is_waiting(contact) {
            <span class="unanswered" role="img" aria-label="is waiting"></span>
          }
        }
      </tabs.Tabs>
      <tabs.Panel id="chats" class="chat">
        <Conversation key={game.open_chat} week={week}/>
        <Composer week={week}/>
      </tabs.Panel>
      <DeadKeyboard/>
      <div class="morning" key={week.day} aria-hidden="true">
        <strong>{week.day.title}</strong>
        {countdown(week.day)}
      </div>
      <Cracks/>
    </div>
  </section>
}
