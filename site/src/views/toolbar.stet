import icons { Icon }
import widgets/dialog
import widgets/menus
import ../rules/week { Week }
import ../story/scene { Day }
import ./help { Help }
import ./phrasebook { Phrasebook }
import ./questions

pub view Toolbar(week: Week) {
  var shows_help = false
  var shows_phrasebook = false

  <div class="toolbar">
    <button class="ghost" aria-label="How to play" on.click={@shows_help = true}>
      <Icon name={icons.circle_question_mark}/><span class="wide-only">"How to play"</span>
    </button>
    <button class="ghost" aria-label="Phrasebook" on.click={@shows_phrasebook = true}>
      <Icon name={icons.book_open}/><span class="wide-only">"Phrasebook"</span>
    </button>
    <menus.Menu class="ghost" aria-label="Go back">
      view label() {
        <Icon name={icons.rotate_ccw}/><span class="wide-only">"Go back"</span>
      }
      for day in Day.all[1..=Int(week.day)] {
        <menus.MenuItem on.click={questions.ask_to_go_back(day)}>
          "To {day.title} morning"
        </menus.MenuItem>
      }
      <menus.MenuItem on.click={questions.ask_to_give_up()}>
        "Choose another sentence"
      </menus.MenuItem>
    </menus.Menu>
  </div>
  if @shows_help {
    <Drawer title="How to play" on.close={@shows_help = false}><Help/></Drawer>
  }
  if @shows_phrasebook {
    <Drawer title="Phrasebook" on.close={@shows_phrasebook = false}><Phrasebook/></Drawer>
  }
}

view Drawer(title: Str, on.close, children: view()) {
  <dialog.Sheet side={:right} class="drawer" aria-label={title} on.close={on.close()}>
    <div class="drawer-title">
      <h2>{title}</h2>
      <button class="ghost icon" aria-label="Close" on.click={on.close()}>
        <Icon name={icons.x}/>
      </button>
    </div>
    children()
  </dialog.Sheet>
}
