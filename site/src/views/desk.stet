// The screen on which a week is played.
import widgets/toasts
import ../rules/week { Week }
import ./keys
import ./note { StickyNote }
import ./people { People }
import ./phone { Phone }
import ./questions { Questions }
import ./quilt { Quilt, Strengths }
import ./race { Race }
import ./toolbar { Toolbar }

pub view Desk(week: Week) {
  <div class="desk" on.keydown={keys.press(event)} on.keydown.enter={keys.press_enter()}>
    <header>
      // Taking the focus also scrolls back to the top, from wherever the last screen was left.
      <h1 tabindex="-1" autofocus>"Suggested Replies Only"</h1>
      <Toolbar week={week}/>
    </header>
    <main>
      <div class="note-area"><StickyNote week={week}/></div>
      <div class="phone-area"><Phone week={week}/></div>
      <div class="workings">
        <Race/>
        <section class="panel learned">
          <h2>"What the phone has learned"</h2>
          <Quilt week={week}/>
          <Strengths week={week}/>
        </section>
      </div>
      <div class="people-area"><People week={week}/></div>
    </main>
    <Questions week={week}/>
    <toasts.ToastList/>
  </div>
}
