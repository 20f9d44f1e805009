// The screen on which a week is played.
import ../rules/week { Week }
import ./people { People }
import ./phone { Phone }

pub view Desk(week: Week) {
  <div class="desk">
    <header>
      <h1>"Suggested Replies Only"</h1>
    </header>
    <main>
      <div class="middle"><Phone week={week}/></div>
      <div class="left"><People week={week}/></div>
    </main>
  </div>
}
