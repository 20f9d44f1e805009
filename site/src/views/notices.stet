// What the page says when it couldn't use the save, or make a change to it.
import ../saving

// These push the page down, so that they can't cover anything.
pub view Notices() {
  <div id="save-notices" class="save-notices">
    if saving.is_unreadable {
      <Notice>"Your saved game couldn't be read. Starting a week will replace it."</Notice>
    } else if saving.is_cut_short and saving.current is some(week) {
      <Notice>
        "Part of your saved week couldn't be used, so it picks up on {week.day.title}."
      </Notice>
    }
    if saving.was_behind {
      <Notice>"The week changed in another tab, so that didn't go through."</Notice>
    }
  </div>
}

view Notice(children: view()) {
  <p class="alert warning" role="alert">children()</p>
}
