// The saved week, the one way to change it, and what can go wrong with it.
import storage
import ./game
import ./rules/diary { Change, Diary }
import ./rules/week { Week }
import ./story/scene { Day }

type Refused {}

live saved =
  storage.slot("diary", Diary {}, from_text: diary.from_text, on.outside_change: catch_up())

pub live current: Week? = @saved.value.week()
pub live told = @saved.value.told
pub live is_cut_short = not @saved.value.is_whole()
pub live is_unreadable = @saved.is_unreadable

// A finished week's mornings, from Monday to Sunday.
pub fn mornings() -> List<Week> { Day.all[1..].filter_map(day => @saved.value.morning(day)) }

// The last that this tab heard of the save: that it took a change, from any tab, or that it refused
// one because this tab was behind.
type News = changed | refused

var news = News.changed

// The slot doesn't report becoming unreadable as a change, though it does report being mended.
pub live was_behind = @news == :refused and not @is_unreadable

fn catch_up() {
  @news = :changed
  game.reset_screen()
}

// A tab that was frozen hasn't heard of the newest save, so this may be refused. The tab then
// catches up. A refusal has to fail, or the slot would write its default where there's no save.
pub fn save(change: Change) -> Bool {
  shown = copy @current
  @saved.change(it => if not it.apply(shown, change) { fail Refused {} }) catch _ {
    if @current != shown {
      @news = :refused
      Window.scroll_into_view("save-notices")
    }

    return false
  }

  @news = :changed
  true
}
