// When the open chat is scrolled back to its end. A chat that has just been opened starts there.
import ./saving

// The messages are in a reversed column, whose scroll position counts from the newest.
pub fn show_end_of_chat() { Window.scroll("messages", 0, 0) }

// A day should open at its question, and that takes both of these. They overlap on an ordinary
// morning, but each has a case that the other misses.

// Going back to this very morning, in any tab, doesn't change the day.
pub fn follow_the_morning() {
  if saving.current is some(week) and week.is_morning() { show_end_of_chat() }
}

// Another tab may be past the morning of a new day by the time that this one hears of it.
task follow_the_day {
  restart on saving.current?.day

  show_end_of_chat()
}
