// Steps that the page tests share.
import json
import test_tabs { BrowserTab, css, open_tab, wait }
import ./rules/players { diary_of, play }
import ./rules/week { Week }
import ./story/scene { Contact, Day }

pub fn begin(name: Str) -> BrowserTab {
  tab = open_tab("/")
  tab.click("Play for {name}")
  tab
}

pub fn bar(tab: BrowserTab) -> List<Text> { tab.texts(css(".suggestion")) }

pub fn draft(tab: BrowserTab) -> Text { tab.texts(css(".draft")).join("") }

pub fn last_bubble(tab: BrowserTab) -> Text { tab.texts(css(".bubble .content")).last() else "" }

pub fn open_chat(tab: BrowserTab, name: Str) { tab.click(css("[role=tab]", text: name)) }

// The phrases are written with a bar between them, as in "Sorry,|I'll".
pub fn compose(tab: BrowserTab, phrases: Str) {
  for phrase in phrases.split('|') {
    position = bar(tab).find(phrase) else panic("{phrase} isn't suggested")
    tab.click(css(".suggestion:nth-child({position + 1})"))
  }
}

// Sends a message, and waits for the reply.
pub fn say(tab: BrowserTab, phrases: Str) {
  compose(tab, phrases)
  tab.click("Send")
  wait(5s)
}

// Takes the first suggestion each time, with the pointer.
pub fn tap_whatever(tab: BrowserTab) {
  for _ in 0..4 { tab.click(css(".suggestion:first-child")) }
}

// Does that from the keyboard, which doesn't scroll the page to the bar as a click does.
pub fn press_whatever(tab: BrowserTab, phrases: Int = 4) {
  for _ in 0..phrases { tab.press("1") }
}

pub fn say_whatever(tab: BrowserTab) {
  tap_whatever(tab)
  tab.click("Send")
  wait(5s)
}

// Answers all three chats with the first suggestions, and goes to sleep.
pub fn drift_through_day(tab: BrowserTab) {
  for _ in 0..3 {
    say_whatever(tab)
    tab.click(css(".next"))
  }
}

// These two stop at the question, and the next two say yes to it.
pub fn ask_to_go_back(tab: BrowserTab, morning: Day) {
  tab.click("Go back")
  tab.click("To {morning.title} morning")
}

pub fn ask_to_give_up(tab: BrowserTab) {
  tab.click("Go back")
  tab.click("Choose another sentence")
}

pub fn go_back(tab: BrowserTab, morning: Day) {
  ask_to_go_back(tab, morning)
  tab.click("Unsend it all")
}

pub fn give_up(tab: BrowserTab) {
  ask_to_give_up(tab)
  tab.click("Give it up")
}

// How many presses of Tab take the focus right round the screen. At one stop nothing has it.
pub fn count_tab_stops(tab: BrowserTab) -> Int {
  var stops = 1
  while tab.count(css(":focus")) > 0 { tab.press("tab") }
  tab.press("tab")
  while tab.count(css(":focus")) > 0 {
    tab.press("tab")
    stops += 1
  }

  stops
}

pub fn messages_on(day: Day) -> Int {
  if day == :sunday { 2 } else { 3 }
}

// The save of this week as it was on that day, once `sent` of the day's messages had gone.
pub fn save_on(week: Week, day: Day, sent: Int = 0) -> Text {
  require day != :last_week and 0 <= sent <= messages_on(day)

  // An earlier day's moves are its messages and a sleep.
  earlier_moves = Day.all[1..Int(day)].sum(earlier => messages_on(earlier) + 1)
  var diary = diary_of(week)
  diary.moves.truncate(earlier_moves + sent)
  diary.told.clear()
  json.encode(diary)
}

pub fn open_on(save: Str) -> BrowserTab {
  tab = open_tab("/")
  tab.store(:local, "diary", save)
  tab.reload()
  tab
}

// Opens the page partway through a week in which the first suggestion is always taken.
pub fn drift(important: Contact, day: Day, sent: Int = 0) -> BrowserTab {
  open_on(save_on(play(important, :lazy, 0), day, sent: sent))
}

pub fn drift_to_the_end(important: Contact) -> BrowserTab { drift(important, :sunday, sent: 2) }

// Opens the page on a week that's been played up to its last message.
pub fn resume_at_last_question(week: Week) -> BrowserTab {
  open_on(save_on(week, :sunday, sent: 1))
}

pub fn preview_lines(tab: BrowserTab) -> List<Text> { tab.texts(css(".preview p")) }

// Each of the note's lines as it stands, and then where the draft would take it.
pub fn note_lines(tab: BrowserTab) -> List<Text> {
  List.filled_by(4, at => {
    tab.texts(css(".note li:nth-child({at + 1}) .progress > span")).join(" > ")
  })
}

pub fn phrasebook(tab: BrowserTab) -> List<Text> {
  tab.click("Phrasebook")
  rows = tab.texts(css("dialog tbody tr"))
  tab.click("Close")
  rows
}

pub fn reuse(tab: BrowserTab, message: Str) { tab.click("Say it again: {message}") }

// The messages in the open chat that can be reused.
pub fn reusable(tab: BrowserTab) -> List<Text> { tab.texts(css(".bubble:has(button) .content")) }

pub fn clear_draft(tab: BrowserTab) {
  for _ in 0..4 { tab.press("backspace") }
}

pub fn warmths(tab: BrowserTab) -> List<Text> { tab.texts(css(".people .warmth")) }

// Opens a contact in "Who's on the other end", reads their rows, and closes them again.
pub fn reasons(tab: BrowserTab, name: Str) -> List<Text> {
  tab.click(css(".people summary", showing: name))
  rows = tab.texts(css(".people tbody tr"))
  tab.click(css(".people summary", showing: name))
  rows
}
