import random
import test_tabs { BrowserTab, css, open_tab, role, wait }
import ./playing {
  draft, drift, go_back, open_chat, open_on, resume_at_last_question, reuse, save_on, say_whatever,
}
import ./rules/players { play }
import ./rules/week { Week }
import ./story/scene { Contact, Day }

with test_tabs

fn scroll_up(tab: BrowserTab) { tab.scroll_by(role(:log), 0, -300) }

fn is_in_view(tab: BrowserTab, line: Str) -> Bool {
  (chat, box) = (tab.bounding_box(role(:log)), tab.bounding_box(css(".bubble", showing: line)))
  chat.y <= box.y and box.y + box.height <= chat.y + chat.height
}

test "sending a message scrolls the chat back to its end" {
  tab = resume_at_last_question(play(:boss, :lazy, 0))
  tab.scroll_by(css(".scroller"), 0, -600)
  say_whatever(tab)
  last = tab.bounding_box(css(".bubble:last-child"))
  expect last.y + last.height <= tab.bounding_box(css(".composer")).y
}

test "Saturday opens at its question, though the chat was scrolled up on Friday night" {
  tab = drift(:mom, :friday, sent: 3)
  open_chat(tab, "Gordon")
  scroll_up(tab)
  tab.click("Sleep until Saturday")
  expect is_in_view(tab, "Could you pop in today and peel 9,000 labels off 9,000 jars?")
}

test "going back opens at that morning's question, even if it's the same morning" {
  question = "Anything you'd like to say?"
  tab = drift(:mom, :saturday)
  reuse(tab, "Sorry, I should have offered, sorry again.")
  go_back(tab, :friday)
  expect is_in_view(tab, question) and draft(tab) == "Tap a suggestion"

  scroll_up(tab)
  expect not is_in_view(tab, question)
  go_back(tab, :friday)
  expect is_in_view(tab, question)
}

// How many pixels of the chat are below its window.
fn hidden_below(tab: BrowserTab) -> F64 {
  (chat, lines) = (tab.bounding_box(role(:log)), tab.bounding_box(css(".lines")))
  (lines.y + lines.height - chat.y - chat.height).round()
}

// The ways in which the week can change under an open chat, and how many of the day's messages have
// been sent by then.
table Turn             | sent_today: Int | shows_end: Bool {
  sleep                | 3               | true
  go_back_some_days    | 2               | true
  go_back_to_today     | 1               | true
  go_back_at_once      | 0               | true
  other_sleeps         | 3               | true
  other_goes_back      | 1               | true
  other_restarts_today | 2               | true
  other_is_in_tomorrow | 0               | true
  missed_a_night       | 3               | true
  other_answers_mom    | 0               | false
}

test "a new day or a morning shows the chat's end, however it comes, and another tab's message doesn't" {
  set_time_limit(2m)
  turn = each(Turn.all)
  var rng = random.new(u64(Int(turn)))
  (important, today) = (Contact.all[rng.below(3)], [Day.thursday, :friday][rng.below(2)])
  tomorrow = Day.all[Int(today) + 1]
  earlier_days = Day.all[Int(Day.wednesday)..Int(today)]
  earlier = earlier_days[rng.below(earlier_days.size)]
  week = play(important, :lazy, 0)
  tab = open_on(save_on(week, today, sent: turn.sent_today))
  open_chat(tab, "Gordon")
  tab.scroll_by(role(:log), 0, -F64(50 + rng.below(400)))
  was_hidden = hidden_below(tab)
  expect was_hidden > 0.0

  match turn {
    :sleep => tab.click(css(".next"))
    :go_back_some_days => go_back(tab, earlier)
    :go_back_to_today | :go_back_at_once => go_back(tab, today)
    :other_sleeps => tab.store(:local, "diary", save_on(week, tomorrow))
    :other_goes_back => tab.store(:local, "diary", save_on(week, earlier))
    :other_restarts_today => tab.store(:local, "diary", save_on(week, today))
    :other_is_in_tomorrow => tab.store(:local, "diary", with_mom_answered(week, tomorrow))
    :other_answers_mom => tab.store(:local, "diary", with_mom_answered(week, today))
    :missed_a_night => {
      tab.store(:local, "diary", save_on(week, tomorrow), is_heard: false)
      tab.click(css(".next"))
    }
  }

  // Another chat would have started at its end anyway.
  expect tab.name_of(role(:log)) == "Messages with Gordon"
  expect hidden_below(tab) == if turn.shows_end { 0.0 } else { was_hidden }
}

// The save of a day on which only Mom has been answered.
fn with_mom_answered(week: Week, day: Day) -> Text? {
  tab = open_tab("/", browser: "elsewhere")
  tab.store(:local, "diary", save_on(week, day))
  open_chat(tab, "Mom")
  say_whatever(tab)
  tab.stored(:local, "diary")
}

test "reusing a message and a reply's arrival leave what's being read where it is" {
  last_weeks = "Sorry, I'll drop everything, kind regards."
  tab = drift(:mom, :saturday)
  tab.scroll_by(role(:log), 0, -5000)
  heading = css("h3", text: "Last week")
  place = tab.bounding_box(heading).y
  reuse(tab, last_weeks)
  expect is_in_view(tab, last_weeks)

  tab.click("Send")
  tab.scroll_by(role(:log), 0, -5000)
  expect tab.is_visible("Gordon is typing…")
  wait(5s)
  expect (tab.bounding_box(heading).y - place).abs() < 1.0
}
