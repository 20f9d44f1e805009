// A tab only changes the week that it's showing, even if it has missed another tab's saves.
import test_tabs { BrowserTab, css, open_tab, wait }
import ./playing { begin, compose, count_tab_stops, go_back, open_chat, save_on, say, say_whatever }
import ./rules/players { play }
import ./rules/week { Week }
import ./saves { behind, cut_short, forged_thursday, notices, thursday, unreadable }
import ./story/scene { Day }

with test_tabs

test "two tabs can't both answer the same question" {
  tab = begin("Gordon")
  other = open_tab("/")
  compose(other, "Sorry,|I'll|circle back|please don't hate me.")
  say(tab, "Sorry,|I'll|do it|kind regards.")
  expect other.is_disabled("Send")
  open_chat(other, "Gordon")
  expect other.texts(css(".mine .content")) == tab.texts(css(".mine .content"))
  expect tab.count(css(".mine")) == 2
}

// A browser tells a tab nothing while it's frozen, or kept for the Back button.
test "a tab that missed the start of a week shows that week, and doesn't begin another over it" {
  tab = open_tab("/")
  tab.store(:local, "diary", save_on(play(:mom, :tactful, 0), :thursday), is_heard: false)
  tab.click("Play for Gordon")
  expect tab.texts(css(".today")) == ["Thursday"]
  expect tab.texts(css(".note h2")) == ["On Sunday, tell Mom:"]
}

test "Monday's draft isn't sent as Saturday's answer by a tab that missed the days between" {
  tab = begin("Gordon")
  compose(tab, "Sorry,|I should|have offered|sorry again.")
  tab.store(:local, "diary", save_on(play(:boss, :lazy, 0), :saturday), is_heard: false)
  tab.click("Send")
  expect tab.texts(css(".today")) == ["Saturday"] and tab.count(css(".unanswered")) == 3
  expect tab.texts(css(".draft")) == ["Tap a suggestion"]

  // Now that it has caught up, it can play on.
  say_whatever(tab)
  expect tab.count(css(".unanswered")) == 2
}

test "a tab that was behind says so, until the next message" {
  tab = open_tab("/")
  tab.store(:local, "diary", thursday(), is_heard: false)
  tab.click("Play for Gordon")
  expect tab.texts(css(".today")) == ["Thursday"] and notices(tab) == [behind]
  expect tab.stored(:local, "diary") == thursday()
  say_whatever(tab)
  expect notices(tab) == []
}

test "going back clears that notice, even if it unsends nothing and so leaves the save as it was" {
  tab = open_tab("/")
  tab.store(:local, "diary", thursday(), is_heard: false)
  tab.click("Play for Gordon")
  expect notices(tab) == [behind]
  go_back(tab, :thursday)
  expect notices(tab) == [] and tab.stored(:local, "diary") == thursday()
}

test "that notice goes when the save becomes unreadable, and stays gone when it's put back" {
  missed: Text? = each(some(thursday()), none)
  tab = begin("Gordon")
  compose(tab, "Sorry,|I'll|do it|kind regards.")
  tab.store(:local, "diary", missed, is_heard: false)
  tab.click("Send")
  expect notices(tab) == [behind]
  tab.store(:local, "diary", "oops")
  expect notices(tab) == [unreadable]
  tab.store(:local, "diary", missed)
  expect notices(tab) == []
}

test "a message that's refused because the save has gone doesn't write a new one" {
  tab = begin("Gordon")
  compose(tab, "Sorry,|I'll|do it|kind regards.")
  tab.store(:local, "diary", none, is_heard: false)
  tab.click("Send")
  expect tab.stored(:local, "diary") is none
  expect tab.is_visible("Play for Mom") and notices(tab) == [behind]
}

test "a tab that was behind a broken save says both, and a reload leaves just the one" {
  tab = open_tab("/")
  tab.store(:local, "diary", forged_thursday(), is_heard: false)
  tab.click("Play for Gordon")
  wait(1m)
  expect notices(tab) == [cut_short("Tuesday"), behind]
  tab.reload()
  expect notices(tab) == [cut_short("Tuesday")]
}

// Each screen from which the save can be changed: the day, how many of its messages have been sent,
// and what's then clicked. The welcome screen has no week, so its day is just the other tab's.
table Screen   | day: Day | sent: Int | clicks: List<Text> {
  welcome      | :tuesday | 1         | []
  whole_draft  | :monday  | 0         | List.filled(4, css(".suggestion:first-child"))
  bedtime      | :monday  | 3         | []
  going_back   | :tuesday | 1         | ["Go back", "To Monday morning"]
  giving_up    | :tuesday | 1         | ["Go back", "Choose another sentence"]
  ending       | :sunday  | 2         | ["Put the phone down"]
  looking_back | :sunday  | 2         | ["Put the phone down", "Go back to Friday morning"]
}

fn go_to(tab: BrowserTab, screen: Screen, week: Week) {
  tab.store(
    :local,
    "diary",
    if screen == :welcome { none } else { save_on(week, screen.day, sent: screen.sent) },
  )
  tab.reload()
  for target in screen.clicks { tab.click(target) }
  wait(1s)
}

test "no control on any screen changes a week that its tab hasn't shown" {
  set_time_limit(2m)
  screen = each(Screen.all)
  week = play(:boss, :lazy, 0)

  // This is another week at the same point, so it would take the same moves.
  missed = save_on(play(:mom, :lazy, 0), screen.day, sent: screen.sent)
  tab = open_tab("/")
  go_to(tab, screen, week)

  var has_caught_up = false
  for stop in 0..count_tab_stops(tab) {
    go_to(tab, screen, week)
    tab.store(:local, "diary", missed, is_heard: false)
    for _ in 0..stop { tab.press("tab") }
    tab.press("enter")
    expect tab.stored(:local, "diary") == missed

    // Whichever control it was, the player is told why they're looking at another week.
    is_caught_up = tab.texts(css(".note h2")) == ["On Sunday, tell Mom:"]
    expect tab.has_text(css("body"), "so that didn't go through") == is_caught_up
    if is_caught_up { has_caught_up = true }
  }

  expect has_caught_up
}
