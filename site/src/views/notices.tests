import test_tabs { BrowserTab, css, open_tab, role }
import ../playing { begin, compose, open_on, save_after, say_whatever }
import ../rules/players { play }

with test_tabs

const unreadable = "Your saved game couldn't be read. Starting a week will replace it."
const behind = "The week changed in another tab, so that didn't go through."

fn cut_short(day: Str) -> Text {
  "Part of your saved week couldn't be used, so it picks up on {day}."
}

fn notices(tab: BrowserTab) -> List<Text> { tab.texts(role(:alert)) }

fn thursday() -> Text { save_after(play(:mom, :lazy, 0), 3 * 4) }

// Tuesday's message to Gordon becomes one that wasn't suggested.
fn forged_thursday() -> Text {
  thursday()
    .replace(`["boss",["sorry","i_dont_deserve","your_patience"`, `["boss",["sorry","i_love","you"`)
}

test "a save that can't be read is reported, and kept until a week is begun" {
  tab = open_on("oops")
  expect notices(tab) == [unreadable]
  tab.reload()
  expect notices(tab) == [unreadable] and tab.stored(:local, "diary") == "oops"
  tab.click("Play for Mom")
  expect tab.texts(css(".today")) == ["Monday"] and notices(tab) == []
}

test "a save that's cut short is reported, and kept until the next message" {
  tab = open_on(forged_thursday())
  expect tab.texts(css(".today")) == ["Tuesday"] and tab.count(css(".unanswered")) == 3
  expect notices(tab) == [cut_short("Tuesday")]
  tab.reload()
  expect notices(tab) == [cut_short("Tuesday")]
  expect tab.stored(:local, "diary") == forged_thursday()

  say_whatever(tab)
  expect notices(tab) == []
  tab.reload()
  expect notices(tab) == []
}

test "a tab that was behind says so, until the next message" {
  tab = open_tab("/")
  tab.store(:local, "diary", thursday(), is_heard: false)
  tab.click("Play for Gordon")
  expect tab.texts(css(".today")) == ["Thursday"] and notices(tab) == [behind]
  expect tab.stored(:local, "diary") == thursday()
  say_whatever(tab)
  expect notices(tab) == []
}

test "a message that's refused because the save has gone doesn't write a new one" {
  tab = begin("Gordon")
  compose(tab, "Sorry,|I'll|do it|kind regards.")
  tab.store(:local, "diary", none, is_heard: false)
  tab.click("Send")
  expect tab.stored(:local, "diary") is none
  expect tab.is_visible("Play for Mom") and notices(tab) == [behind]
}
