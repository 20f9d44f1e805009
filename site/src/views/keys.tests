import test_tabs { css, wait }
import ../playing { begin, last_bubble }

with test_tabs

test "a message can be written, mended and sent from the keyboard" {
  tab = begin("Gordon")
  for key in ["backspace", "2", "1", "backspace", "3", "2", "2", "1"] { tab.press(key) }
  tab.press("enter")
  expect last_bubble(tab) == "With respect, I'll do it, kind regards."

  // Keys that are pressed while the reply is being typed do nothing.
  tab.press("1")
  wait(5s)
  tab.press("enter")
  expect last_bubble(tab) == "Are you eating? Are you all right?"
  expect tab.texts(css(".draft")) == ["Tap a suggestion"]
}

test "typing letters writes nothing, and says why just once" {
  tab = begin("Gordon")
  for key in ["n", "o"] { tab.press(key) }
  expect tab.count(css(".toast")) == 1
  expect tab.texts(css(".draft")) == ["Tap a suggestion"]
}

test "the keys leave the draft alone while the help is open" {
  tab = begin("Gordon")
  tab.click("How to play")
  expect tab.is_visible("Practice for Sunday")
  tab.press("1")
  tab.press("escape")
  expect tab.texts(css(".draft")) == ["Tap a suggestion"]
  tab.press("1")
  expect tab.texts(css(".draft")) == ["Sorry,"]
}
