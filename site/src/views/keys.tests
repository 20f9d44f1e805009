import test_tabs { BrowserTab, css, open_tab, wait }
import ../playing { begin, compose, count_tab_stops, draft, last_bubble, press_whatever }

with test_tabs

test "a message can be written, mended and sent from the keyboard" {
  tab = begin("Gordon")
  for key in ["backspace", "2", "1", "backspace", "3", "2", "2", "1"] { tab.press(key) }
  tab.press("enter")
  expect last_bubble(tab) == "With respect, I'll do it, kind regards."

  // Keys that are pressed while the reply is being typed do nothing.
  for key in ["1", "enter"] { tab.press(key) }
  expect tab.is_visible("Gordon is typing…")
  wait(5s)
  tab.press("enter")
  expect last_bubble(tab) == "Are you eating? Are you all right?"
  expect tab.texts(css(".draft")) == ["Tap a suggestion"]
}

test "Enter still sends after a click on the note" {
  tab = begin("Gordon")
  press_whatever(tab)
  tab.click(css(".note h2"))
  tab.press("enter")
  expect last_bubble(tab) == "Sorry, I should have offered, sorry again."
}

test "typing letters writes nothing, and says why just once" {
  tab = begin("Gordon")
  for key in ["n", "o"] { tab.press(key) }
  expect tab.count(css(".toast")) == 1
  expect tab.texts(css(".draft")) == ["Tap a suggestion"]
}

test "a browser's shortcut is left alone, and clicking the dead keyboard says why just once" {
  tab = begin("Gordon")
  compose(tab, "Sorry,")
  tab.press("ctrl+b")
  expect tab.count(css(".toast")) == 0

  for _ in 0..2 { tab.click(css(".keyboard")) }
  expect tab.count(css(".toast")) == 1 and draft(tab) == "Sorry,"
  expect tab.is_visible("The keyboard is full of soup. Tap a suggestion, or press 1, 2 or 3.")
}

test "the keys leave the draft alone while the help is open" {
  tab = begin("Gordon")
  tab.click("How to play")
  expect tab.is_visible("Practice for Sunday")
  tab.press("1")
  tab.press("escape")
  expect tab.texts(css(".draft")) == ["Tap a suggestion"]
  tab.press("1")
  expect tab.texts(css(".draft")) == ["Sorry,"]
}

// Begins a new week on the page, and taps a whole sentence.
fn write_afresh(tab: BrowserTab) {
  tab.store(:local, "diary", `{"important":"boss"}`)
  tab.reload()
  press_whatever(tab)
}

// This doesn't go by the element's text, which may change.
fn focused_place(tab: BrowserTab) -> List<Text?> {
  if tab.count(css(":focus")) == 0 { return [] }
  ["id", "class", "aria-label"].map(name => tab.attribute(css(":focus"), name))
}

test "wherever the player puts the focus during a reply, it stays there" {
  set_time_limit(2m)
  tab = open_tab("/")
  write_afresh(tab)
  for stop in 1..count_tab_stops(tab) {
    write_afresh(tab)
    tab.press("enter")
    tab.focus(css("h1"))
    for _ in 0..stop { tab.press("tab") }
    expect tab.is_visible("Gordon is typing…")
    place = focused_place(tab)
    wait(5s)
    expect focused_place(tab) == place
  }
}

test "Enter sends a whole sentence from anywhere, unless another control has its own use for it" {
  set_time_limit(2m)
  tab = open_tab("/")
  write_afresh(tab)
  for stop in 0..=count_tab_stops(tab) {
    write_afresh(tab)
    tab.focus(css("h1"))
    for _ in 0..stop { tab.press("tab") }
    is_taken = tab.count(css("button:focus:not(.send), summary:focus")) > 0
    tab.press("enter")
    expect tab.count(css(".mine")) == if is_taken { 1 } else { 2 }
  }
}

test "Enter sends nothing from an open menu, or before the sentence is whole" {
  tab = open_tab("/")
  write_afresh(tab)
  tab.click("Go back")
  tab.press("enter")
  tab.press("escape")
  expect tab.count(css(".mine")) == 1

  tab.click("Delete the last phrase")
  tab.press_in(css("h1"), "enter")
  expect tab.texts(css(".draft")) == ["Sorry, I should have offered"]
}
