// Tapping an earlier message to say it again.
import test_tabs { css, open_blank_tab, open_tab, role, wait }
import ../narrow_weekend
import ../playing {
  bar, begin, compose, draft, drift, note_lines, open_chat, phrasebook, press_whatever,
  preview_lines, reusable, reuse, say, say_whatever, warmths,
}

with test_tabs

// These are last week's messages.
const to_gordon = "Sorry, I'll drop everything, kind regards."
const to_jules = "Hey you, I can't wait, sorry again."

test "tapping an earlier message makes it the draft, and changes nothing else" {
  tab = begin("Mom")
  (chat, book, save) =
    (tab.texts(css(".bubble .content")), phrasebook(tab), tab.stored(:local, "diary"))
  reuse(tab, to_gordon)
  expect draft(tab) == to_gordon and tab.is_focused("Send")
  expect preview_lines(tab) == [
    "Gordon will take this as a yes.",
    "Opener 0, ending +1.",
    "Warmth from 2 to 3 or 4, Steady.",
  ]
  expect note_lines(tab)
    == ["4 points short", "2 points short > 4 short", "2 points short", "ready > 2 short"]

  wait(5s)
  expect tab.texts(css(".bubble .content")) == chat and warmths(tab) == ["2", "0", "1"]
  expect phrasebook(tab) == book and tab.stored(:local, "diary") == save
}

test "a reused message counts like any other, and an answered chat is just text" {
  tab = begin("Mom")
  reuse(tab, to_gordon)
  tab.click("Send")
  for state in ["Gordon is typing…", "Answer Mom"] {
    expect tab.is_visible(state) and reusable(tab) == []
    for at in [3, 8] { tab.click(css(".mine:nth-child({at})")) }
    expect draft(tab) == "Nothing to answer"
    wait(5s)
  }

  ending: List<Text> = [
    to_gordon,
    "You sent me those exact words last week. Efficient.",
    "Superb. It's actually fourteen.",
  ]
  expect tab.texts(css(".bubble .content")).ends_with(ending) and warmths(tab)[0] == "4"
  expect note_lines(tab) == ["4 points short", "4 points short", "2 points short", "2 points short"]
  expect phrasebook(tab)[0] == "Sorry, Apologetic 3 14"

  tab.reload()
  open_chat(tab, "Gordon")
  expect tab.texts(css(".bubble .content")).ends_with(ending)
}

test "a reused message replaces half a draft, and can be mended like any other" {
  tab = begin("Mom")
  compose(tab, "With respect,|I should")
  reuse(tab, to_gordon)
  expect draft(tab) == to_gordon
  tab.click("Delete the last phrase")
  expect preview_lines(tab) == [] and bar(tab) == ["sorry again.", "kind regards.", "gorgeous."]
  compose(tab, "gorgeous.")
  expect preview_lines(tab) == [
    "Gordon will take this as a yes.",
    "Opener 0, ending −2.",
    "Warmth from 2 to 0 or 1, Steady.",
  ]
}

test "Enter or Space on a message replaces a whole draft, and doesn't send" {
  tab = begin("Mom")
  open_chat(tab, "Jules")
  press_whatever(tab)
  expect draft(tab) != to_jules and tab.is_focused("Send")
  for _ in 0..2 { tab.press("shift+tab") }
  expect tab.is_focused(role(:button, "Say it again: {to_jules}"))

  tab.press(each("enter", "space"))
  expect draft(tab) == to_jules and tab.is_focused("Send") and tab.count(css(".mine")) == 1
  expect preview_lines(tab)[0] == "Jules will take this as a yes."
  expect preview_lines(tab)[2] == "Warmth from 1 to 1 or 2, Steady."

  tab.press("enter")
  expect tab.texts(css(".mine .content")) == [to_jules, to_jules]
  expect note_lines(tab) == ["7 points short", "1 point short", "4 points short", "2 points short"]
}

test "an Enter that's held down on a message doesn't go on to send it" {
  tab = begin("Mom")
  tab.focus(css(".reuse"))
  tab.key_down("enter")
  for _ in 0..3 { tab.key_repeat("enter") }
  tab.key_up("enter")
  expect draft(tab) == to_gordon and tab.count(css(".mine")) == 1
  tab.press("enter")
  expect tab.count(css(".mine")) == 2
}

test "one reused message replaces another, and is dropped on leaving the chat" {
  mondays = "Sorry, I should have offered, sorry again."
  tab = drift(:mom, :saturday)
  reuse(tab, to_gordon)
  expect note_lines(tab) == [
    "6 points short > 8 short",
    "6 points short > 8 short",
    "2 points short",
    "4 points short > 6 short",
  ]

  reuse(tab, mondays)
  expect draft(tab) == mondays and tab.is_focused("Send")
  expect preview_lines(tab)[2] == "Warmth from 1 to 1 or 2, Steady."
  expect note_lines(tab) == ["6 points short", "6 points short", "2 points short", "4 points short"]

  tab.click(css(".theirs .content", text: "Knew I could count on you."))
  expect draft(tab) == mondays
  open_chat(tab, "Mom")
  open_chat(tab, "Gordon")
  expect draft(tab) == "Tap a suggestion"
}

test "a reused draft is dropped on a reload, and when another tab changes the week" {
  tab = begin("Mom")
  reuse(tab, to_gordon)
  tab.reload()
  expect draft(tab) == "Tap a suggestion"

  reuse(tab, to_gordon)
  other = open_tab("/")
  open_chat(other, "Mom")
  say_whatever(other)
  expect draft(tab) == "Tap a suggestion"
}

test "a reused message gets the warning, if it would leave no way to say it" {
  tab = narrow_weekend.until_sunday()
  reuse(tab, "Sorry, I'm probably just tired, please don't hate me.")
  expect preview_lines(tab) == [
    "Jules will take this as a dodge.",
    "Opener −1, ending −1.",
    "Warmth from −10 to −13, Cold.",
    "After this, there'd be no way left to say it.",
  ]
}

test "the big question can get a reused answer once it's been asked, and then the chats are text" {
  wednesdays = "Sorry, I don't deserve your patience, please don't hate me."
  tab = drift(:mom, :sunday)
  press_whatever(tab)
  tab.click("Send")
  expect tab.is_visible("Mom is typing…") and reusable(tab) == []
  wait(10s)

  // She got the same words on Friday, so this has to say which.
  tab.click(css("h3:nth-of-type(4) ~ .mine:not(h3:nth-of-type(5) ~ *) button"))
  expect draft(tab) == wednesdays
  expect preview_lines(tab) == [
    "Mom will take this as a dodge.",
    "Opener 0, ending 0.",
    "Warmth from −1 to −2, Wary.",
    "This doesn't say it.",
  ]

  tab.click("Send")
  wait(5s)
  tab.click("Put the phone down")
  expect tab.texts(css("h1")) == ["That's not what you meant."]
  tab.click("Reread the chats")
  for name in ["Gordon", "Mom", "Jules"] {
    open_chat(tab, name)
    tab.click(css(".mine:nth-child(3)"))
    expect reusable(tab) == [] and draft(tab) == "Nothing to answer"
  }
}

test "a message that's been crowded out is just text, and tapping it leaves the draft alone" {
  tab = begin("Mom")
  expect reusable(tab) == [to_gordon]
  open_chat(tab, "Jules")
  say(tab, "Hey you,|I can't|wait|gorgeous.")
  open_chat(tab, "Gordon")
  compose(tab, "Sorry,|I'll|drop everything")
  expect not bar(tab).has("kind regards.") and reusable(tab) == []
  tab.click(css(".mine"))
  expect draft(tab) == "Sorry, I'll drop everything"
}

test "of Gordon's six messages on Saturday, only the two that answer a favor can be reused" {
  tab = drift(:mom, :saturday)
  expect tab.count(css(".mine")) == 6
  expect reusable(tab) == [to_gordon, "Sorry, I should have offered, sorry again."]
}

test "on a phone, a message's mark is in view, and a finger on its words reuses it" {
  tab = open_blank_tab()
  tab.add_touch_screen()
  tab.visit("/")
  tab.resize(320, 680)
  tab.click("Play for Mom")
  wait(1s)
  (mark, bubble) = (tab.bounding_box(css(".reuse-mark")), tab.bounding_box(css(".mine")))
  expect mark.x >= tab.bounding_box(css(".scroller")).x and not mark.overlaps(bubble)
  expect tab.is_visible(css(".reuse-mark")) and tab.bounding_box(css(".reuse")) == bubble
  tab.tap(css(".mine"))
  expect draft(tab) == to_gordon and tab.is_focused("Send")
}
