import test_tabs { css, role, wait }
import ./playing {
  bar, begin, compose, drift_through_day, last_bubble, note_lines, open_chat, preview_lines, say,
  say_whatever,
}

with test_tabs

test "the README's first message goes as it says" {
  tab = begin("Mom")
  expect note_lines(tab) == ["4 points short", "2 points short", "2 points short", "ready"]
  compose(tab, "With respect,|I'll|do it|kind regards.")
  expect preview_lines(tab) == [
    "Gordon will take this as a yes.",
    "Opener +1, ending +1.",
    "Warmth from 2 to 4 or 5, Steady or Warm.",
  ]

  tab.click("Send")
  expect tab.texts(css(".feeling"))[0] == "Warm 5"
  expect note_lines(tab) == [6, 6, 2, 4].map(points => "{points} points short")
}

test "a message is built from four suggestions, and the reply comes a line at a time" {
  tab = begin("Gordon")
  expect bar(tab) == ["Sorry,", "With respect,", "Ooh, tiger,"]
  compose(tab, "Ooh, tiger,")
  expect bar(tab) == ["I should", "I'd hate to", "I'll"]
  compose(tab, "I'll|do it")
  expect tab.is_disabled("Send")
  compose(tab, "kind regards.")
  expect bar(tab) == [] and tab.is_focused("Send")

  tab.click("Send")
  expect last_bubble(tab) == "Ooh, tiger, I'll do it, kind regards."
  expect tab.is_visible("Gordon is typing…")
  wait(1s)
  expect last_bubble(tab) == "I am not a tiger. I am a regional director."
  wait(1s)
  expect last_bubble(tab) == "Superb. It's actually fourteen."
  expect tab.is_visible("Answer Mom") and bar(tab) == []
}

test "a phrase that's deleted teaches the phone nothing" {
  tab = begin("Gordon")
  expect tab.is_disabled("Delete the last phrase")
  for _ in 0..5 {
    compose(tab, "Ooh, tiger,")
    tab.click("Delete the last phrase")
  }

  expect bar(tab) == ["Sorry,", "With respect,", "Ooh, tiger,"]
}

test "flirting with Jules crowds out professional language, and Mom never hears of it" {
  tab = begin("Gordon")
  open_chat(tab, "Mom")
  before = tab.texts(css(".bubble .content"))
  expect bar(tab) == ["Sorry,", "Hey you,", "With respect,"]
  open_chat(tab, "Jules")
  say(tab, "Hey you,|I can't|wait|gorgeous.")
  open_chat(tab, "Mom")
  expect bar(tab) == ["Sorry,", "Hey you,", "Ooh, tiger,"]
  expect tab.texts(css(".bubble .content")) == before
}

test "Mom tells someone who has only apologized that they've apologized" {
  tab = begin("Mom")
  drift_through_day(tab)
  say_whatever(tab)
  tab.click("Answer Mom")
  say_whatever(tab)
  expect tab.texts(css(".bubble .content")).reversed()[1..3] == [
    "That's 5 times you've apologized to me. What have you done?",
    "Sorry, I should have offered, sorry again.",
  ]
}

test "a draft stays in its own chat, and is dropped on leaving it" {
  tab = begin("Gordon")
  compose(tab, "Sorry,|I'll")
  open_chat(tab, "Gordon")
  expect tab.texts(css(".draft")) == ["Sorry, I'll"]
  open_chat(tab, "Mom")
  expect tab.texts(css(".draft")) == ["Tap a suggestion"]
}

test "answering someone else while a reply is being typed loses nothing" {
  tab = begin("Gordon")
  compose(tab, "Ooh, tiger,|I'll|do it|kind regards.")
  tab.click("Send")
  open_chat(tab, "Mom")
  expect last_bubble(tab) == "Are you eating? Are you all right?"
  say_whatever(tab)
  open_chat(tab, "Gordon")
  expect last_bubble(tab) == "Superb. It's actually fourteen."
}

test "a day ends once everyone is answered, and a reload keeps the week" {
  tab = begin("Mom")
  drift_through_day(tab)
  expect tab.has_text(css(".morning"), "5 days until Sunday")
  expect tab.is_visible(role(:img, "A mug that says WE STICK AROUND, crookedly"))
  expect tab.texts(css(".snapshot text")) == ["WE STICK", "AROUND"]
  say_whatever(tab)
  tab.reload()
  expect tab.texts(css(".today")) == ["Tuesday"]
  expect tab.count(css(".unanswered")) == 2
  expect tab.has_text(css("[role=tab][aria-selected=true]"), "Mom")
}

test "random clicks, keys and reloads never break the page" {
  set_time_limit(2m)
  tab = begin(each("Gordon", "Mom", "Jules"))
  tab.run_random_steps(80)
}
