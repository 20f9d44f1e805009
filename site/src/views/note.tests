import test_tabs { css }
import ../playing { begin, compose, open_chat, say }

with test_tabs

test "the note says how far each phrase has to go, and moves with practice in another chat" {
  tab = begin("Gordon")
  expect tab.texts(css(".note .words"))
    == ["With respect,", "I won't", "do it", "and that's final."]
  expect tab.texts(css(".standing")) == ["ready", "2 points short", "ready", "3 points short"]
  expect tab.has_text(css(".summary"), "2 phrases would be crowded out")

  // "I'm not" lifts every Firm phrase to 2. That leaves "I won't" tied with "I'd love to", and "and
  // that's final" now has to pass the 6 of "and I miss you".
  open_chat(tab, "Mom")
  say(tab, "With respect,|I'm not|on track|and I miss you.")
  expect tab.texts(css(".standing")) == ["ready", "1 point short", "ready", "5 points short"]
}

test "a suggestion is pinned when it's on the note" {
  tab = begin("Gordon")
  expect tab.count(css(".pin")) == 1 and tab.count(css(".suggestion:nth-child(2) .pin")) == 1
  compose(tab, "Sorry,")
  expect tab.count(css(".pin")) == 0
}
