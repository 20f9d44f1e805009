import test_tabs { css }
import ../playing { begin, compose, open_chat, resume_at_last_question, say, say_whatever }
import ../rules/phrases { Phrase }
import ../rules/players { play }
import ../rules/ranking { suggestions }

test "the note says how far each phrase has to go, and moves with practice in another chat"
    with test_tabs {
  tab = begin("Gordon")
  expect tab.texts(css(".note .words"))
    == ["With respect,", "I won't", "do it", "and that's final."]
  expect tab.texts(css(".standing")) == ["ready", "2 points short", "ready", "3 points short"]
  expect tab.has_text(css(".summary"), "2 phrases would be crowded out")

  // "I'm not" lifts every Firm phrase to 2. That leaves "I won't" tied with "I'd love to", and "and
  // that's final" now has to pass the 6 of "and I miss you".
  open_chat(tab, "Mom")
  say(tab, "With respect,|I'm not|on track|and I miss you.")
  expect tab.texts(css(".standing")) == ["ready", "1 point short", "ready", "5 points short"]
}

test "a suggestion is pinned when it's on the note" with test_tabs {
  tab = begin("Gordon")
  expect tab.count(css(".pin")) == 1 and tab.count(css(".suggestion:nth-child(2) .pin")) == 1
  compose(tab, "Sorry,")
  expect tab.count(css(".pin")) == 0
}

test "the note and the phone say when the big question has come" with test_tabs {
  tab = resume_at_last_question(play(:mom, :tactful, 0))
  expect tab.texts(css(".summary")) == ["It's time. It's all there."]
  expect tab.texts(css(".draft")) == ["This is the one"]
  say_whatever(tab)
  expect tab.texts(css(".summary")) == ["It's been said, one way or another."]
}

test "what the tips say is always on offer really is" (said: List<Phrase>) {
  expect suggestions(said, :check_in, [:sorry]).has(:im_not)
  expect suggestions(said, :favor, [:sorry, :i_will, :circle_back])
    .any(phrase => phrase.habit == :honest)
}
