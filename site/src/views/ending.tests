import test_tabs { css, wait }
import ../narrow_weekend
import ../playing {
  begin, drift, last_bubble, open_chat, resume_at_last_question, say, say_whatever,
}
import ../rules/players { play }

with test_tabs

test "a week of practice, tap by tap, earns all three stars" {
  set_time_limit(2m)
  tab = begin("Mom")
  for message in play(:mom, :tactful, 0).sent[3..] {
    if tab.texts(css(".today")) != [message.day.title] {
      tab.click("Sleep until {message.day.title}")
    }

    open_chat(tab, message.to.title)
    say(tab, message.sentence.phrases.map(phrase => phrase.words).join("|"))
  }

  expect last_bubble(tab) == "Oh, sweetheart. There you are. Stay put, I'm getting my keys."
  tab.click("Put the phone down")
  expect tab.texts(css("h1")) == ["You said it."]
  expect tab.texts(css(".last-words")) == ["Honestly, I'm not okay, and I miss you."]
  expect tab.texts(css(".earned")) == ["Said it", "Word for word", "No hard feelings"]
  expect tab.has_text(css(".epilogue"), "with a lasagna")
  expect tab.count(css(".meant")) == 0

  expect tab.is_disabled("Live another week")
  wait(1s)
  tab.click("Live another week")
  expect tab.count(css(".told")) == 1 and tab.count(css(".choice:nth-child(2) .told")) == 1
}

test "the right words in the wrong tone still count as said" {
  tab = resume_at_last_question(play(:mom, :tactful, 0))
  say(tab, "Between us,|I'm not|okay|and I miss you.")
  tab.click("Put the phone down")
  expect tab.texts(css("h1")) == ["You said it, more or less."]
  expect tab.texts(css(".earned")) == ["Said it", "No hard feelings"]
  expect tab.texts(css(".meant")) == ["The note said: Honestly, I'm not okay, and I miss you."]
}

test "a week of apologies ends with a lanyard" {
  tab = resume_at_last_question(play(:boss, :lazy, 0))
  say_whatever(tab)
  tab.click("Put the phone down")
  expect tab.texts(css("h1")) == ["That's not what you meant."]
  expect tab.count(css(".earned")) == 0
  expect tab.has_text(css(".epilogue"), "The lanyard is surprisingly heavy.")
  expect tab.texts(css(".meanwhile")) == [
    "Mom has asked Carol whether a child can be hacked.",
    "Jules has started packing, and labels the boxes with care.",
  ]
  expect tab.texts(css("dd")) == [
    "Sorry, I should have offered, sorry again.",
    "Sorry, I'm probably just tired, please don't hate me.",
    "Don't be mad, but I apologize for everything, sorry again.",
  ]

  // Monday and Friday end with Jules's invitations, to which "check my calendar" is the third
  // phrase.
  tab.click("Copy my week")
  expect tab.copied() == """
    Suggested Replies Only ☆☆☆
    🟦🟦🟦🟦🟦🟦🟦
    🟦🟦🟦🟦🟦🟦🟦
    🟩🟦🟦🟦🟩🟦🟦
    🟦🟦🟦🟦🟦🟦🟦
    On Sunday I told Gordon: “Sorry, I should have offered, sorry again.”
    """

  tab.click("Reread the chats")
  expect last_bubble(tab) == "Knew I could count on you. See you in twenty minutes."
}

test "the epilogue is harsher when the week has put the contact off" {
  tab = resume_at_last_question(play(:sweetheart, :lazy, 0))
  say_whatever(tab)
  tab.click("Put the phone down")
  expect tab.has_text(css(".epilogue"), "before the bench has gone cold")
}

test "one star of three is spoken as that, and copied with the week" {
  tab = drift(:sweetheart, :saturday, sent: 1)
  say(tab, "Don't be mad, but|I admit|being scared|sorry again.")
  tab.click("Answer Jules")
  narrow_weekend.finish(tab)
  expect tab.texts(css(".stars li"))
    == ["Said it", "Not earned: Word for word", "Not earned: No hard feelings"]

  tab.click("Copy my week")
  expect tab.is_visible("Copied. Paste it to a friend.")
  expect tab.copied() == """
    Suggested Replies Only ★☆☆
    🟦🟦🟦🟦🟦🟦🟦
    🟦🟦🟦🟦🟦🟦🟨
    🟩🟦🟦🟦🟩🟨🟨
    🟦🟦🟦🟦🟦🟨🟨
    On Sunday I told Jules: “Sorry, I love you, and I mean it.”
    """
}
