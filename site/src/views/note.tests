import test_tabs { BrowserTab, css, open_tab, wait }
import ../narrow_weekend
import ../playing {
  begin, compose, drift, go_back, messages_on, open_chat, press_whatever, preview_lines,
  resume_at_last_question, save_on, say, say_whatever,
}
import ../rules/phrases { Phrase }
import ../rules/players { play }
import ../rules/ranking { suggestions }
import ../story/scene { Day }

const no_way_left =
  "There's no way left to say it this week. Go back to an earlier morning, or see it through."

const unsaid = "It went unsaid. Go back to an earlier morning to try again."

fn practice(phrases: Str) -> Text {
  "If you were asked now, {phrases} would be crowded out. Practice these, or their colors, in any chat."
}

test "the note says how far each phrase has to go, and moves with practice in another chat"
    with test_tabs {
  tab = begin("Gordon")
  expect tab.texts(css(".note .words"))
    == ["With respect,", "I won't", "do it", "and that's final."]
  expect tab.texts(css(".standing")) == ["ready", "2 points short", "ready", "3 points short"]
  expect tab.has_text(css(".summary"), "2 phrases would be crowded out")

  // "I'm not" lifts every Firm phrase to 2. That leaves "I won't" tied with "I'd love to", and "and
  // that's final" now has to pass the 6 of "and I miss you".
  open_chat(tab, "Mom")
  say(tab, "With respect,|I'm not|on track|and I miss you.")
  expect tab.texts(css(".standing")) == ["ready", "1 point short", "ready", "5 points short"]
}

test "a suggestion is pinned when it's on the note" with test_tabs {
  tab = begin("Gordon")
  expect tab.count(css(".pin")) == 1 and tab.count(css(".suggestion:nth-child(2) .pin")) == 1
  compose(tab, "Sorry,")
  expect tab.count(css(".pin")) == 0
}

test "the note and the phone say when the big question has come" with test_tabs {
  tab = resume_at_last_question(play(:mom, :tactful, 0))
  expect tab.texts(css(".summary")) == ["It's time. It's all there."]
  expect tab.texts(css(".draft")) == ["This is the one"]

  // Having it all there isn't the same as saying it.
  (answer, verdict) = each(
    ("Honestly,|I'm not|okay|and I miss you.", "It's been said, one way or another."),
    ("Honestly,|I'm probably|okay|and I mean it.", unsaid),
  )
  say(tab, answer)
  expect tab.texts(css(".summary")) == [verdict]
}

test "the phone waits for the big question to be on the screen, though the note doesn't"
    with test_tabs {
  tab = narrow_weekend.until_sunday()
  compose(tab, narrow_weekend.small_talk)
  tab.click("Send")
  expect tab.has_text(css(".summary"), "It's time") and tab.count(css(".glowing")) == 0
  wait(10s)
  expect tab.count(css(".glowing")) == 1
  open_chat(tab, "Mom")
  expect tab.has_text(css(".summary"), "It's time") and tab.count(css(".glowing")) == 0
}

test "the tip is offered until the whole note is ready, or Sunday's first message is sent"
    with test_tabs {
  week = play(:mom, :tactful, 0)
  tab = open_tab("/")
  var seen = Set<Int>()
  for day in Day.all[1..] {
    for sent in 0..=messages_on(day) {
      tab.store(:local, "diary", save_on(week, day, sent: sent))
      ready = tab.count(css(".note .ready"))
      expect tab.is_visible("Stuck?") == (ready < 4 and (day != :sunday or sent == 0))
      seen.add(ready)
    }
  }

  expect seen.has(3) and seen.has(4)
}

test "each sentence has its own tip" with test_tabs {
  (name, start) = each(
    ("Gordon", "“I'm not” is always on offer"),
    ("Mom", "However a dodge begins"),
    ("Jules", "Flirting helps the first phrase"),
  )
  tab = begin(name)
  tab.click("Stuck?")
  expect tab.texts(css(".note details"))[0].starts_with("Stuck? {start}")
}

test "what the tips say is always on offer really is" (said: List<Phrase>) {
  expect suggestions(said, :check_in, [:sorry]).has(:im_not)
  expect suggestions(said, :favor, [:sorry, :i_will, :circle_back])
    .any(phrase => phrase.habit == :honest)
}

test "the note says when there's no way left, until the week is over" with test_tabs {
  tab = drift(:mom, :saturday)
  say_whatever(tab)
  expect tab.texts(css(".summary")) == [practice("4 phrases")]

  tab.click("Answer Mom")
  say_whatever(tab)
  expect tab.texts(css(".summary")) == [no_way_left]
  expect tab.texts(css(".standing")) == [6, 6, 2, 4].map(points => "{points} points short")
  tab.reload()
  expect tab.texts(css(".summary")) == [no_way_left]
  say_whatever(tab)
  expect tab.texts(css(".summary")) == [no_way_left]
  tab.click("Sleep until Sunday")
  expect tab.texts(css(".summary")) == [no_way_left]

  say_whatever(tab)
  expect tab.texts(css(".summary")) == [no_way_left]
  say_whatever(tab)
  expect tab.is_visible("Put the phone down")
}

test "going back from a lost Sunday brings back the advice to practice" with test_tabs {
  tab = drift(:mom, :sunday)
  expect tab.texts(css(".summary")) == [no_way_left]
  go_back(tab, :saturday)
  expect tab.texts(css(".summary")) == [practice("4 phrases")]
}

test "the note doesn't give up while there's a way, even one that loses ground" with test_tabs {
  tab = narrow_weekend.until_saturdays_last()
  expect tab.texts(css(".standing"))
    == ["3 points short", "1 point short", "1 point short", "ready"]
  expect tab.texts(css(".summary")) == [practice("3 phrases")]

  say(tab, narrow_weekend.to_jules)
  expect tab.texts(css(".standing"))
    == ["3 points short", "1 point short", "2 points short", "ready"]
  expect tab.texts(css(".summary")) == [practice("3 phrases")]

  tab.click("Sleep until Sunday")
  say(tab, narrow_weekend.small_talk)
  expect tab.texts(css(".standing")) == ["3 points short", "ready", "ready", "ready"]
  say(tab, narrow_weekend.big_answer)
  tab.click("Put the phone down")
  expect tab.texts(css("h1")) == ["You said it, more or less."]
}

test "a message can lose the week without moving the note's lines, but a draft can't"
    with test_tabs {
  tab = narrow_weekend.until_saturdays_last()
  lines = tab.texts(css(".standing"))
  press_whatever(tab)
  expect tab.texts(css(".summary")) == [practice("3 phrases")]
  tab.click("Send")
  expect tab.texts(css(".standing")) == lines
  expect tab.texts(css(".summary")) == [no_way_left]
}

test "on a phone, where the summary is otherwise only spoken, a lost week shows it" with test_tabs {
  tab = drift(:mom, :sunday)
  tab.resize(360, 680)
  summary = tab.bounding_box(css(".summary"))
  expect summary.width > 300.0 and not tab.overflows_horizontally(css(".summary"))
  bar = tab.bounding_box(css(".composer .bar"))
  expect summary.y >= 0.0 and bar.y + bar.height <= 680.0
}

test "having no way left replaces even the news that you could say it now" {
  expect summary(Week(:mom), 0, true) == no_way_left
}

test "a lost week is still lost at the big question and afterward, on a phone too" with test_tabs {
  tab = drift(:mom, :sunday, sent: 1)
  tab.resize(390, 800)
  expect tab.texts(css(".standing")) == [6, 6, 2, 4].map(points => "{points} points short")
  expect tab.texts(css(".summary")) == [no_way_left] and not tab.is_visible("Stuck?")
  expect tab.bounding_box(css(".summary")).width > 300.0

  compose(tab, "Sorry,|I'm probably|just tired|please don't hate me.")
  expect preview_lines(tab)[3..] == ["This doesn't say it."]
  tab.click("Send")
  wait(5s)
  expect tab.texts(css(".summary")) == [unsaid] and not tab.is_visible("Stuck?")
  expect tab.bounding_box(css(".summary")).width > 300.0

  go_back(tab, :saturday)
  expect tab.texts(css(".summary")) == [practice("4 phrases")] and tab.is_visible("Stuck?")
}

test "a missing opener doesn't lose the week, though it's too late for the tip" with test_tabs {
  tab = drift(:sweetheart, :saturday, sent: 1)
  say(tab, "Don't be mad, but|I admit|being scared|sorry again.")
  tab.click("Answer Jules")
  say(tab, narrow_weekend.to_jules)
  tab.click("Sleep until Sunday")
  compose(tab, narrow_weekend.small_talk)
  expect tab.is_visible("Stuck?")
  tab.click("Send")
  expect tab.is_visible("Jules is typing…") and not tab.is_visible("Stuck?")

  wait(10s)
  expect tab.texts(css(".standing")) == ["3 points short", "ready", "ready", "ready"]
  expect tab.texts(css(".summary"))
    == ["It's time, and you're missing 1 phrase. Get as close as you can."]
  say(tab, narrow_weekend.big_answer)
  expect tab.texts(css(".summary")) == ["It's been said, one way or another."]
  expect not tab.is_visible("Stuck?")
}
