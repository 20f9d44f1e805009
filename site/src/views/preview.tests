import test_tabs { BrowserTab, css, wait }
import ../narrow_weekend
import ../playing {
  begin, clear_draft, compose, drift, note_lines, open_chat, phrasebook, press_whatever,
  preview_lines, reasons, resume_at_last_question, warmths,
}
import ../rules/players { play }

with test_tabs

test "a whole draft says what it means, and what its tone will do" {
  tab = begin("Mom")
  expect warmths(tab) == ["2", "0", "1"]
  compose(tab, "With respect,|I should|sleep instead")
  expect preview_lines(tab) == []
  compose(tab, "and I miss you.")
  expect preview_lines(tab) == [
    "Gordon will take this as a no.",
    "Opener +1, ending −1.",
    "Warmth from 2 to 2 or 3, Steady.",
  ]

  tab.click("Send")
  expect preview_lines(tab) == []
  expect reasons(tab, "Gordon") == ["Last week yes +1 0 +1 2", "Monday no 0 +1 −1 2"]
}

test "a preview changes nothing, and goes with the last phrase" {
  tab = begin("Mom")
  (book, save) = (phrasebook(tab), tab.stored(:local, "diary"))
  compose(tab, "Ooh, tiger,|I should|sleep instead")
  screen = tab.screen()
  bubbles = tab.texts(css(".bubble .content"))
  compose(tab, "and I miss you.")
  wait(5s)
  expect preview_lines(tab) == [
    "Gordon will take this as a no.",
    "Opener −2, ending −1.",
    "Warmth from 2 to −1 or 0, Wary or Steady.",
  ]
  expect tab.texts(css(".feeling"))[0] == "Steady 2"
    and tab.texts(css(".bubble .content")) == bubbles
  expect phrasebook(tab) == book and tab.stored(:local, "diary") == save

  tab.click("Delete the last phrase")
  expect preview_lines(tab) == [] and tab.screen() == screen
  expect note_lines(tab) == ["4 points short", "2 points short", "2 points short", "ready"]
  expect phrasebook(tab) == book and tab.stored(:local, "diary") == save
}

test "a yes and a no look alike, until one is sent" {
  (clause, taken_as, warmth) = each(("on track", "yes", "−1"), ("at capacity", "no", "0"))
  tab = begin("Mom")
  open_chat(tab, "Mom")
  compose(tab, "Hey you,|I remain|{clause}|sorry again.")
  expect preview_lines(tab) == [
    "Mom will take this as a {taken_as}.",
    "Opener −1, ending 0.",
    "Warmth from 0 to −1 or 0, Wary or Steady.",
  ]
  tab.click("Send")
  expect warmths(tab)[1] == warmth
}

test "a dodge has one result" {
  tab = begin("Mom")
  open_chat(tab, "Mom")
  compose(tab, "Sorry,|I'm probably|just tired|please don't hate me.")
  expect preview_lines(tab)
    == ["Mom will take this as a dodge.", "Opener 0, ending 0.", "Warmth from 0 to −1, Wary."]
}

test "a reproach is answered by owning up, or by a denial" {
  tab = drift(:mom, :friday)
  compose(tab, "Don't be mad, but|I blame|myself|sorry again.")
  expect preview_lines(tab)[0] == "Gordon will take this as owning up."
  clear_draft(tab)
  compose(tab, "Don't be mad, but|I blame|the process|sorry again.")
  expect preview_lines(tab)[0] == "Gordon will take this as a denial."
}

test "each line of the note that would change says where it would stand" {
  tab = begin("Mom")
  summary = tab.texts(css(".summary"))
  compose(tab, "With respect,|I should|sleep instead|and I miss you.")
  expect note_lines(tab)
    == ["4 points short > 3 short", "2 points short > 3 short", "2 points short > ready", "ready"]
  expect tab.texts(css(".gain")) == ["3 short", "ready"] and tab.texts(css(".loss")) == ["3 short"]
  expect tab.name_of(css(".loss [role=img]")) == "would slip to"
  expect tab.name_of(css("li:first-child .gain [role=img]")) == "would improve to"
  expect tab.texts(css(".summary")) == summary
  expect tab.texts(css(".composer [role=status] .sr-only")) == [
    "“Honestly,” would go from 4 points short to 3 points short.",
    "“I'm not” would go from 2 points short to 3 points short.",
    "“okay” would go from 2 points short to ready.",
  ]

  tab.click("Send")
  expect note_lines(tab) == ["3 points short", "3 points short", "ready", "ready"]
}

test "a draft may move no line of the note, or cost it seven points" {
  tab = begin("Mom")
  compose(tab, "Sorry,|I should|have offered|sorry again.")
  expect preview_lines(tab).size == 3 and tab.count(css(".shift")) == 0
  clear_draft(tab)

  // Professional goes from 2 to 5, and is then third on three of the bars. That costs 1, 3 and 3.
  compose(tab, "Sorry,|I'll|do it|kind regards.")
  expect note_lines(tab)
    == ["4 points short > 5 short", "2 points short > 5 short", "2 points short", "ready > 3 short"]
  expect tab.count(css(".loss")) == 3
}

test "the answer to the big question gets the ending's verdict, and moves no line of the note" {
  (draft, verdict, headline) = each(
    ("Honestly,|I'm not|okay|and I miss you.", "This says it word for word.", "You said it."),
    (
      "Between us,|I'm not|okay|and I miss you.",
      "This says it, more or less.",
      "You said it, more or less.",
    ),
    (
      "Honestly,|I'm probably|okay|and I mean it.",
      "This doesn't say it.",
      "That's not what you meant.",
    ),
  )
  tab = resume_at_last_question(play(:mom, :tactful, 0))
  compose(tab, draft)
  expect preview_lines(tab)[3..] == [verdict]
  expect note_lines(tab) == ["ready", "ready", "ready", "ready"]
  tab.click("Send")
  wait(5s)
  tab.click("Put the phone down")
  expect tab.texts(css("h1")) == [headline]
}

const warning = "After this, there'd be no way left to say it."

// Taps the first suggestions, and returns what the preview has after its meaning and its tone.
fn try_whatever(tab: BrowserTab) -> List<Text> {
  press_whatever(tab)
  preview_lines(tab)[3..]
}

fn send_and_go_on(tab: BrowserTab) {
  tab.click("Send")
  wait(5s)
  if tab.count(css(".next")) > 0 { tab.click(css(".next")) }
}

test "only the message that loses the week has the warning, and it can still be sent" {
  tab = drift(:mom, :saturday)

  // These are Saturday's three messages, and Sunday's first.
  for (is_warned, is_lost) in [(false, false), (true, false), (false, true), (false, true)] {
    expect try_whatever(tab) == if is_warned { [warning] } else { [] }
    expect tab.has_text(css(".summary"), "no way left") == is_lost
    send_and_go_on(tab)
  }

  expect try_whatever(tab) == ["This doesn't say it."]
}

test "Saturday's second message is warned whomever it's to, even if it moves no line of the note" {
  tab = drift(:mom, :saturday)
  open_chat(tab, "Jules")
  compose(tab, "Sorry,|I don't deserve|your patience|please don't hate me.")
  expect preview_lines(tab)[3..] == []
  send_and_go_on(tab)

  compose(tab, "Sorry,|I should|have offered|sorry again.")
  expect preview_lines(tab)[0].starts_with("Gordon")
  expect preview_lines(tab)[3..] == [warning] and tab.count(css(".shift")) == 0
  tab.click("Send")
  wait(5s)
  expect tab.has_text(css(".summary"), "There's no way left")
  expect tab.is_visible("Stuck?") and tab.is_visible("Answer Mom")
}

test "the warnings lead the way through a narrow weekend" {
  tab = drift(:sweetheart, :saturday)
  compose(tab, narrow_weekend.to_gordon)
  expect preview_lines(tab)[3..] == []
  send_and_go_on(tab)
  expect try_whatever(tab) == []
  send_and_go_on(tab)

  expect try_whatever(tab) == [warning]
  clear_draft(tab)
  compose(tab, narrow_weekend.to_jules)
  expect preview_lines(tab)[3..] == []
  send_and_go_on(tab)

  expect try_whatever(tab) == [warning]
  clear_draft(tab)
  compose(tab, narrow_weekend.small_talk)
  expect preview_lines(tab)[3..] == []
  expect note_lines(tab)
    == ["3 points short", "1 point short > ready", "2 points short > ready", "ready"]
  send_and_go_on(tab)

  expect try_whatever(tab) == ["This doesn't say it."]
  expect note_lines(tab) == ["3 points short", "ready", "ready", "ready"]
  clear_draft(tab)
  compose(tab, narrow_weekend.big_answer)
  expect preview_lines(tab)[2..]
    == ["Warmth from −10 to −10 or −9, Cold.", "This says it, more or less."]
  send_and_go_on(tab)
  expect tab.texts(css("h1")) == ["You said it, more or less."]
}

test "the preview arrives in a status that's already there, and leaves the focus to Send" {
  tab = begin("Mom")
  status = css(".composer [role=status]")
  expect tab.count(status) == 1
  press_whatever(tab)
  expect tab.has_text(status, "Gordon will take this as a yes.") and tab.is_focused("Send")
}

test "the preview goes when the draft does" {
  tab = begin("Mom")
  press_whatever(tab)
  expect preview_lines(tab).size == 3
  open_chat(tab, "Jules")
  expect preview_lines(tab) == []
}

// Taps the last phrase, and then scrolls Send from one edge of the window to the other.
fn expect_beside_send(tab: BrowserTab, height: Int) {
  scroll_send_to(tab, height - 130)
  before = (tab.bounding_box("Send"), tab.bounding_box(css(".note")))
  tab.press("1")
  expect (tab.bounding_box("Send"), tab.bounding_box(css(".note"))) == before
  expect not tab.overflows_horizontally(css("html"))
  expect not tab.overflows_horizontally(css(".note ol"))

  for top in [0, height - 130, height - 80, height - 40] {
    scroll_send_to(tab, top)
    (send, card, screen) = (
      tab.bounding_box("Send"),
      tab.bounding_box(css(".preview")),
      tab.bounding_box(css(".screen")),
    )
    expect card.y >= 0.0 and card.y + card.height <= min(F64(height), screen.y + screen.height)
    expect not card.overlaps(send) and not tab.overflows_horizontally(css(".preview"))
  }
}

// The page may end before Send gets there.
fn scroll_send_to(tab: BrowserTab, top: Int) {
  tab.scroll_by(css(".entry"), 0, tab.bounding_box("Send").y - F64(top))
}

test "in any window, the preview is in view whenever Send is, and doesn't move it" {
  set_time_limit(2m)
  (width, height) = each((320, 480), (360, 680), (844, 390), (800, 700), (1280, 800))
  tab = begin("Mom")
  tab.resize(width, height)
  compose(tab, "With respect,|I'll|do it")
  expect_beside_send(tab, height)
  expect tab.count(css(".shift")) > 0
}

test "the tallest preview, which has the warning, is also in view whenever Send is" {
  set_time_limit(2m)
  (width, height) = each((320, 480), (360, 680), (844, 390))
  tab = drift(:mom, :saturday, sent: 1)
  tab.resize(width, height)
  press_whatever(tab, phrases: 3)
  expect_beside_send(tab, height)
  expect tab.is_visible(warning)
}
