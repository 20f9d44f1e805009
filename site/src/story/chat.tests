import random
import ../rules/grammar { Gist }
import ./epilogue
import ./threads { meant_thread, tapped_thread, thread_of }

const to_boss: List<Phrase> = [:sorry, :i_will, :drop_everything, :kind_regards]

fn chat(contact: Contact, last_day: Day, drafts: List<List<Phrase>>) -> List<Text> {
  transcript(thread_of(contact, last_day, drafts))
}

fn transcript(thread: Thread) -> List<Text> {
  lines(thread).map(line => match line {
    :heading(day) => "# {day.title}"
    :theirs(text) => text
    :photo(photo) => "[{photo.name}]"
    :mine(answer) => "> {answer.text()}"
  })
}

test "the boss remarks on the worst phrase, replies to the meaning, and recalls it the next day" {
  expect chat(:boss, :tuesday, [to_boss, [:with_respect, :i_wont, :do_it, :wink_wink]]) == [
    "# Last week",
    "Tiny thing. Can you redo the whole Q3 deck by 7am?",
    "> Sorry, I'll drop everything, kind regards.",
    "Knew I could count on you.",
    "# Monday",
    "Morning. Priya has quit, somehow.",
    "Can you take over her accounts? There are only eleven.",
    "> With respect, I won't do it, wink wink.",
    "Why are you winking? What do you know?",
    "Huh. I didn't know you could do that. I'll ask Colin.",
    "# Tuesday",
    "Colin took the accounts. He's lying down now.",
    "[mug]",
    "New slogan. Wrote it myself. “Pembrook Labels: We Stick Around.”",
    "Like it?",
  ]
}

test "tomorrow's question doesn't come today" {
  shown = chat(:boss, :monday, [to_boss, [:sorry, :i_will, :do_it, :sorry_again]])
  expect shown.last() == "Superb. It's actually fourteen."
}

test "a message that's sent twice is noticed" {
  expect chat(:boss, :monday, [to_boss, to_boss])
    .has("You sent me those exact words last week. Efficient.")
}

test "a phrase is remarked on once, and a habit is counted when it becomes a pattern" {
  shown = chat(:boss, :thursday, [
    to_boss,
    [:tiger, :i_will, :do_it, :sorry_again],
    [:tiger, :i_love, :this, :gorgeous],
    [:hey_you, :i_will, :be_there, :you_snack],
    [:tiger, :i_remain, :on_track, :kind_regards],
  ])
  expect shown.count(line => line == "I am not a tiger. I am a regional director.") == 1
  expect shown.filter(line => line.contains("Denise"))
    == ["That's 5 incidents. Denise from HR is now on this thread."]
}

test "Gordon doesn't take Tuesday's yes for Monday's" {
  shown = transcript(meant_thread(:boss, [:yes, :no, :yes, :yes]))
  expect shown.has("Are you okay?") and not shown.any(line => line.contains("fourteen accounts"))
  expect transcript(meant_thread(:boss, [:no, :yes, :no, :no]))
    .has("Those fourteen accounts kept you here until midnight, I see.")
}

test "Sunday's big answer gets no quip, even on a phrase that's new to the contact" {
  var thread = meant_thread(:boss, List.filled(8, Gist.yes))
  thread.answers.push(
    sentence.understand(:ultimatum, [:tiger, :i_wont, :do_it, :wink_wink]) else panic("no sentence")
  )
  shown = transcript(thread)
  expect shown[shown.size - 2] == "> Ooh, tiger, I won't do it, wink wink."
  expect shown[shown.size - 1].starts_with("Well. Nineteen years")
}

test "Gordon doesn't forget on Sunday that he was refused on Saturday" {
  shown = transcript(meant_thread(:boss, List.filled(6, Gist.yes) + [:no, :yes, :no]))
  expect shown.any(line => line.contains("I'll do it myself"))
  expect not shown.any(line => line.contains("nobody has ever just said it"))
}

// The remark on each answer, or "" for none. This looks back over the thread, and has no Memory.
fn slow_remarks(contact: Contact, answers: [Sentence]) -> List<Text> {
  var made = List<Text>()
  for at, answer in answers {
    if at == 0 or at == 8 {
      made.push("")
      continue
    }

    var candidates = List<Text>()
    for day in 0..at {
      if answers[day] == answer { candidates.push(remarks.on_repeat(contact, Day.all[day])) }
    }

    tones = answers[..=at].flat_map(it => [it.phrases[0].habit, it.phrases[3].habit])
    for habit in [answer.phrases[0].habit, answer.phrases[3].habit] {
      times = tones.count(it => it == habit)
      if times >= 5 and not any n in 5..=times { made.has(remarks.on_habit(contact, habit, n)) } {
        candidates.push(remarks.on_habit(contact, habit, times))
      }
    }

    for phrase in answer.phrases.sorted_by(it => mood.liking(contact, it.habit)) {
      if remarks.on_phrase(contact, phrase) is some(text) and not made.has(text) {
        candidates.push(text)
      }
    }

    made.push(candidates.first() else "")
  }

  made
}

fn slow_transcript(contact: Contact, answers: [Sentence]) -> List<Text> {
  made = slow_remarks(contact, answers)
  var shown = List<Text>()
  for at in 0..min(answers.size + 1, 9) {
    scene = script.scenes(contact)[at]
    if at < 8 { shown.push("# {Day.all[at].title}") }
    for recall in scene.recalls {
      if answers[Int(recall.day)].gist == recall.gist { shown.push(recall.line) }
    }

    if scene.photo is some(photo) { shown.push("[{photo.name}]") }
    shown.extend(scene.asks)
    answer = answers.get(at) else break
    shown.push("> {answer.text()}")
    if made[at] != "" { shown.push(made[at]) }
    shown.push([scene.yes, scene.no, scene.dodge][Int(answer.gist)])
  }

  shown
}

// With fewer choices, messages repeat and habits form more often.
test "a whole chat matches a slow model" (contact: Contact, seed: u64) {
  var rng = random.new(seed)
  for choices in [1, 2, 3, 240] {
    taps = List.filled_by(9, _ => [0, 1, 2, 3].map(_ => u8(rng.below(choices))))
    for answered in 0..=9 {
      thread = tapped_thread(contact, taps[..answered])
      expect transcript(thread) == slow_transcript(contact, thread.answers)
    }
  }
}

// What's only so in some weeks: words that take it for granted, the day that settles it, and the
// answers after which it's so.
table details(contact: Contact) -> List<(Text, Day, List<Gist>)> {
  :boss       => [
    ("fourteen", :monday, [:yes]),
    ("colin", :monday, [:no]),
    ("a fan", :tuesday, [:yes]),
    ("chorus", :wednesday, [:yes]),
    ("struggling", :thursday, [:no]),
    ("my fault", :friday, [:no]),
  ]
  :mom        => [
    ("the lasagna", :monday, [:no]),
    ("spanish", :tuesday, [:yes]),
    ("salmon", :wednesday, [:yes, :dodge]),
    ("repaint", :wednesday, [:no]),
    ("coats", :thursday, [:yes]),
  ]
  :sweetheart => [
    ("your watch", :monday, [:yes]),
    ("rough week", :tuesday, [:no]),
    ("noodles", :friday, [:yes]),
    ("hated the house", :saturday, [:no]),
  ]
}

test "no line or epilogue takes for granted what didn't happen that week" (
  contact: Contact,
  gists: [Gist; 9],
) {
  shown = transcript(meant_thread(contact, gists))
  endings = [true, false].flat_map(is_strained => [
    Text(epilogue.after_week(contact, is_strained)),
    Text(epilogue.after_sunday(contact, true, is_strained)),
    Text(epilogue.after_sunday(contact, false, is_strained)),
  ])
  for (words, day, answers) in details(contact) {
    if answers.has(gists[Int(day)]) { continue }
    asked = transcript(meant_thread(contact, gists[..Int(day)])).size
    expect (shown[asked..] + endings).filter(line => line.lower_ascii().contains(words)) == []
  }
}
