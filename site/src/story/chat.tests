import ./threads { thread_of }

const to_boss: List<Phrase> = [:sorry, :i_will, :drop_everything, :kind_regards]

fn chat(contact: Contact, last_day: Day, drafts: List<List<Phrase>>) -> List<Text> {
  lines(thread_of(contact, last_day, drafts)).map(line => match line {
    :heading(day) => "# {day.title}"
    :theirs(text) => text
    :photo(photo) => "[{photo.name}]"
    :mine(answer) => "> {answer.text()}"
  })
}

test "the boss remarks on the worst phrase, replies to the meaning, and recalls it the next day" {
  expect chat(:boss, :tuesday, [to_boss, [:with_respect, :i_wont, :do_it, :wink_wink]]) == [
    "# Last week",
    "Tiny thing. Can you redo the whole Q3 deck by 7am?",
    "> Sorry, I'll drop everything, kind regards.",
    "Knew I could count on you.",
    "# Monday",
    "Morning. Priya has quit, somehow.",
    "Can you take over her accounts? There are only eleven.",
    "> With respect, I won't do it, wink wink.",
    "Why are you winking? What do you know?",
    "Huh. I didn't know you could do that. I'll ask Colin.",
    "# Tuesday",
    "Colin took the accounts. He's lying down now.",
    "[mug]",
    "New slogan. Wrote it myself. “Pembrook Labels: We Stick Around.”",
    "Like it?",
  ]
}

test "tomorrow's question doesn't come today" {
  shown = chat(:boss, :monday, [to_boss, [:sorry, :i_will, :do_it, :sorry_again]])
  expect shown.last() == "Superb. It's actually fourteen."
}

test "a message that's sent twice is noticed" {
  expect chat(:boss, :monday, [to_boss, to_boss])
    .has("You sent me those exact words last week. Efficient.")
}

test "a phrase is remarked on once, and a habit is counted when it becomes a pattern" {
  shown = chat(:boss, :thursday, [
    to_boss,
    [:tiger, :i_will, :do_it, :sorry_again],
    [:tiger, :i_love, :this, :gorgeous],
    [:hey_you, :i_will, :be_there, :you_snack],
    [:tiger, :i_remain, :on_track, :kind_regards],
  ])
  expect shown.count(line => line == "I am not a tiger. I am a regional director.") == 1
  expect shown.filter(line => line.contains("Denise"))
    == ["That's 5 incidents. Denise from HR is now on this thread."]
}
