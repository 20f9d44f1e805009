import ./threads { meant_thread, thread_of }

test "warmth adds up the answer that was hoped for, a dodge, and the tone" {
  // This is 1 for the yes and 1 for the ending.
  expect warmth(thread_of(:boss, :monday, [[:sorry, :i_will, :do_it, :kind_regards]])) == 2

  // This is -1 for the dodge, -2 for the opener and -1 for the ending.
  expect warmth(thread_of(:boss, :monday, [[:tiger, :i_will, :circle_back, :i_miss_you]])) == -4
}

test "a plain refusal costs nothing" {
  expect warmth(thread_of(:boss, :monday, [[:sorry, :i_wont, :do_it, :thats_final]])) == 0
}

test "the same words warm the sweetheart and chill the mother" {
  expect warmth(thread_of(:sweetheart, :monday, [[:hey_you, :i_cant, :wait, :gorgeous]])) == 3
  expect warmth(thread_of(:mom, :monday, [[:hey_you, :im_probably, :okay, :gorgeous]])) == -2
}

test "each contact has their own tastes" {
  // The habits are Apologetic, Professional, Flirty, Heartfelt and Firm.
  expect Habit.all.map(habit => liking(:boss, habit)) == [0, 1, -2, -1, 0]
  expect Habit.all.map(habit => liking(:mom, habit)) == [0, -2, -1, 1, 0]
  expect Habit.all.map(habit => liking(:sweetheart, habit)) == [-1, -2, 1, 1, 0]
}

// The scenes, each named by its last question, in which a no goes down better than a yes.
fn glad_of_a_no(contact: Contact) -> List<Text> {
  var found = List<Text>()
  for at, scene in script.scenes(contact) {
    // These answers all have the same tone.
    [yes, no, dodge] = Gist.all.map(
      gist => warmth(meant_thread(contact, List.filled(at, Gist.yes) + [gist]))
    ) else panic("there are three meanings")
    expect [yes - dodge, no - dodge].sorted() == [1, 2]
    if no > yes { found.push("{scene.day.title}: {scene.asks.last() else ""}") }
  }

  found
}

test "Gordon always hopes for a yes" { expect glad_of_a_no(:boss) == [] }

test "Mom hopes to hear that you aren't fine, and that you hate the salmon room too" {
  expect glad_of_a_no(:mom) == [
    "Last week: You sounded funny on the phone. Are you all right?",
    "Monday: Are you eating? Are you all right?",
    "Wednesday: Do you like it?",
    "Sunday: Are you okay?",
  ]
}

test "Jules hopes that you hate the far-off house, and aren't fine about it" {
  expect glad_of_a_no(:sweetheart) == ["Saturday: do you like it?", "Sunday: are you doing ok?"]
}
