import ./phrases

fn answer_on_autopilot(edit week: Week, to: Contact) {
  scene = week.thread(to).open_scene() else panic("{to.title} isn't waiting")
  expect week.send(to, ranking.autopilot(week.said(), scene.question))
}

test "the week starts on Monday, with last week's habits and three people waiting" {
  week = Week(:boss)
  expect week.day == :monday
  expect phrases.Habit.all.map(habit => ranking.strength(week.said(), habit)) == [6, 2, 2, 1, 1]
  expect Contact.all.all(contact => week.is_waiting(contact))
}

test "only a whole sentence of suggestions is sent, and only once" {
  var week = Week(:boss)
  expect not week.send(:boss, [])
  expect not week.send(:boss, [:sorry, :i_will, :do_it])
  expect not week.send(:boss, [:sorry, :i_wont, :do_it, :sorry_again])
  expect week == Week(:boss)
  expect week.send(:boss, [:sorry, :i_will, :do_it, :kind_regards])
  expect not week.send(:boss, [:sorry, :i_will, :do_it, :kind_regards])
}

test "what's sent to the sweetheart changes what's suggested for the boss" {
  var week = Week(:boss)
  expect ranking.suggestions(week.said(), :favor, []) == [:sorry, :with_respect, :tiger]
  expect week.send(:sweetheart, [:hey_you, :i_cant, :wait, :gorgeous])
  expect ranking.suggestions(week.said(), :favor, []) == [:sorry, :tiger, :with_respect]
  expect week.thread(:boss) == Week(:boss).thread(:boss)
}

test "the day can't end while someone is waiting" {
  var week = Week(:mom)
  for contact in Contact.all {
    expect not week.sleep()
    answer_on_autopilot(edit week, contact)
  }

  expect week.sleep() and week.day == :tuesday
}

test "only the important contact writes on Sunday, and the week ends after their second question" {
  important = each(Contact.all)
  var week = Week(important)
  for _ in 0..6 {
    for contact in Contact.all { answer_on_autopilot(edit week, contact) }
    expect not week.is_over() and week.sleep()
  }

  for _ in 0..2 {
    expect Contact.all.filter(contact => week.is_waiting(contact)) == [important]
    answer_on_autopilot(edit week, important)
  }

  expect week.is_over() and not week.sleep()
}

test "the stage moves on with Saturday's second message, and with each one after it" {
  var week = Week(each(Contact.all)), stages = List<Stage>()
  while not week.is_over() {
    if week.is_day_done() { expect week.sleep() }
    to = Contact.all.last_where(contact => week.is_waiting(contact)) else panic("nobody is waiting")
    answer_on_autopilot(edit week, to)
    if week.day is :saturday | :sunday { stages.push(week.stage()) }
  }

  expect stages == [:early, :saturdays_last, :small_talk, :big_question, :over]
}

const old_promise: List<Phrase> = [:sorry, :i_will, :drop_everything, :kind_regards]

test "a contact's own earlier message can be reused, but only while they're waiting" {
  var week = Week(:mom)
  expect week.reusable(:boss) == [old_promise]
  expect week.reusable(:sweetheart) == [[:hey_you, :i_cant, :wait, :sorry_again]]
  expect week.send(:boss, old_promise)
  expect week.reusable(:boss) == []
}

test "a message can't be reused while one of its phrases is crowded out" {
  var week = Week(:mom)

  // Two flirty endings now beat "kind regards.", until Professional has had some practice.
  expect week.send(:sweetheart, [:hey_you, :i_cant, :wait, :gorgeous])
  expect week.reusable(:boss) == []
  expect week.send(:mom, [:sorry, :i_remain, :on_track, :sorry_again])
  expect week.reusable(:boss) == [old_promise]
}

test "a message can't be reused for a question that it doesn't fit, or in another chat" {
  var week = Week(:mom)
  expect week.send(:boss, old_promise)
  answer_on_autopilot(edit week, :mom)
  answer_on_autopilot(edit week, :sweetheart)
  expect week.sleep()

  // On Tuesday, Gordon wants an opinion, and it's Mom who asks a favor.
  expect week.reusable(:boss) == [] and week.reusable(:mom) == []
  expect week.send(:mom, old_promise)
}
