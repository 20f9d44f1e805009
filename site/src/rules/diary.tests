import ./players { diary_of, play }

const yes_to_boss: Move = :send(:boss, [:sorry, :i_will, :do_it, :kind_regards])
const saved_week: Str = embed "saved_week.json"
const unsuggested: Move = :send(:mom, [:to_be_clear, :im_not, :on_track, :thats_final])

test "nothing is recorded before a week is begun" {
  var diary = Diary {}
  expect diary.week() is none and not diary.record(yes_to_boss)
}

test "a move that's made twice is recorded once" {
  var diary = Diary { important: :mom }
  expect diary.record(yes_to_boss)
  expect not diary.record(yes_to_boss)
  expect diary.moves == [yes_to_boss]
}

test "a forged message is dropped with all that follows it, and the week goes on" {
  var diary = Diary { important: :mom, moves: [unsuggested, yes_to_boss] }
  expect diary.week() == Week(:mom)
  expect diary.record(yes_to_boss)
  expect diary.moves == [yes_to_boss]
}

test "a saved week reads back the same" (important: Contact, seed: u64) {
  played = play(important, :careless, seed)
  expect json.decode<Diary>(json.encode(diary_of(played))).week() == played
}

// A save is played again under today's rules, so a change of balance can cut players' weeks short.
test "a week that was saved by an earlier version still plays to the same ending" {
  week = json.decode<Diary>(saved_week).week() else panic("there's no week")
  expect week.sent.size == 3 + 20
  expect sunday.outcome(week)?.answer.text() == "Honestly, I'm not okay, and I miss you."
}

test "going back keeps just the days before that morning" {
  played = play(:boss, :careless, 1)
  morning = each(Day.all[1..])
  var diary = diary_of(played)
  diary.go_back(morning)
  expect diary.week()?.day == morning
  expect diary.week()?.sent == played.sent.filter(message => Int(message.day) < Int(morning))
}

test "a Sunday that went well is remembered in later weeks" {
  expect diary_of(play(:sweetheart, :lazy, 0)).told == []
  var diary = diary_of(play(:sweetheart, :diligent, 0))
  diary.start_over(:boss)
  expect diary == Diary { important: :boss, told: [:sweetheart] }
}

test "a week that's still being played is neither put away nor replaced" {
  var diary = Diary { important: :mom, moves: [yes_to_boss] }
  expect not diary.apply(diary.week(), each(Change.begin(:boss), Change.put_away))
  expect diary.moves == [yes_to_boss]
}
