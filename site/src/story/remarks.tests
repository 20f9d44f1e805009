test "each contact remarks in their own voice" {
  expect on_phrase(:boss, :tiger) == "I am not a tiger. I am a regional director."
  expect on_phrase(:mom, :tiger) == "Nobody has called me tiger since your father."
  expect on_phrase(:sweetheart, :tiger) == "rawr. sorry. i'm at work"
}

test "Jules doesn't take an email for socks, or socks for an email" {
  expect on_phrase(:sweetheart, :per_my_email) == "did you just per-my-last-email me"
  expect on_phrase(:sweetheart, :wearing_socks) == "no socks. scandalous"
}

test "a remark on a habit gives the real count" {
  times = each(5, 12)
  expect on_habit(each(Contact.all), each(Habit.all), times).contains("hat's {times} ")
}

test "a remark on a repeat names the day of the first message" {
  expect on_repeat(:boss, :wednesday) == "You sent me those exact words on Wednesday. Efficient."
  expect on_repeat(:mom, :tuesday) == "You said exactly that on Tuesday. Is this a recording?"
  expect on_repeat(:sweetheart, :friday).starts_with("you sent me that exact text on friday.")
  expect on_repeat(each(Contact.all), :last_week).contains(" last week.")
}
