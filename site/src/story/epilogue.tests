test "Sunday's epilogue goes by whether it was said, and by the contact's mood" {
  (contact, was_said, if_content, if_strained) = each(
    (Contact.boss, true, "asking before he assumes", "update your résumé"),
    (Contact.boss, false, "you're his rock", "under review"),
    (Contact.mom, true, "two of you who know", "a very strange week"),
    (Contact.mom, false, "ask again at Thanksgiving", "very well, apparently"),
    (Contact.sweetheart, true, "look up flights", "hostage note"),
    (Contact.sweetheart, false, "postcards", "before the bench has gone cold"),
  )
  expect after_sunday(contact, was_said, false).contains(if_content)
  expect after_sunday(contact, was_said, true).contains(if_strained)
}

test "the other two contacts' epilogues go by their moods" {
  (contact, if_content, if_strained) = each(
    (Contact.boss, "one of ours", "Denise from HR"),
    (Contact.mom, "printed out", "hacked"),
    (Contact.sweetheart, "another week", "started packing"),
  )
  expect after_week(contact, false).contains(if_content)
  expect after_week(contact, true).contains(if_strained)
}

test "Mom's epilogues fit a week in which she repainted the room and fixed her own printer" {
  expect not after_sunday(:mom, false, true).contains("salmon")
  expect not after_week(:mom, false).contains("Spanish")
}
