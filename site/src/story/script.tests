import ./scene { Day }

test "everyone writes once a day, and twice on Sunday" {
  expect scenes(each(Contact.all)).map(scene => scene.day) == Day.all.list() + [Day.sunday]
}

test "a contact only recalls days that have passed" {
  for scene in scenes(each(Contact.all)) {
    expect scene.recalls.all(recall => Int(recall.day) < Int(scene.day))
  }
}

test "each answer to a scene gets a reply of its own" {
  for scene in scenes(each(Contact.all)) {
    replies = [scene.reply(:yes), scene.reply(:no), scene.reply(:dodge)]
    expect Set.of(replies).size == 3 and not replies.has("")
  }
}
