import ../rules/grammar { Gist, Question }

test "everyone writes once a day, and twice on Sunday" {
  expect scenes(each(Contact.all)).map(scene => scene.day) == Day.all.list() + [Day.sunday]
}

test "a contact only recalls days that have passed" {
  for scene in scenes(each(Contact.all)) {
    expect scene.recalls.all(recall => Int(recall.day) < Int(scene.day))
  }
}

test "each answer to a scene gets a reply of its own" {
  for scene in scenes(each(Contact.all)) {
    replies = [scene.reply(:yes), scene.reply(:no), scene.reply(:dodge)]
    expect Set.of(replies).size == 3 and not replies.has("")
  }
}

// A few words from each scene's reply to a yes, and from its reply to a no, in the scenes' order.
table reactions(contact: Contact) -> List<(Text, Text)> {
  :boss       => [
    ("count on you", "I see"),
    ("Superb", "I'll ask Colin"),
    ("Good, because", "Bold of you"),
    ("You and I", "both halves"),
    ("Box checked", "isn't a box"),
    ("own it", "it was me"),
    ("the spirit", "do it myself"),
    ("Excellent", "won't fix"),
    ("count on you", "have your Sunday"),
  ]
  :mom        => [
    ("If you say so", "thought not"),
    ("broken wrist", "I knew it"),
    ("Wonderful", "allowed to be busy"),
    ("That's kind", "neither do I"),
    ("Act surprised", "thought of that"),
    ("no ships came", "Too late"),
    ("not angry", "back to guessing"),
    ("mine too", "Stand, then"),
    ("believe you", "getting my keys"),
  ]
  :sweetheart => [
    ("it's a date", "another time"),
    ("side door", "devastated"),
    ("me too", "sad animals"),
    ("lifesaver", "kevin can do it"),
    ("thank you", "read too much"),
    ("dry noodles", "by myself"),
    ("it's nice", "me neither"),
    ("one of us should be", "me neither"),
    ("i love you too", "clear, at least"),
  ]
}

test "a yes gets the reply that was written for a yes, and a no the one for a no" {
  contact = each(Contact.all)
  for at, scene in scenes(contact) {
    (to_yes, to_no) = reactions(contact)[at]
    expect scene.reply(:yes).contains(to_yes) and scene.reply(:no).contains(to_no)
  }
}

// A few words from a recollection, the answer that it recalls, and a few words from that question.
table memories(contact: Contact) -> List<(Text, Gist, Text)> {
  :boss       => [
    ("Priya's clients", :yes, "her accounts"),
    ("Colin took", :no, "her accounts"),
    ("you're a fan", :yes, "New slogan"),
    ("slogan feedback", :no, "New slogan"),
    ("fourteen accounts", :yes, "her accounts"),
    ("second chorus", :yes, "karaoke"),
    ("without you", :no, "karaoke"),
    ("taken responsibility", :yes, "RASPBERRY HAM"),
    ("my fault", :no, "RASPBERRY HAM"),
    ("struggling", :no, "Are you okay?"),
    ("you're fine", :yes, "Are you okay?"),
  ]
  :mom        => [
    ("doing so well", :yes, "Are you eating?"),
    ("now in Spanish", :yes, "printer"),
    ("printer myself", :no, "printer"),
    ("lasagna", :no, "Are you eating?"),
    ("we both hate it", :no, "Assertive Salmon"),
    ("second coat", :yes, "Assertive Salmon"),
    ("Carol's coats", :yes, "new hip"),
    ("were missed", :no, "new hip"),
    ("what you said", :yes, "tell me things"),
    ("tried guessing", :no, "tell me things"),
  ]
  :sweetheart => [
    ("kevin liked you", :yes, "wants to meet you"),
    ("forgiven you", :no, "wants to meet you"),
    ("rough week", :no, "two months today"),
    ("your exact question", :yes, "interview"),
    ("no thanks to kevin", :no, "interview"),
    ("thanks for last night", :yes, "noodles"),
    ("by myself", :no, "noodles"),
    ("hated the house", :no, "sea view"),
    ("liked the house", :yes, "sea view"),
  ]
}

test "each recollection is about the question and the answer that it's tied to" {
  contact = each(Contact.all)
  recalls = scenes(contact).flat_map(scene => scene.recalls)
  expect recalls.size == memories(contact).size
  for at, recall in recalls {
    (words, gist, topic) = memories(contact)[at]
    expect recall.line.contains(words) and recall.gist == gist
    expect scenes(contact)[Int(recall.day)].asks.any(line => line.contains(topic))
  }
}

test "each scene is answered as the kind of question that it asks" {
  wordings: List<(Text, List<Question>)> = [
    ("Can you|Could you|could you|Would you", [:favor]),
    ("You in?|Will you come?|dinner sunday?|come to|come get", [:invitation]),
    ("all right?|you okay?|holding up?|doing ok?", [:check_in, :worry]),
    ("Like it?|like it?|good picture?", [:opinion]),
    ("like to say?|tell me things?|what happened", [:reproach]),
    ("won't you?", [:ultimatum]),
    ("want to tell me?", [:heart]),
  ]
  for scene in scenes(each(Contact.all)) {
    asked = scene.asks.last() else ""
    kinds = wordings
      .filter(((cues, _)) => cues.split('|').list().any(cue => asked.contains(cue)))
      .flat_map(((_, questions)) => questions)
    expect kinds.has(scene.question)
  }
}
