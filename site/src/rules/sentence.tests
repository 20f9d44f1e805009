fn every_draft(question: Question, size: Int) -> List<List<Phrase>> {
  var drafts: List<List<Phrase>> = [[]]
  for _ in 0..size {
    drafts = drafts.flat_map(draft => continuations(question, draft).map(next => draft + [next]))
  }

  drafts
}

fn gist(question: Question, draft: [Phrase]) -> Gist? { understand(question, draft)?.gist }

test "the completion can turn a refusal into a promise" {
  expect gist(:favor, [:sorry, :i_wont, :do_it, :thats_final]) == some(:no)
  expect gist(:favor, [:sorry, :i_wont, :let_you_down, :gorgeous]) == some(:yes)
  expect gist(:favor, [:sorry, :i_wont, :promise_anything, :end_of_story]) == some(:dodge)
}

test "a draft that's unfinished, too long or out of place isn't understood" {
  expect gist(:favor, []) is none
  expect gist(:favor, [:sorry, :i_will, :do_it]) is none
  expect gist(:favor, [:sorry, :i_will, :do_it, :gorgeous, :gorgeous]) is none
  expect gist(:favor, [:i_will, :sorry, :do_it, :gorgeous]) is none
  expect gist(:favor, [:sorry, :i_will, :do_it, :thats_final]) is none
  expect gist(:check_in, [:sorry, :i_will, :do_it, :gorgeous]) is none
}

test "a sentence is written with its spaces and its comma" {
  expect written([:sorry, :i_will]) == "Sorry, I'll"
  expect written([:dont_be_mad, :i_cant, :wait, :gorgeous])
    == "Don't be mad, but I can't wait, gorgeous."
}

test "every path ends as a sentence that's capitalized, punctuated and understood" {
  question = each(Question.all)
  for draft in every_draft(question, sentence_size) {
    text = (understand(question, draft) else panic("{written(draft)} isn't understood")).text()
    expect text[0] is 'A'..='Z'
    expect text.ends_with(".") or text.ends_with("?")
  }
}

test "no phrase is listed twice in one place, so a clause has only one meaning" {
  question = each(Question.all)
  for draft in every_draft(question, each(0..sentence_size)) {
    next = continuations(question, draft)
    expect Set.of(next).size == next.size
  }
}

test "every phrase is used in some sentence" {
  used = Question.all.flat_map(question => every_draft(question, sentence_size)).flat_map(it => it)
  expect Phrase.all.filter(phrase => not used.has(phrase)) == []
}

test "no two phrases read the same, so different suggestions look different" {
  expect Set.of(Phrase.all.map(phrase => Text(phrase.words))).size == Phrase.all.size
}
