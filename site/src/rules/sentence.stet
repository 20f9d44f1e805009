// Building a sentence a phrase at a time, and reading it once it's whole.
import ./grammar { Gist, Question }
import ./phrases { Phrase }

pub const sentence_size = 4

// The phrases that may come next. There are none once the sentence is whole.
pub fn continuations(question: Question, draft: [Phrase]) -> List<Phrase> {
  claim result.all_distinct(phrase => phrase)

  match draft {
    [] => grammar.openers(question)
    [_] => grammar.stems(question)
    [_, stem] => grammar.completions(question, stem).all()
    [_, stem, completion] => {
      gist = grammar.completions(question, stem).gist_of(completion) else return []
      grammar.endings(gist)
    }
    else => []
  }
}

// Whether each phrase may follow the ones before it. The draft doesn't have to be finished.
pub fn is_grammatical(question: Question, draft: [Phrase]) -> Bool {
  claim result == every at in 0..draft.size { continuations(question, draft[..at]).has(draft[at]) }

  for at, phrase in draft {
    if not continuations(question, draft[..at]).has(phrase) { return false }
  }

  true
}

// Whether the grammar lists this clause under this meaning.
spec fn means(question: Question, stem: Phrase, completion: Phrase, gist: Gist) -> Bool {
  listed = grammar.completions(question, stem)
  match gist {
    :yes => listed.yes.has(completion)
    :no => listed.no.has(completion)
    :dodge => listed.dodge.has(completion)
  }
}

// A whole, grammatical answer. Only `understand` can make one.
pub type Sentence { pub readonly phrases: List<Phrase>, pub readonly gist: Gist }
  claim @phrases.size == sentence_size

pub fn understand(question: Question, draft: [Phrase]) -> Sentence? {
  claim (result is not none) == (draft.size == sentence_size and is_grammatical(question, draft))
  claim if result is some(sentence) {
    sentence.phrases == draft
      and grammar.openers(question).has(draft[0])
      and grammar.stems(question).has(draft[1])
      and means(question, draft[1], draft[2], sentence.gist)
      and grammar.endings(sentence.gist).has(draft[3])
  }

  [_, stem, completion, _] = draft else return none
  if not is_grammatical(question, draft) { return none }
  Sentence { phrases: draft, gist: try grammar.completions(question, stem).gist_of(completion) }
}

// There are no dead ends: an unfinished draft always has at least three ways to go on.
pub proof fn always_continues(question: Question, draft: [Phrase]) {
  require is_grammatical(question, draft) and draft.size < sentence_size
  claim continuations(question, draft).size >= 3
}

// Nothing that the grammar lists is left out of the running.
pub proof fn listed_is_offered(
  question: Question,
  opener: Phrase,
  stem: Phrase,
  completion: Phrase,
  gist: Gist,
) {
  claim grammar.openers(question).all(it => continuations(question, []).has(it))
  claim grammar.stems(question).all(it => continuations(question, [opener]).has(it))
  claim if means(question, stem, completion, gist) {
    continuations(question, [opener, stem]).has(completion)
      and grammar.endings(gist)
        .all(it => continuations(question, [opener, stem, completion]).has(it))
  }
}

// No clause is ambiguous, so a sentence means the same however it opens and ends.
pub proof fn has_one_meaning(question: Question, stem: Phrase, completion: Phrase) {
  claim every one: Gist {
    every other: Gist {
      if means(question, stem, completion, one) and means(question, stem, completion, other) {
        one == other
      }
    }
  }
}

spec fn are_opposites(stem: Phrase, other: Phrase) -> Bool {
  match stem {
    :i_will | :i_should | :id_love_to => other is :i_wont | :i_cant | :id_hate_to
    :im_probably | :i_remain => other == :im_not
    else => false
  }
}

// Nobody who says "I won't do it" is taken to have said "I'll do it", and likewise for the other
// stems that contradict each other.
pub proof fn opposites_differ(question: Question, stem: Phrase, other: Phrase, completion: Phrase) {
  require are_opposites(stem, other)
  claim every gist: Gist {
    not (means(question, stem, completion, gist) and means(question, other, completion, gist))
  }
}

// The phrases that set a sentence's tone, which are its opener and its ending.
pub fn Sentence.tone_phrases(self) -> List<Phrase> { [@phrases[0], @phrases[3]] }

pub fn Sentence.text(self) -> Text { written(@phrases) }

// What goes in front of the phrase at this position. An ending is set off by a comma.
pub table joint(at: Int) -> Str {
  0    => ""
  3    => ", "
  else => " "
}

pub fn written(draft: [Phrase]) -> Text {
  var text = ""
  for at, phrase in draft { text.add("{joint(at)}{phrase.words}") }

  text
}
