// Building a sentence a phrase at a time, and reading it once it's whole.
import ./grammar { Gist, Question }
import ./phrases { Phrase }

pub const sentence_size = 4

// The phrases that may come next. There are none once the sentence is whole.
pub fn continuations(question: Question, draft: [Phrase]) -> List<Phrase> {
  match draft {
    [] => grammar.openers(question)
    [_] => grammar.stems(question)
    [_, stem] => grammar.completions(question, stem).all()
    [_, stem, completion] => {
      gist = grammar.completions(question, stem).gist_of(completion) else return []
      grammar.endings(gist)
    }
    else => []
  }
}

// Whether each phrase may follow the ones before it. The draft doesn't have to be finished.
pub fn is_grammatical(question: Question, draft: [Phrase]) -> Bool {
  for at, phrase in draft {
    if not continuations(question, draft[..at]).has(phrase) { return false }
  }

  true
}

// A whole, grammatical answer. Only `understand` can make one.
pub type Sentence { pub readonly phrases: List<Phrase>, pub readonly gist: Gist }
  claim @phrases.size == sentence_size

pub fn understand(question: Question, draft: [Phrase]) -> Sentence? {
  claim (result is not none) == (draft.size == sentence_size and is_grammatical(question, draft))
  claim if result is some(sentence) { sentence.phrases == draft }

  [_, stem, completion, _] = draft else return none
  if not is_grammatical(question, draft) { return none }
  Sentence { phrases: draft, gist: try grammar.completions(question, stem).gist_of(completion) }
}

// There are no dead ends: an unfinished draft always has at least three ways to go on.
pub proof fn always_continues(question: Question, draft: [Phrase]) {
  require is_grammatical(question, draft) and draft.size < sentence_size
  claim continuations(question, draft).size >= 3
}

// The phrases that set a sentence's tone, which are its opener and its ending.
pub fn Sentence.manner(self) -> List<Phrase> { [@phrases[0], @phrases[3]] }

pub fn Sentence.text(self) -> Text { written(@phrases) }

// What goes in front of the phrase at this position. An ending is set off by a comma.
pub table joint(at: Int) -> Str {
  0    => ""
  3    => ", "
  else => " "
}

pub fn written(draft: [Phrase]) -> Text {
  var text = ""
  for at, phrase in draft { text.add("{joint(at)}{phrase.words}") }

  text
}
