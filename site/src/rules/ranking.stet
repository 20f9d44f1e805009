// How the phone chooses its suggestions. `said` is every phrase that's been sent, to anyone. The
// scores are counted from it afresh each time, so there's no running total to go wrong.
import ./grammar { Question }
import ./phrases { Habit, Phrase }
import ./sentence { continuations, is_grammatical, sentence_size }

pub const bar_size = 3

// A phrase gets this much for each time it was sent, and 1 for each other phrase of its habit.
pub const points_per_use = 3

pub fn uses(said: [Phrase], phrase: Phrase) -> Int { said.count(other => other == phrase) }

pub fn strength(said: [Phrase], habit: Habit) -> Int { said.count(other => other.habit == habit) }

pub fn score(said: [Phrase], phrase: Phrase) -> Int {
  claim result
    == 3 * said.count(other => other == phrase)
      + said.count(other => other != phrase and other.habit == phrase.habit)

  // The habit's strength has already counted each of the phrase's own uses once.
  (points_per_use - 1) * uses(said, phrase) + strength(said, phrase.habit)
}

// The higher score comes first, and the factory's order settles a tie.
spec fn outranks(said: [Phrase], a: Phrase, b: Phrase) -> Bool {
  score(said, a) > score(said, b) or (score(said, a) == score(said, b) and Int(a) < Int(b))
}

// Every phrase that could come next, with the phone's favorite first.
pub fn ranked(said: [Phrase], question: Question, draft: [Phrase]) -> List<Phrase> {
  claim is_permutation(result, continuations(question, draft))
  claim every later in 0..result.size {
    every earlier in 0..later { not outranks(said, result[later], result[earlier]) }
  }

  continuations(question, draft).sorted_by(phrase => (-score(said, phrase), Int(phrase)))
}

pub fn suggestions(said: [Phrase], question: Question, draft: [Phrase]) -> List<Phrase> {
  spec candidates = continuations(question, draft)
  claim result.size == min(3, candidates.size)
  claim never panics
  claim every phrase in result { candidates.has(phrase) }
  claim every later in 0..result.size {
    every earlier in 0..later { not outranks(said, result[later], result[earlier]) }
  }

  // No button is wasted on a phrase that's already there.
  claim every later in 0..result.size {
    every earlier in 0..later { result[earlier] != result[later] }
  }

  claim every hidden in candidates {
    result.has(hidden) or every shown in result { outranks(said, shown, hidden) }
  }

  var best = ranked(said, question, draft)
  best.truncate(bar_size)
  best
}

// Whether the draft could have been made by tapping suggestions, and nothing else.
pub fn is_suggested(said: [Phrase], question: Question, draft: [Phrase]) -> Bool {
  claim result
    == every at in 0..draft.size { suggestions(said, question, draft[..at]).has(draft[at]) }
  claim if result { is_grammatical(question, draft) }

  for at, phrase in draft {
    if not suggestions(said, question, draft[..at]).has(phrase) { return false }
  }

  true
}

// Nobody is ever stranded. Whatever they've sent and whatever they've tapped, they have either
// three suggestions to go on with, or a sentence that will be understood.
pub proof fn never_stranded(said: [Phrase], question: Question, draft: [Phrase]) {
  require is_suggested(said, question, draft)
  claim if draft.size < sentence_size {
    suggestions(said, question, draft).size == 3
  } else {
    sentence.understand(question, draft) is not none
  }

  if draft.size < sentence_size { sentence.always_continues(question, draft) }
}

// Tapping any suggestion, or deleting the last phrase, leaves a draft that the phone accepts.
pub proof fn taps_are_accepted(said: [Phrase], question: Question, draft: [Phrase], tap: Phrase) {
  require draft.size < sentence_size
  claim is_suggested(said, question, draft + [tap])
    == (is_suggested(said, question, draft) and suggestions(said, question, draft).has(tap))
}

// Practice is never wasted: it gains a phrase ground on every other, and most on other habits.
pub proof fn practice_pays(said: [Phrase], phrase: Phrase, rival: Phrase) {
  require rival != phrase and said.size < Size.max_items()

  spec lead = score(said, phrase) - score(said, rival)
  spec new_lead = score(said + [phrase], phrase) - score(said + [phrase], rival)
  claim new_lead == lead + if rival.habit == phrase.habit { 2 } else { 3 }
}

// What the phone would say by itself, if its first suggestion were taken every time.
pub fn autopilot(said: [Phrase], question: Question) -> List<Phrase> {
  var draft = List<Phrase>()
  while suggestions(said, question, draft).first() is some(phrase) { draft.push(phrase) }

  draft
}

spec fn are_all_drafts(
  drafts: [List<Phrase>],
  said: [Phrase],
  question: Question,
  taps: Int,
) -> Bool {
  (every draft in drafts { draft.size == taps and is_suggested(said, question, draft) })
    and every draft: List<Phrase> {
      if draft.size == taps and is_suggested(said, question, draft) { drafts.has(draft) }
    }
}

// Every whole answer that can be made by tapping suggestions.
pub fn answers(said: [Phrase], question: Question) -> List<List<Phrase>> {
  claim are_all_drafts(result, said, question, sentence_size)

  var drafts: List<List<Phrase>> = [[]]
  for taps in 0..sentence_size {
    invariant are_all_drafts(drafts, said, question, taps)

    longer = drafts.flat_map(draft => suggestions(said, question, draft).map(tap => draft + [tap]))
    prove every draft in longer {
      draft.size == taps + 1 and is_suggested(said, question, draft)
    }

    prove every draft: List<Phrase> {
      if draft.size == taps + 1 and is_suggested(said, question, draft) { longer.has(draft) }
    } by {
      taps_are_accepted(said, question, draft[..taps], draft[taps])
      prove draft == draft[..taps] + [draft[taps]]
      prove drafts.has(draft[..taps])
    }

    drafts = longer
  }

  drafts
}

// The opener makes no difference to the stems and completions that are suggested.
pub proof fn opener_is_free(said: [Phrase], question: Question, draft: [Phrase], other: [Phrase]) {
  require 1 <= draft.size <= 2 and other.size == draft.size and draft[1..] == other[1..]
  claim suggestions(said, question, draft) == suggestions(said, question, other)
}
