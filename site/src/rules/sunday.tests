import ./players { Style, play }

fn verdict_on(contact: Contact, draft: [Phrase]) -> Verdict {
  wanted = note(contact)
  wanted.judge(sentence.understand(wanted.question, draft) else panic("it isn't grammatical"))
}

// Out of 40 weeks.
fn times_said(important: Contact, style: Style) -> Int {
  List
    .filled_by(40, seed => outcome(play(important, style, u64(seed)))?.verdict)
    .count(verdict => verdict != some(:unsaid))
}

test "a note answers its contact's last question" {
  contact = each(Contact.all)
  expect script.scenes(contact).last()?.question == note(contact).question
  expect verdict_on(contact, note(contact).phrases) == :word_for_word
}

test "the verdict goes by the middle of the sentence" {
  expect verdict_on(:boss, [:sorry, :i_wont, :do_it, :thats_final]) == :in_other_words
  expect verdict_on(:boss, [:with_respect, :i_wont, :do_it, :wink_wink]) == :in_other_words
  expect verdict_on(:mom, [:honestly, :im_not, :wearing_socks, :i_miss_you]) == :unsaid
  expect verdict_on(:sweetheart, [:hey_you, :i_appreciate, :you, :i_mean_it]) == :unsaid
}

test "the contact hears the note's meaning exactly when the verdict says that it was said" {
  wanted = note(each(Contact.all))
  meant = sentence.understand(wanted.question, wanted.phrases)?.gist
  for stem in grammar.stems(wanted.question) {
    completions = grammar.completions(wanted.question, stem)
    for completion in completions.all() {
      expect (completions.gist_of(completion) == meant)
        == (wanted.phrases[1..3] == [stem, completion])
    }
  }
}

test "the forecast gives each phrase's place, and the points that it lacks" {
  // On Monday the habits stand at 6, 2, 2, 1 and 1. "I won't" has 1 point, and needs to pass the 2
  // of "I'd love to", which would win a tie.
  expect note(:boss).forecast(Week(:boss).said()) == [
    Standing { phrase: :with_respect, place: 3, shortfall: 0 },
    Standing { phrase: :i_wont, place: 4, shortfall: 2 },
    Standing { phrase: :do_it, place: 3, shortfall: 0 },
    Standing { phrase: :thats_final, place: 6, shortfall: 3 },
  ]
}

test "there's no outcome before the week is over" { expect outcome(Week(:mom)) is none }

test "any week can be played to its end" (important: Contact, style: Style, seed: u64) {
  week = play(important, style, seed)
  expect week.sent.size == 3 + 18 + 2 and outcome(week) is not none
}

test "Sunday takes practice, and practice is usually enough" {
  important = each(Contact.all)
  expect outcome(play(important, :lazy, 0))?.verdict == some(:unsaid)
  expect times_said(important, :careless) <= 6
  expect times_said(important, :diligent) >= 30
}

test "all three stars can be earned, whomever Sunday is for" {
  important = each(Contact.all)
  outcomes =
    List.filled_by(40, seed => outcome(play(important, :tactful, u64(seed)))).filter_map(it => it)
  expect outcomes.any(found => Star.all.all(star => found.has_earned(star)))
}

test "a phrase that would win the tie only has to draw level" {
  expect note(:boss).standing([:sorry, :you], 0)
    == Standing { phrase: :with_respect, place: 5, shortfall: 1 }
}
