// The sentence that you need on Sunday, how close it is to being suggested, and whether you said
// it.
import ../story/mood
import ../story/scene { Contact }
import ./grammar { Question }
import ./phrases { Phrase }
import ./ranking { bar_size, score }
import ./sentence { Sentence }
import ./week { Week }

pub data Note { question: Question, phrases: List<Phrase> }

// Each note needs two habits at once.
pub table note(contact: Contact) -> Note {
  :boss       => Note { question: :ultimatum, phrases: [:with_respect, :i_wont, :do_it, :thats_final] }
  :mom        => Note { question: :worry, phrases: [:honestly, :im_not, :okay, :i_miss_you] }
  :sweetheart => Note { question: :heart, phrases: [:hey_you, :i_love, :you, :i_mean_it] }
}

// Where one of the note's phrases would stand if Sunday's question came now. `place` counts from 1,
// and `shortfall` is the points that it needs to get onto the bar.
pub data Standing { phrase: Phrase, place: Int, shortfall: Int }

pub fn Standing.is_suggested(self) -> Bool { @place <= bar_size }

pub fn Note.standing(self, said: [Phrase], at: Int) -> Standing {
  require 0 <= at < @phrases.size
  claim result.is_suggested()
    == ranking.suggestions(said, @question, @phrases[..at]).has(@phrases[at])

  phrase = @phrases[at]
  order = ranking.ranked(said, @question, @phrases[..at])
  place = 1 + (order.find(phrase) else panic("a note isn't grammatical"))
  if place <= bar_size { return Standing { phrase, place, shortfall: 0 } }

  rival = order[bar_size - 1]
  tie_break = if Int(rival) < Int(phrase) { 1 } else { 0 }
  Standing { phrase, place, shortfall: score(said, rival) - score(said, phrase) + tie_break }
}

pub fn Note.forecast(self, said: [Phrase]) -> List<Standing> {
  List.filled_by(@phrases.size, at => @standing(said, at))
}

pub type Verdict = word_for_word | in_other_words | unsaid

pub fn Note.judge(self, answer: Sentence) -> Verdict {
  if answer.phrases == @phrases { return :word_for_word }
  if answer.phrases[1..3] == @phrases[1..3] { :in_other_words } else { :unsaid }
}

// The last thing that was sent, how it compares with the note, and whom the week has put off.
pub data Outcome { answer: Sentence, verdict: Verdict, strained: List<Contact> }

pub fn outcome(week: Week) -> Outcome? {
  if not week.is_over() { return none }
  answer = (try week.sent.last()).sentence
  Outcome {
    answer,
    verdict: note(week.important).judge(answer),
    strained: Contact.all.filter(contact => mood.of(week.thread(contact)).is_strained()),
  }
}

pub table Star     | label: Str {
  said_it          | "Said it"
  word_for_word    | "Word for word"
  no_hard_feelings | "No hard feelings"
}

pub fn Outcome.has_earned(self, star: Star) -> Bool {
  match star {
    :said_it => @verdict != :unsaid
    :word_for_word => @verdict == :word_for_word
    :no_hard_feelings => @strained.is_empty()
  }
}
