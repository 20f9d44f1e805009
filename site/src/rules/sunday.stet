// The sentence that you need on Sunday, how close it is to being suggested, and whether you said
// it.
import ../story/mood
import ../story/scene { Contact }
import ../story/script
import ../story/timetable { big_scene }
import ./grammar { Question }
import ./phrases { Phrase }
import ./ranking { bar_size, score }
import ./sentence { Sentence, sentence_size }
import ./week { Week }

pub type Note { pub readonly question: Question, pub readonly phrases: List<Phrase> }
  claim @phrases.size == sentence_size and sentence.is_grammatical(@question, @phrases)

// Each note needs two habits at once.
pub table note(contact: Contact) -> Note {
  :boss       => Note { question: :ultimatum, phrases: [:with_respect, :i_wont, :do_it, :thats_final] }
  :mom        => Note { question: :worry, phrases: [:honestly, :im_not, :okay, :i_miss_you] }
  :sweetheart => Note { question: :heart, phrases: [:hey_you, :i_love, :you, :i_mean_it] }
}

// Where one of the note's phrases would stand if Sunday's question came now. `place` counts from 1,
// and `shortfall` is the points that it needs to get onto the bar.
pub data Standing { phrase: Phrase, place: Int, shortfall: Int }

pub fn Standing.is_suggested(self) -> Bool { @place <= bar_size }

spec fn would_pass(said: [Phrase], phrase: Phrase, extra: Int, rival: Phrase) -> Bool {
  lead = score(said, phrase) + extra - score(said, rival)
  lead > 0 or (lead == 0 and Int(phrase) < Int(rival))
}

pub fn Note.standing(self, said: [Phrase], at: Int) -> Standing {
  require 0 <= at < @phrases.size
  claim result.is_suggested()
    == ranking.suggestions(said, @question, @phrases[..at]).has(@phrases[at])
  claim result.phrase == @phrases[at]
  claim never panics

  // The shortfall is the fewest extra points that would get it past the last phrase on the bar.
  claim (result.shortfall == 0) == result.is_suggested()
  claim if not result.is_suggested() {
    ranking.suggestions(said, @question, @phrases[..at]).last() is some(rival)
      and would_pass(said, result.phrase, result.shortfall, rival)
      and not would_pass(said, result.phrase, result.shortfall - 1, rival)
  }

  phrase = @phrases[at]
  order = ranking.ranked(said, @question, @phrases[..at])
  place = 1 + (order.find(phrase) else panic("a note isn't grammatical"))
  if place <= bar_size { return Standing { phrase, place, shortfall: 0 } }

  rival = order[bar_size - 1]
  tie_break = if Int(rival) < Int(phrase) { 1 } else { 0 }
  Standing { phrase, place, shortfall: score(said, rival) - score(said, phrase) + tie_break }
}

pub fn Note.forecast(self, said: [Phrase]) -> List<Standing> {
  claim result.size == @phrases.size
  claim every at, standing in result { standing == @standing(said, at) }

  List.filled_by(@phrases.size, at => @standing(said, at))
}

pub type Verdict = word_for_word | in_other_words | unsaid

pub fn Note.judge(self, answer: Sentence) -> Verdict {
  claim (result == :word_for_word) == (answer.phrases == @phrases)
  claim (result != :unsaid)
    == (answer.phrases[1] == @phrases[1] and answer.phrases[2] == @phrases[2])

  if answer.phrases == @phrases { return :word_for_word }
  if answer.phrases[1..3] == @phrases[1..3] { :in_other_words } else { :unsaid }
}

// The verdict and the contact's reply can't disagree. You've said it exactly when they hear what
// the note means.
pub proof fn said_is_heard(contact: Contact, draft: [Phrase]) {
  spec wanted = note(contact)
  claim wanted.question == script.scenes(contact)[big_scene()].question
  claim sentence.understand(wanted.question, wanted.phrases) is some(meant)
    and if sentence.understand(wanted.question, draft) is some(answer) {
      (wanted.judge(answer) != :unsaid) == (answer.gist == meant.gist)
    }
}

// The last thing that was sent, how it compares with the note, and whom the week has put off.
pub data Outcome { answer: Sentence, verdict: Verdict, strained: List<Contact> }

pub fn outcome(week: Week) -> Outcome? {
  claim (result is not none) == week.is_over()
  claim never panics
  claim if result is some(found) {
    // What's judged is the answer to the big question, whatever anyone's mood.
    week.thread(week.important).answers.get(big_scene()) == found.answer
      and found.verdict == note(week.important).judge(found.answer)
      and every contact: Contact {
        found.strained.has(contact) == (mood.warmth(week.thread(contact)) < 0)
      }
  }

  if not week.is_over() { return none }
  answer = (try week.sent.last()).sentence
  Outcome {
    answer,
    verdict: note(week.important).judge(answer),
    strained: Contact.all.filter(contact => mood.of(week.thread(contact)).is_strained()),
  }
}

// Nobody is put off before the player has sent anything.
pub proof fn starts_on_good_terms(important: Contact, contact: Contact) {
  claim mood.warmth(Week(important).thread(contact)) >= 0
}

pub table Star     | label: Str {
  said_it          | "Said it"
  word_for_word    | "Word for word"
  no_hard_feelings | "No hard feelings"
}

pub fn Outcome.has_earned(self, star: Star) -> Bool {
  match star {
    :said_it => @verdict != :unsaid
    :word_for_word => @verdict == :word_for_word
    :no_hard_feelings => @strained.is_empty()
  }
}

// The stars of a finished week, in terms of its threads.
pub proof fn stars_are_fair(week: Week) {
  spec wanted = note(week.important).phrases
  claim if outcome(week) is some(found) {
    week.thread(week.important).answers.get(big_scene()) is some(answer)
      and found.has_earned(:said_it) == (answer.phrases[1..3] == wanted[1..3])
      and found.has_earned(:word_for_word) == (answer.phrases == wanted)
      and found.has_earned(:no_hard_feelings)
        == every contact: Contact { mood.warmth(week.thread(contact)) >= 0 }
  }
}
