// A helper for tests that need a thread with chosen answers, whether or not they'd be suggested.
import ../rules/grammar { Gist }
import ../rules/phrases { Phrase }
import ../rules/sentence { Sentence }
import ./scene { Contact, Day }
import ./script
import ./thread { Thread }

pub fn thread_of(contact: Contact, last_day: Day, drafts: List<List<Phrase>>) -> Thread {
  var answers = List<Sentence>()
  for at, draft in drafts {
    question = script.scenes(contact)[at].question
    answers.push(sentence.understand(question, draft) else panic("answer {at} isn't grammatical"))
  }

  Thread { contact, last_day, answers }
}

// A thread with one answer for each item of `taps`, chosen from all that's grammatical.
pub fn tapped_thread(contact: Contact, taps: [List<u8>]) -> Thread {
  var drafts = List<List<Phrase>>()
  for at, four in taps {
    var draft = List<Phrase>()
    for tap in four {
      next = sentence.continuations(script.scenes(contact)[at].question, draft)
      draft.push(next[tap % next.size])
    }

    drafts.push(draft)
  }

  thread_of(contact, :sunday, drafts)
}

// A thread whose answers have these meanings, starting with last week's.
pub fn meant_thread(contact: Contact, gists: [Gist]) -> Thread {
  var drafts = List<List<Phrase>>()
  for at, gist in gists {
    question = script.scenes(contact)[at].question
    clauses = grammar.stems(question).filter_map(stem => {
      listed = grammar.completions(question, stem)
      listed.all().first_where(it => listed.gist_of(it) == gist).map(it => (stem, it))
    })

    (stem, completion) = clauses[0]
    drafts.push([grammar.openers(question)[0], stem, completion, grammar.endings(gist)[0]])
  }

  thread_of(contact, :sunday, drafts)
}
