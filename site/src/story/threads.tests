// A helper for tests that need a thread with chosen answers, whether or not they'd be suggested.
import ../rules/phrases { Phrase }
import ../rules/sentence { Sentence }
import ./scene { Contact, Day }
import ./script
import ./thread { Thread }

pub fn thread_of(contact: Contact, last_day: Day, drafts: List<List<Phrase>>) -> Thread {
  var answers = List<Sentence>()
  for at, draft in drafts {
    question = script.scenes(contact)[at].question
    answers.push(sentence.understand(question, draft) else panic("answer {at} isn't grammatical"))
  }

  Thread { contact, last_day, answers }
}
