// What a whole draft would do, if it were sent.
import ../story/mood { Prospect }
import ../story/scene { Contact }
import ./grammar { Gist, Question }
import ./phrases { Phrase }
import ./week { Week }

pub data Preview { to: Contact, question: Question, gist: Gist, warmth: Prospect }

pub fn of(week: Week, to: Contact, draft: [Phrase]) -> Preview? {
  claim (result is not none) == week.accepts(to, draft)
  claim never panics

  var later = week
  if not later.send(to, draft) { return none }
  answer = (try later.sent.last()).sentence
  thread = week.thread(to)
  Preview {
    to,
    question: (try thread.open_scene()).question,
    gist: answer.gist,
    warmth: mood.prospect(thread, answer),
  }
}
