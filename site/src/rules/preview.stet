// What a whole draft would do, if it were sent.
import ../story/mood { Prospect }
import ../story/scene { Contact }
import ./grammar { Gist, Question }
import ./outlook
import ./phrases { Phrase }
import ./sunday { Note, Verdict }
import ./week { Week }

// A line of the note that would change, with its points short before and after.
pub data Shift { phrase: Phrase, now: Int, afterward: Int }

pub fn Shift.is_gain(self) -> Bool { @afterward < @now }

// The answer to the big question has a verdict, and no shifts.
pub data Preview {
  to: Contact,
  question: Question,
  gist: Gist,
  warmth: Prospect,
  shifts: List<Shift>,
  verdict: Verdict?,
  has_warning: Bool,
}

fn shifts_between(note: Note, said: [Phrase], later: [Phrase]) -> List<Shift> {
  (now, afterward) = (note.forecast(said), note.forecast(later))
  lines = List.filled_by(now.size, at => Shift {
    phrase: now[at].phrase,
    now: now[at].shortfall,
    afterward: afterward[at].shortfall,
  })

  lines.filter(line => line.afterward != line.now)
}

// `is_lost` is whether the note already says that there's no way left, which takes too long to work
// out again.
pub fn of(week: Week, to: Contact, draft: [Phrase], is_lost: Bool) -> Preview? {
  claim (result is not none) == week.accepts(to, draft)
  claim never panics

  var later = week
  if not later.send(to, draft) { return none }
  answer = (try later.sent.last()).sentence
  thread = week.thread(to)
  question = (try thread.open_scene()).question
  note = sunday.note(week.important)
  is_last = question.is_the_big_one()
  Preview {
    to,
    question,
    gist: answer.gist,
    warmth: mood.prospect(thread, answer),
    shifts: if is_last { [] } else { shifts_between(note, week.said(), later.said()) },
    verdict: if is_last { note.judge(answer) } else { none },
    has_warning: not is_lost and outlook.has_no_way_left(later),
  }
}
