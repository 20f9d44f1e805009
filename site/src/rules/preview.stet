// What a whole draft would do, if it were sent.
import ../story/mood { Prospect }
import ../story/scene { Contact }
import ./diary
import ./grammar { Gist, Question }
import ./outlook
import ./phrases { Phrase }
import ./sunday { Note, Verdict }
import ./week { Week, one_more_answer }

// A line of the note that would change, with its points short before and after.
pub data Shift { phrase: Phrase, now: Int, afterward: Int }

pub fn Shift.is_gain(self) -> Bool { @afterward < @now }

// The answer to the big question has a verdict, and no shifts or warning.
pub data Preview {
  to: Contact,
  question: Question,
  gist: Gist,
  prospect: Prospect,
  shifts: List<Shift>,
  verdict: Verdict?,
  has_warning: Bool,
}

// Whether these are all of the lines that change between the two histories, and no others.
spec fn are_the_changes(shifts: [Shift], note: Note, said: [Phrase], later: [Phrase]) -> Bool {
  (every at in 0..4 {
    note.standing(said, at).shortfall == note.standing(later, at).shortfall
      or any shift in shifts { describes(shift, note, said, later, at) }
  })
    and every shift in shifts {
      shift.now != shift.afterward and any at in 0..4 { describes(shift, note, said, later, at) }
    }
}

spec fn describes(shift: Shift, note: Note, said: [Phrase], later: [Phrase], at: Int) -> Bool {
  0 <= at < 4
    and shift.phrase == note.phrases[at]
    and shift.now == note.standing(said, at).shortfall
    and shift.afterward == note.standing(later, at).shortfall
}

fn shifts_between(note: Note, said: [Phrase], later: [Phrase]) -> List<Shift> {
  claim are_the_changes(result, note, said, later)

  (now, afterward) = (note.forecast(said), note.forecast(later))
  lines = List.filled_by(now.size, at => Shift {
    phrase: now[at].phrase,
    now: now[at].shortfall,
    afterward: afterward[at].shortfall,
  })

  lines.filter(line => line.afterward != line.now)
}

// `was_lost` is whether the note already says that there's no way left, which takes too long to
// work out again.
pub fn of(week: Week, to: Contact, draft: [Phrase], was_lost: Bool) -> Preview? {
  claim (result is not none) == week.accepts(to, draft)
  claim never panics

  // `after` is the week that the save gives, once the draft has been sent.
  claim if result is some(it) and diary.after(week, :send(to, draft)) is some(later) {
    it.to == to
      and it.question == week.thread(to).open_scene()?.question
      and later.thread(to).answers.last() is some(answer)
      and it.gist == answer.gist
      and it.prospect == mood.prospect(week.thread(to), answer)
  }

  claim if result is some(it) and diary.after(week, :send(to, draft)) is some(later) {
    it.prospect.afterward.has(mood.warmth(later.thread(to)))
      and it.prospect.moods().has(mood.of(later.thread(to)))
  }

  claim if result is some(it) and diary.after(week, :send(to, draft)) is some(later) {
    it.verdict == sunday.outcome(later)?.verdict
      and if later.is_over() {
        it.shifts.is_empty()
      } else {
        are_the_changes(it.shifts, sunday.note(week.important), week.said(), later.said())
      }
  }

  claim if result is some(it) and diary.after(week, :send(to, draft)) is some(later) {
    it.has_warning == (not was_lost and not later.is_over() and outlook.is_lost(later))
  }

  later = try diary.after(week, :send(to, draft))
  message = try later.sent.last()
  answer = message.sentence
  thread = week.thread(to)
  proof one_more_answer(week, later, message)
  proof mood.prospect_comes_true(thread, later.thread(to), answer)

  question = (try thread.open_scene()).question
  note = sunday.note(week.important)
  is_last = question.is_the_big_one()
  Preview {
    to,
    question,
    gist: answer.gist,
    prospect: mood.prospect(thread, answer),
    shifts: if is_last { [] } else { shifts_between(note, week.said(), later.said()) },
    verdict: if is_last { note.judge(answer) } else { none },
    has_warning: not was_lost and not is_last and outlook.is_lost(later),
  }
}
