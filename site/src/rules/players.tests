// Pretend players, for tests that need whole weeks.
import random
import ../story/mood
import ../story/scene { Contact }
import ./diary { Diary }
import ./phrases { Phrase }
import ./ranking
import ./sentence { sentence_size }
import ./sunday
import ./week { Week }

// A `diligent` player taps the note's phrases when they turn up, and otherwise the note's habits.
// A `tactful` one does too, but first avoids an opener or an ending that the contact minds.
pub type Style = lazy | careless | diligent | tactful

pub fn play(important: Contact, style: Style, seed: u64) -> Week {
  var week = Week(important), rng = random.new(seed)
  wanted = sunday.note(important).phrases
  while not week.is_over() {
    to = Contact.all.first_where(contact => week.is_waiting(contact)) else {
      expect week.sleep()
      continue
    }

    question = (week.thread(to).open_scene() else panic("nobody is waiting")).question
    var draft = List<Phrase>()
    for at in 0..sentence_size {
      var bar = ranking.suggestions(week.said(), question, draft)
      if style != :lazy { rng.shuffle(edit bar) }
      if style is :diligent | :tactful {
        bar.sort_by(
          phrase => (not wanted.has(phrase), not wanted.any(it => it.habit == phrase.habit))
        )
      }

      if style == :tactful and at is 0 | 3 and week.day != :sunday {
        bar.sort_by(phrase => mood.liking(to, phrase.habit) < 0)
      }

      draft.push(bar[0])
    }

    expect week.send(to, draft)
  }

  week
}

// The diary that would have been kept by someone who played this week.
pub fn diary_of(week: Week) -> Diary {
  var diary = Diary { important: week.important }
  for message in week.sent.filter(message => message.day != :last_week) {
    if diary.week()?.day != message.day { expect diary.apply(diary.week(), :play(:sleep)) }
    expect diary.apply(diary.week(), :play(:send(message.to, message.sentence.phrases)))
  }

  diary
}
