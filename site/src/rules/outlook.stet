// Whether Sunday's sentence can still be said. That's only judged near the end of the week, since
// each message that's left multiplies the ways to go on by 81.
import ../story/scene { Contact, Day }
import ../story/script
import ../story/timetable {
  big_answer_at, saturday_scene, saturdays_last_at, scenes_before_sunday, small_talk_at,
  small_talk_scene,
}
import ./phrases { Phrase }
import ./ranking
import ./sentence { sentence_size }
import ./sunday
import ./week { Week, count_to, everyone_counts }

part proofs/outlook

// Whether the note gives the week up: there's no way left to say it, or the week has ended with it
// unsaid.
pub fn is_lost(week: Week) -> Bool {
  claim never panics
  claim result == match week.stage() {
    :early => false
    :saturdays_last => every to: Contact {
      every draft: List<Phrase> {
        if week.accepts(to, draft) { not is_winnable(week.important, week.said() + draft) }
      }
    }
    :small_talk => not is_winnable(week.important, week.said())
    :big_question => not is_on_offer(week.important, week.said())
    :over => sunday.outcome(week) is some(found) and found.verdict == :unsaid
  }

  match week.stage() {
    :early => false
    :saturdays_last => not Contact.all.any(to => has_way_through(week, to))
    :small_talk => not has_way_on_sunday(week.important, week.said())
    :big_question => not is_on_offer(week.important, week.said())
    :over => sunday.outcome(week) is some(found) and not found.has_earned(:said_it)
  }
}

// Whether there's a message left to send before the big question.
pub fn has_time_to_practice(week: Week) -> Bool { week.stage() is not :big_question | :over }

// Whether the note's middle two phrases would be suggested, if the big question came now.
fn is_on_offer(important: Contact, said: [Phrase]) -> Bool {
  note = sunday.note(important)
  ranking.suggestions(said, note.question, note.phrases[..1]).has(note.phrases[1])
    and ranking.suggestions(said, note.question, note.phrases[..2]).has(note.phrases[2])
}

// Whether some first message on Sunday would leave those two on offer.
spec fn is_winnable(important: Contact, said: [Phrase]) -> Bool {
  any draft: List<Phrase> {
    draft.size == sentence_size
      and (said + draft).size <= Size.max_items()
      and ranking.is_suggested(said, script.scenes(important)[small_talk_scene()].question, draft)
      and is_on_offer(important, said + draft)
  }
}

fn has_way_on_sunday(important: Contact, said: [Phrase]) -> Bool {
  claim result == is_winnable(important, said)

  small_talk = script.scenes(important)[Int(Day.sunday)].question
  ranking.answers(said, small_talk).any(draft => is_on_offer(important, said + draft))
}

// Whether Saturday's last message could go to this contact, and leave a way.
fn has_way_through(week: Week, to: Contact) -> Bool {
  claim result == any draft: List<Phrase> {
    week.accepts(to, draft) and is_winnable(week.important, week.said() + draft)
  }

  scene = week.thread(to).open_scene() else return false
  ranking.answers(week.said(), scene.question)
    .any(draft => has_way_on_sunday(week.important, week.said() + draft))
}
