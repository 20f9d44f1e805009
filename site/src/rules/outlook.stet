// Whether Sunday's sentence can still be said. That's only judged near the end of the week, since
// each message that's left multiplies the ways to go on by 81.
import ../story/scene { Contact, Day }
import ../story/script
import ../story/timetable {
  big_answer_at, saturday_scene, saturdays_last_at, scenes_before_sunday, small_talk_at,
  small_talk_scene,
}
import ./phrases { Phrase }
import ./ranking
import ./sentence { sentence_size }
import ./sunday
import ./week { Week, count_to, everyone_counts }

// Whether the note's middle two phrases would be suggested, if the big question came now.
fn is_on_offer(important: Contact, said: [Phrase]) -> Bool {
  note = sunday.note(important)
  ranking.suggestions(said, note.question, note.phrases[..1]).has(note.phrases[1])
    and ranking.suggestions(said, note.question, note.phrases[..2]).has(note.phrases[2])
}

// Whether some first message on Sunday would leave those two on offer.
spec fn is_winnable(important: Contact, said: [Phrase]) -> Bool {
  any draft: List<Phrase> {
    draft.size == sentence_size
      and (said + draft).size <= Size.max_items()
      and ranking.is_suggested(said, script.scenes(important)[small_talk_scene()].question, draft)
      and is_on_offer(important, said + draft)
  }
}

fn has_way_on_sunday(important: Contact, said: [Phrase]) -> Bool {
  claim result == is_winnable(important, said)

  small_talk = script.scenes(important)[Int(Day.sunday)].question
  ranking.answers(said, small_talk).any(draft => is_on_offer(important, said + draft))
}

// Whether Saturday's last message could go to this contact, and leave a way.
fn has_way_through(week: Week, to: Contact) -> Bool {
  claim result == any draft: List<Phrase> {
    week.accepts(to, draft) and is_winnable(week.important, week.said() + draft)
  }

  scene = week.thread(to).open_scene() else return false
  ranking.answers(week.said(), scene.question)
    .any(draft => has_way_on_sunday(week.important, week.said() + draft))
}

pub fn is_out_of_reach(week: Week) -> Bool {
  claim never panics
  claim result == match week.stage() {
    :small_talk => not is_winnable(week.important, week.said())
    :saturdays_last => every to: Contact {
      every draft: List<Phrase> {
        if week.accepts(to, draft) { not is_winnable(week.important, week.said() + draft) }
      }
    }
    else => false
  }

  match week.stage() {
    :small_talk => not has_way_on_sunday(week.important, week.said())
    :saturdays_last => not Contact.all.any(to => has_way_through(week, to))
    else => false
  }
}

// Whether the message that's just been sent has left no way. Once the big question has come,
// the two phrases are either on offer or not.
pub fn has_no_way_left(week: Week) -> Bool {
  claim result == match week.stage() {
    :saturdays_last | :small_talk => is_out_of_reach(week)
    :big_question => not is_on_offer(week.important, week.said())
    else => false
  }

  if week.stage() != :big_question { return is_out_of_reach(week) }
  not is_on_offer(week.important, week.said())
}

// Whether the note gives the week up.
pub fn is_lost(week: Week) -> Bool {
  claim never panics
  claim if not week.is_over() { result == has_no_way_left(week) }
  claim if sunday.outcome(week) is some(found) { result == (found.verdict == :unsaid) }

  if sunday.outcome(week) is some(found) { return not found.has_earned(:said_it) }
  has_no_way_left(week)
}

// Whether there's a message left to send before the big question.
pub fn has_time_to_practice(week: Week) -> Bool { week.stage() is not :big_question | :over }

spec fn leads_to(week: Week, later: Week) -> Bool {
  later.important == week.important and later.sent.starts_with(week.sent)
}

// Nobody who's told that there's no way left could have gone on to say it. They're told so again
// after any last message on Saturday, and every Sunday that follows ends with it unsaid.
pub proof fn saturday_is_too_late(week: Week, evening: Week) {
  require week.stage() == :saturdays_last and is_out_of_reach(week)
  require evening.stage() == :small_talk and leads_to(week, evening)
  claim is_out_of_reach(evening)

  // That message went to the one contact who was waiting, so it's among those that were tried.
  spec message = evening.sent[saturdays_last_at()]
  prove evening.sent[..saturdays_last_at()] == week.sent and evening.sent == week.sent + [message]
  prove evening.said() == week.said() + message.sentence.phrases
  everyone_counts(evening.sent)
  everyone_counts(week.sent)
  prove every contact: Contact { count_to(evening.sent, contact) == scenes_before_sunday() }
  prove count_to(week.sent, message.to) == saturday_scene()
  prove week.accepts(message.to, message.sentence.phrases)
}

pub proof fn sunday_is_too_late(week: Week, ended: Week) {
  require week.stage() == :small_talk and is_out_of_reach(week) and leads_to(week, ended)
  claim if sunday.outcome(ended) is some(found) { found.verdict == :unsaid }

  // Both of Sunday's messages were made of suggestions, and the first is among those that were
  // tried.
  if ended.is_over() {
    spec first = ended.sent[small_talk_at()].sentence.phrases
    spec last = ended.sent[big_answer_at()].sentence.phrases
    spec note = sunday.note(week.important)
    everyone_counts(week.sent)
    prove count_to(week.sent, week.important) == scenes_before_sunday()
    prove ended.sent[..small_talk_at()] == week.sent
      and ended.sent[..big_answer_at()] == week.sent + [ended.sent[small_talk_at()]]
    prove not is_on_offer(week.important, week.said() + first)
    sunday.said_is_heard(week.important, last)
    prove ended.sent[..big_answer_at()].flat_map(other => other.sentence.phrases)
      == week.said() + first
    prove ranking.is_suggested(week.said() + first, note.question, last)
    if last[1] == note.phrases[1] {
      ranking.opener_is_free(week.said() + first, note.question, last[..1], note.phrases[..1])
      ranking.opener_is_free(week.said() + first, note.question, last[..2], note.phrases[..2])
    }
  }
}

// The same goes for someone who's warned about Sunday's first message, and sends it.
pub proof fn the_question_is_too_late(week: Week, ended: Week) {
  require week.stage() == :big_question and has_no_way_left(week) and leads_to(week, ended)
  claim if sunday.outcome(ended) is some(found) { found.verdict == :unsaid }

  // The answer was made of suggestions, which don't depend on its opener.
  if ended.is_over() {
    spec last = ended.sent[big_answer_at()].sentence.phrases
    spec note = sunday.note(week.important)
    prove ended.sent[..big_answer_at()] == week.sent
    sunday.said_is_heard(week.important, last)
    prove ranking.is_suggested(week.said(), note.question, last)
    if last[1] == note.phrases[1] {
      ranking.opener_is_free(week.said(), note.question, last[..1], note.phrases[..1])
      ranking.opener_is_free(week.said(), note.question, last[..2], note.phrases[..2])
    }
  }
}

// Sunday's first message is among those that were tried.
proof fn small_talk_is_too_late(week: Week, later: Week) {
  require week.stage() == :small_talk and is_out_of_reach(week)
  require later.stage() == :big_question and leads_to(week, later)
  claim not is_on_offer(later.important, later.said())

  spec message = later.sent[small_talk_at()]
  everyone_counts(week.sent)
  prove count_to(week.sent, week.important) == scenes_before_sunday()
  prove later.sent[..small_talk_at()] == week.sent and later.sent == week.sent + [message]
  prove later.said() == week.said() + message.sentence.phrases
}

// Once the note has given a week up, no message or night's sleep makes it hopeful again.
pub proof fn lost_stays_lost(week: Week, later: Week) {
  require is_lost(week) and leads_to(week, later) and later.sent.size <= week.sent.size + 1
  claim is_lost(later)

  if later.sent.size > week.sent.size {
    if week.stage() == :saturdays_last { saturday_is_too_late(week, later) }
    if week.stage() == :small_talk { small_talk_is_too_late(week, later) }
    if week.stage() == :big_question { the_question_is_too_late(week, later) }
  }

  everyone_counts(week.sent)
}

// Nor is anyone given false hope. If the two phrases are on offer, a whole answer can be made of
// them.
pub proof fn on_offer_is_enough(important: Contact, said: [Phrase]) {
  spec note = sunday.note(important)

  require is_on_offer(important, said)

  claim any draft: List<Phrase> {
    draft.size == sentence_size
      and ranking.is_suggested(said, note.question, draft)
      and draft[1..3] == note.phrases[1..3]
  }

  // Any opener and any ending will do.
  spec start: List<Phrase> = [
    ranking.suggestions(said, note.question, [])[0],
    note.phrases[1],
    note.phrases[2],
  ]
  ranking.opener_is_free(said, note.question, start[..2], note.phrases[..2])
  ranking.never_stranded(said, note.question, start)
  spec ending = ranking.suggestions(said, note.question, start)[0]
  ranking.taps_are_accepted(said, note.question, start, ending)
}
