// That the note is right when it gives a week up, and when it doesn't at the big question.
part of outlook

spec fn leads_to(week: Week, later: Week) -> Bool {
  later.important == week.important and later.sent.starts_with(week.sent)
}

// Once the note has given a week up, no message or night's sleep makes it hopeful again.
pub proof fn lost_stays_lost(week: Week, later: Week) {
  require is_lost(week) and leads_to(week, later) and later.sent.size <= week.sent.size + 1
  claim is_lost(later)

  if later.sent.size > week.sent.size {
    if week.stage() == :saturdays_last { saturday_is_too_late(week, later) }
    if week.stage() == :small_talk { small_talk_is_too_late(week, later) }
    if week.stage() == :big_question { sunday_is_too_late(week, later) }
  }

  everyone_counts(week.sent)
}

// However a lost Sunday is played, it ends with the sentence unsaid.
pub proof fn sunday_is_too_late(week: Week, ended: Week) {
  require week.stage() is :small_talk | :big_question and is_lost(week) and leads_to(week, ended)
  claim if sunday.outcome(ended) is some(found) { found.verdict == :unsaid }

  if ended.is_over() {
    if week.stage() == :small_talk { small_talk_is_too_late(week, ended) }
    if week.stage() == :big_question { prove ended.sent[..big_answer_at()] == week.sent }
    the_question_is_too_late(ended)
  }
}

// Nobody is given false hope. If the two phrases are on offer, a whole answer can be made of
// them.
pub proof fn on_offer_is_enough(important: Contact, said: [Phrase]) {
  spec note = sunday.note(important)

  require is_on_offer(important, said)

  claim any draft: List<Phrase> {
    draft.size == sentence_size
      and ranking.is_suggested(said, note.question, draft)
      and draft[1..3] == note.phrases[1..3]
  }

  // Any opener and any ending will do.
  spec start: List<Phrase> = [
    ranking.suggestions(said, note.question, [])[0],
    note.phrases[1],
    note.phrases[2],
  ]
  ranking.opener_is_free(said, note.question, start[..2], note.phrases[..2])
  ranking.never_stranded(said, note.question, start)
  spec ending = ranking.suggestions(said, note.question, start)[0]
  ranking.taps_are_accepted(said, note.question, start, ending)
}

// Any last message on Saturday leaves a lost week lost.
proof fn saturday_is_too_late(week: Week, evening: Week) {
  require week.stage() == :saturdays_last and is_lost(week)
  require evening.stage() == :small_talk and leads_to(week, evening)
  claim is_lost(evening)

  // That message went to the one contact who was waiting, so it's among those that were tried.
  spec message = evening.sent[saturdays_last_at()]
  prove evening.sent[..saturdays_last_at()] == week.sent and evening.sent == week.sent + [message]
  prove evening.said() == week.said() + message.sentence.phrases
  everyone_counts(evening.sent)
  everyone_counts(week.sent)
  prove every contact: Contact { count_to(evening.sent, contact) == scenes_before_sunday() }
  prove count_to(week.sent, message.to) == saturday_scene()
  prove week.accepts(message.to, message.sentence.phrases)
}

// All that the phone has learned from by the time that the big question comes.
spec fn said_before_big_answer(week: Week) -> [Phrase] {
  require week.sent.size >= big_answer_at()

  week.sent[..big_answer_at()].flat_map(message => message.sentence.phrases)
}

// Sunday's first message is among those that were tried.
proof fn small_talk_is_too_late(week: Week, later: Week) {
  require week.stage() == :small_talk and is_lost(week)
  require later.sent.size > small_talk_at() and leads_to(week, later)
  claim not is_on_offer(later.important, said_before_big_answer(later))

  spec message = later.sent[small_talk_at()]
  everyone_counts(week.sent)
  prove message.to == week.important
  prove said_before_big_answer(later) == week.said() + message.sentence.phrases
}

// The big answer was made of suggestions, which don't depend on its opener.
proof fn the_question_is_too_late(ended: Week) {
  require ended.is_over() and not is_on_offer(ended.important, said_before_big_answer(ended))
  claim sunday.outcome(ended) is some(found) and found.verdict == :unsaid

  spec said = said_before_big_answer(ended)
  spec last = ended.sent[big_answer_at()].sentence.phrases
  spec note = sunday.note(ended.important)
  sunday.said_is_heard(ended.important, last)
  if last[1] == note.phrases[1] {
    ranking.opener_is_free(said, note.question, last[..1], note.phrases[..1])
    ranking.opener_is_free(said, note.question, last[..2], note.phrases[..2])
  }
}
