// The lemmas behind the week's claims.
part of week

proof fn counts_add_up(sent: [Message]) {
  claim every phrase: Phrase {
    sent.flat_map(message => message.sentence.phrases).count(other => other == phrase)
      == sent.sum(message => message.sentence.phrases.count(other => other == phrase))
  }

  last = sent.last() else return
  earlier = sent[..sent.size - 1]
  counts_add_up(earlier)
  prove sent == earlier + [last]
  prove sent.flat_map(message => message.sentence.phrases)
    == earlier.flat_map(message => message.sentence.phrases) + last.sentence.phrases
}

proof fn filter_keeps_order(sent: [Message], contact: Contact) {
  spec theirs = sent.filter(message => message.to == contact)
  claim theirs.size == count_to(sent, contact)
  claim every at, message in sent {
    if message.to == contact { theirs.get(count_to(sent[..at], contact)) == message }
  }
}

pub proof fn everyone_counts(sent: [Message]) {
  claim sent.size == count_to(sent, :boss) + count_to(sent, :mom) + count_to(sent, :sweetheart)

  if sent.size > 0 { everyone_counts(sent[..sent.size - 1]) }
}

// A message adds one answer to its thread, and it ends the week exactly if it's the big answer.
pub proof fn one_more_answer(week: Week, later: Week, message: Message) {
  require later.important == week.important and later.sent == week.sent + [message]
  claim later.thread(message.to).answers == week.thread(message.to).answers + [message.sentence]
  claim later.is_over() == (count_to(week.sent, message.to) == big_scene())

  everyone_counts(later.sent)
}
