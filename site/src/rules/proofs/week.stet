// The lemmas behind the week's claims.
part of week

proof fn counts_add_up(sent: [Message]) {
  claim every phrase: Phrase {
    sent.flat_map(message => message.sentence.phrases).count(other => other == phrase)
      == sent.sum(message => message.sentence.phrases.count(other => other == phrase))
  }

  last = sent.last() else return
  earlier = sent[..sent.size - 1]
  counts_add_up(earlier)
  prove sent == earlier + [last]
  prove sent.flat_map(message => message.sentence.phrases)
    == earlier.flat_map(message => message.sentence.phrases) + last.sentence.phrases
}

proof fn filter_keeps_order(sent: [Message], contact: Contact) {
  spec theirs = sent.filter(message => message.to == contact)
  claim theirs.size == count_to(sent, contact)
  claim every at, message in sent {
    if message.to == contact { theirs.get(count_to(sent[..at], contact)) == message }
  }

  prove every at in 0..sent.size {
    if sent[at].to == contact { theirs.get(count_to(sent[..at], contact)) == sent[at] }
  } by {
    if sent[at].to == contact { keeps_its_place(sent, contact, at) }
  }
}

proof fn keeps_its_place(sent: [Message], contact: Contact, at: Int) {
  require 0 <= at < sent.size and sent[at].to == contact
  claim sent.filter(message => message.to == contact).get(count_to(sent[..at], contact)) == sent[at]

  filter_join(sent[..at + 1], sent[at + 1..], message => message.to == contact)
  filter_join(sent[..at], [sent[at]], message => message.to == contact)
  prove sent[..at + 1] + sent[at + 1..] == sent
  prove sent[..at] + [sent[at]] == sent[..at + 1]
}

proof fn everyone_counts(sent: [Message]) {
  claim sent.size == count_to(sent, :boss) + count_to(sent, :mom) + count_to(sent, :sweetheart)

  if sent.size > 0 { everyone_counts(sent[..sent.size - 1]) }
}
