// One week of play: what's been sent, to whom, and what day it is.
import ../story/scene { Contact, Day }
import ../story/script
import ../story/thread { Thread }
import ./phrases { Phrase }
import ./ranking
import ./sentence { Sentence, sentence_size }

part proofs/week

pub data Message { to: Contact, day: Day, sentence: Sentence }

// `important` is the one contact who writes on Sunday.
pub type Week {
  pub readonly important: Contact,
  pub readonly day: Day,
  pub readonly sent: List<Message>,
}

// The habits that you start with come from these three messages, which are there to read in the
// chats.
pub fn Week.new(important: Contact) -> Week {
  sent = [
    last_weeks(:boss, [:sorry, :i_will, :drop_everything, :kind_regards]),
    last_weeks(:mom, [:sorry, :im_probably, :just_tired, :i_miss_you]),
    last_weeks(:sweetheart, [:hey_you, :i_cant, :wait, :sorry_again]),
  ]
  Week { important, day: :monday, sent }
}

fn last_weeks(to: Contact, phrases: [Phrase]) -> Message {
  typed = sentence.understand(script.scenes(to)[0].question, phrases)
    else panic("an old message isn't grammatical")
  Message { to, day: :last_week, sentence: typed }
}

// Every phrase that's been sent, whoever it went to. This is what the phone learns from.
pub fn Week.said(self) -> List<Phrase> {
  // Each phrase is here just as often as it was sent.
  claim every phrase: Phrase {
    result.count(other => other == phrase)
      == @sent.sum(message => message.sentence.phrases.count(other => other == phrase))
  }

  proof counts_add_up(@sent)
  @sent.flat_map(message => message.sentence.phrases)
}

// How many of these messages went to the contact.
pub spec fn count_to(sent: [Message], contact: Contact) -> Int {
  sent.count(message => message.to == contact)
}

pub fn Week.thread(self, contact: Contact) -> Thread {
  claim result.contact == contact

  // The nth answer is the nth message to this contact, and there are no others.
  claim result.answers.size == count_to(@sent, contact)
  claim every at, message in @sent {
    if message.to == contact {
      result.answers.get(count_to(@sent[..at], contact)) == message.sentence
    }
  }

  proof filter_keeps_order(@sent, contact)
  Thread {
    contact,
    last_day: if @day == :sunday and contact != @important { :saturday } else { @day },
    answers: @sent.filter(message => message.to == contact).map(message => message.sentence),
  }
}

pub fn Week.is_waiting(self, contact: Contact) -> Bool { @thread(contact).open_scene() is not none }

pub fn Week.is_day_done(self) -> Bool { not Contact.all.any(contact => @is_waiting(contact)) }

pub fn Week.is_over(self) -> Bool { @day == :sunday and @is_day_done() }

// Returns false, and sends nothing, unless the draft is a whole answer made of suggestions.
pub fn Week.send(edit self, to: Contact, draft: [Phrase]) -> Bool {
  claim result
    == (old @thread(to).open_scene() is some(scene)
      and draft.size == sentence_size
      and ranking.is_suggested(old @said(), scene.question, draft))
  claim if result { @said() == old @said() + draft } else { identical(self, old self) }
  claim if result { @thread(to).said() == old @thread(to).said() + draft }
  claim @day == old @day and @important == old @important
  claim if result {
    @sent.last() is some(message)
      and @sent == old @sent + [message]
      and message.to == to
      and message.day == @day
      and old @thread(to).open_scene() is some(scene)
      and sentence.understand(scene.question, draft) == message.sentence
  }

  // Nobody else hears of it.
  claim every other: Contact { other == to or @thread(other) == old @thread(other) }

  scene = @thread(to).open_scene() else return false
  if not ranking.is_suggested(@said(), scene.question, draft) { return false }
  @sent.push(Message {
    to,
    day: @day,
    sentence: sentence.understand(scene.question, draft) else return false,
  })

  true
}

// Moves on to the next morning. Returns false on Sunday, or if someone is still waiting.
pub fn Week.sleep(edit self) -> Bool {
  claim result == (old @day != :sunday and every contact: Contact { not old @is_waiting(contact) })
  claim Int(@day) == Int(old @day) + (if result { 1 } else { 0 })
  claim @sent == old @sent and @important == old @important

  if not @is_day_done() { return false }
  @day = Day.all.get(Int(@day) + 1) else return false
  true
}
