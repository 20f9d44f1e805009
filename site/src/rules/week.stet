// One week of play: what's been sent, to whom, and what day it is.
import ../story/scene { Contact, Day }
import ../story/script
import ../story/thread { Thread }
import ../story/timetable {
  big_answer_at, big_scene, last_weeks_messages, saturdays_last_at, scene_count,
  scenes_before_sunday, small_talk_at, this_weeks_messages,
}
import ./phrases { Phrase }
import ./ranking
import ./sentence { Sentence, sentence_size }

part proofs/week

pub data Message { to: Contact, day: Day, sentence: Sentence }

// Which message the week has come to. It's `early` until Saturday's second has been sent.
pub type Stage = early | saturdays_last | small_talk | big_question | over

// `important` is the one contact who writes on Sunday.
pub type Week {
  pub readonly important: Contact,
  pub readonly day: Day,
  pub readonly sent: List<Message>,
}
  claim @day != :last_week
  claim every message in @sent { Int(message.day) <= Int(@day) }

  // Each contact has had one message on every earlier day, and no more than is due today.
  claim every contact: Contact {
    Int(@day) <= count_to(@sent, contact) <= due_by_tonight(@important, @day, contact)
  }

  // The nth message to a contact answers their nth scene, on that scene's day, and was made of the
  // suggestions of that moment.
  claim every at in 0..@sent.size { answers_its_scene(@sent[..at], @sent[at]) }

  // Once Sunday's conversation has begun, nobody else gets a message.
  claim if count_to(@sent, @important) > scenes_before_sunday() { @sent.last()?.to == @important }

  // Nothing that's been sent is changed or forgotten.
  claim every method {
    @important == old @important
      and @sent.size >= old @sent.size
      and @sent[..old @sent.size] == old @sent
  }

spec fn answers_its_scene(earlier: [Message], message: Message) -> Bool {
  scene = script.scenes(message.to).get(count_to(earlier, message.to)) else return false
  phrases = message.sentence.phrases
  said = earlier.flat_map(other => other.sentence.phrases)
  was_tapped = said.size <= Size.max_items() and ranking.is_suggested(said, scene.question, phrases)
  scene.day == message.day
    and sentence.understand(scene.question, phrases) == message.sentence
    and (message.day == :last_week or was_tapped)
}

// How many messages the contact has had, counting last week's, once this day is done.
pub spec fn due_by_tonight(important: Contact, day: Day, contact: Contact) -> Int {
  if day != :sunday { return Int(day) + 1 }
  if contact == important { scene_count() } else { scenes_before_sunday() }
}

// The habits that you start with come from these three messages, which are there to read in the
// chats.
pub fn Week.new(important: Contact) -> Week {
  claim result.important == important and result.day == :monday
  claim every message in result.sent { message.day == :last_week }

  sent = [
    last_weeks(:boss, [:sorry, :i_will, :drop_everything, :kind_regards]),
    last_weeks(:mom, [:sorry, :im_probably, :just_tired, :i_miss_you]),
    last_weeks(:sweetheart, [:hey_you, :i_cant, :wait, :sorry_again]),
  ]
  Week { important, day: :monday, sent }
}

fn last_weeks(to: Contact, phrases: [Phrase]) -> Message {
  typed = sentence.understand(script.scenes(to)[0].question, phrases)
    else panic("an old message isn't grammatical")
  Message { to, day: :last_week, sentence: typed }
}

// Every phrase that's been sent, whoever it went to. This is what the phone learns from.
pub fn Week.said(self) -> List<Phrase> {
  // Each phrase is here just as often as it was sent.
  claim every phrase: Phrase {
    result.count(other => other == phrase)
      == @sent.sum(message => message.sentence.phrases.count(other => other == phrase))
  }

  claim result.size == sentence_size * @sent.size

  proof counts_add_up(@sent)
  @sent.flat_map(message => message.sentence.phrases)
}

// How many of these messages went to the contact.
pub spec fn count_to(sent: [Message], contact: Contact) -> Int {
  sent.count(message => message.to == contact)
}

pub fn Week.thread(self, contact: Contact) -> Thread {
  claim result.contact == contact

  // The nth answer is the nth message to this contact, and there are no others.
  claim result.answers.size == count_to(@sent, contact)
  claim every at, message in @sent {
    if message.to == contact {
      result.answers.get(count_to(@sent[..at], contact)) == message.sentence
    }
  }

  proof filter_keeps_order(@sent, contact)
  Thread {
    contact,
    last_day: if @day == :sunday and contact != @important { :saturday } else { @day },
    answers: @sent.filter(message => message.to == contact).map(message => message.sentence),
  }
}

pub fn Week.is_waiting(self, contact: Contact) -> Bool {
  claim result == (count_to(@sent, contact) < due_by_tonight(@important, @day, contact))
  claim if result and @day == :sunday { contact == @important }

  @thread(contact).open_scene() is not none
}

pub fn Week.is_morning(self) -> Bool { not @sent.any(message => message.day == @day) }

pub fn Week.is_day_done(self) -> Bool { not Contact.all.any(contact => @is_waiting(contact)) }

pub fn Week.is_over(self) -> Bool {
  claim result == (@sent.size == last_weeks_messages() + this_weeks_messages())
  claim if result {
    @sent[big_answer_at()].to == @important
      and count_to(@sent[..big_answer_at()], @important) == big_scene()
  }

  proof everyone_counts(@sent)
  @day == :sunday and @is_day_done()
}

// This goes by what's been sent, so `small_talk` begins on Saturday night.
pub fn Week.stage(self) -> Stage {
  claim (result == :saturdays_last) == (@sent.size == saturdays_last_at())
  claim (result == :small_talk) == (@sent.size == small_talk_at())
  claim (result == :big_question) == (@sent.size == big_answer_at())
  claim (result == :over) == @is_over()
  claim (result == :big_question)
    == (@thread(@important).open_scene() is some(scene) and scene.question.is_the_big_one())

  proof everyone_counts(@sent)

  // Everyone gets a message on each day before Sunday, and last week counts as one of those.
  before_sunday = Contact.all.size * Int(Day.sunday)
  match @sent.size - before_sunday {
    -1 => :saturdays_last
    0 => :small_talk
    1 => :big_question
    2 => :over
    else => :early
  }
}

// Whether the contact is waiting, and the draft is a whole answer made of suggestions.
pub spec fn Week.accepts(self, to: Contact, draft: [Phrase]) -> Bool {
  @thread(to).open_scene() is some(scene)
    and draft.size == sentence_size
    and ranking.is_suggested(@said(), scene.question, draft)
}

// The earlier messages to this contact that could be tapped again, as an answer to their open
// question. These are just phrases, since the same words may mean something else this time.
pub fn Week.reusable(self, to: Contact) -> List<List<Phrase>> {
  claim every draft in result {
    any answer in @thread(to).answers { answer.phrases == draft }
  }

  claim every answer in @thread(to).answers {
    if @accepts(to, answer.phrases) { result.has(answer.phrases) }
  }

  // Reusing a message is no way round the bar, and never gives a draft that can't be sent.
  claim every draft in result { @accepts(to, draft) }
  claim never panics

  thread = @thread(to)
  scene = thread.open_scene() else return []
  said = @said()
  thread.answers
    .map(answer => answer.phrases)
    .filter(draft => ranking.is_suggested(said, scene.question, draft))
}

// Returns false, and sends nothing, unless the draft is a whole answer made of suggestions.
pub fn Week.send(edit self, to: Contact, draft: [Phrase]) -> Bool {
  claim result == old @accepts(to, draft)
  claim if result { @said() == old @said() + draft } else { identical(self, old self) }
  claim if result { @thread(to).said() == old @thread(to).said() + draft }
  claim @day == old @day and @important == old @important
  claim if result {
    @sent.last() is some(message)
      and @sent == old @sent + [message]
      and message.to == to
      and message.day == @day
      and old @thread(to).open_scene() is some(scene)
      and sentence.understand(scene.question, draft) == message.sentence
  }

  // Nobody else hears of it.
  claim every other: Contact { other == to or @thread(other) == old @thread(other) }

  scene = @thread(to).open_scene() else return false
  if not ranking.is_suggested(@said(), scene.question, draft) { return false }
  @sent.push(Message {
    to,
    day: @day,
    sentence: sentence.understand(scene.question, draft) else return false,
  })

  true
}

// Moves on to the next morning. Returns false on Sunday, or if someone is still waiting.
pub fn Week.sleep(edit self) -> Bool {
  claim result == (old @day != :sunday and every contact: Contact { not old @is_waiting(contact) })
  claim Int(@day) == Int(old @day) + (if result { 1 } else { 0 })
  claim @sent == old @sent and @important == old @important

  if not @is_day_done() { return false }
  @day = Day.all.get(Int(@day) + 1) else return false
  true
}
