// What's on the screen, and everything that the player can do.
import ./rules/grammar { Question }
import ./rules/outlook
import ./rules/phrases { Phrase }
import ./rules/preview { Preview }
import ./rules/ranking
import ./rules/sentence { sentence_size }
import ./rules/week { Week }
import ./saving { save }
import ./scrolling
import ./story/chat { Line }
import ./story/scene { Contact, Day }

const time_to_type = 900ms

// A contact who is typing, and how many of their lines haven't arrived yet.
data Typing { contact: Contact, lines_left: Int }

var chosen_chat: Contact? = none
var typing: Typing? = none

pub var shows_ending = false
pub var draft = List<Phrase>()

pub live said: List<Phrase> = saving.current?.said() else []
pub live is_lost = saving.current is some(week) and outlook.is_lost(week)
pub live next_waiting: Contact? = Contact.all.first_where(contact => is_waiting(contact))

pub live open_chat: Contact =
  @chosen_chat else @next_waiting else saving.current?.important else :boss

pub live is_typing = @typing?.contact == @open_chat

// The question that's being answered. There's none until the contact has finished asking it.
pub live question: Question? = if @is_typing {
  none
} else {
  saving.current?.thread(@open_chat).open_scene()?.question
}

pub live bar: List<Phrase> =
  @question.map(asked => ranking.suggestions(@said, asked, @draft)) else []

pub live reusable: List<List<Phrase>> = if @is_typing {
  []
} else {
  saving.current?.reusable(@open_chat) else []
}

// The week's stage is already `big_question` while the contact is typing it, or another chat is
// open. This waits until it can be answered on the screen.
pub live is_answering_big_question = @question?.is_the_big_one() else false

pub live can_send = @draft.size == sentence_size

pub live draft_preview: Preview? = if @can_send and saving.current is some(week) {
  preview.of(week, @open_chat, @draft, @is_lost)
} else {
  none
}

// A draft is only ever made of suggestions, so "Send" is never offered and then refused.
tested claim if @question is some(asked) {
  ranking.is_suggested(@said, asked, @draft)
} else {
  @draft.is_empty()
}

fn is_waiting(contact: Contact) -> Bool { saving.current?.is_waiting(contact) else false }

// The lines of the open chat that have arrived.
pub fn arrived_lines(week: Week) -> List<Line> {
  var lines = chat.lines(week.thread(@open_chat))
  if @is_typing { lines.truncate(lines.size - (@typing?.lines_left else 0)) }
  lines
}

// This follows every change to the week, in any tab, apart from a message that this tab sends.
pub fn reset_screen() {
  deliver.stop()
  @typing = none
  @chosen_chat = none
  @shows_ending = false
  @draft.clear()
  scrolling.follow_the_morning()
}

pub fn play_for(important: Contact) {
  if save(:begin(important)) { reset_screen() }
}

pub fn go_back(morning: Day) {
  if save(:go_back(morning)) { reset_screen() }
}

pub fn give_up() {
  if save(:give_up) { reset_screen() }
}

pub fn put_away() {
  if save(:put_away) { reset_screen() }
}

// A draft isn't kept for later, since another message could crowd out its phrases meanwhile.
pub fn open(contact: Contact) {
  if contact != @open_chat { @draft.clear() }
  @chosen_chat = contact
}

pub fn tap(position: Int) {
  if @bar.get(position) is some(phrase) { @draft.push(phrase) }
}

pub fn reuse(phrases: [Phrase]) {
  claim save never called

  if not @reusable.has(phrases) { return }
  @draft = phrases

  // Send only takes the focus by itself if the draft wasn't whole already.
  Window.focus("send")
}

pub fn delete() { _ = @draft.pop() }

pub fn send() {
  to = @open_chat
  if not save(:play(:send(to, @draft))) { return }

  @chosen_chat = to
  @draft.clear()
  scrolling.show_end_of_chat()
  Window.focus("next")
  lines = chat.lines((saving.current else return).thread(to))
  mine = lines.find_last_where(line => line is :mine(_)) else return
  deliver(to, lines.size - mine - 1)
}

// The reply is already decided and saved. This only lets it arrive a line at a time.
action deliver(contact: Contact, lines: Int) {
  restart if running

  // The player may have gone elsewhere meanwhile, so this moves neither the focus nor the scroll.
  claim never uses Window

  for lines_left in reverse 1..=lines {
    @typing = Typing { contact, lines_left }
    await sleep(time_to_type)
  }

  @typing = none
}

pub fn go_to_sleep() {
  if save(:play(:sleep)) { reset_screen() }
}

pub fn show_ending(is_shown: Bool) { @shows_ending = is_shown }
