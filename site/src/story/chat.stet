// Turns a thread into the conversation that's shown, with everything the contact has said in it.
import ../rules/phrases { Habit, Phrase }
import ../rules/sentence { Sentence }
import ./mood
import ./remarks
import ./scene { Contact, Day, Photo, Recall, Scene }
import ./script
import ./thread { Thread }
import ./timetable { big_scene, scene_count }

pub type Line = heading(Day) | theirs(Text) | photo(Photo) | mine(Sentence)

// A contact speaks up when this many openers and endings have come from one habit.
const pattern_size = 5

data Answered { day: Day, answer: Sentence }

// What the contact remembers at some point in the conversation.
data Memory {
  contact: Contact,
  answered: List<Answered> = [],
  noticed_phrases: List<Phrase> = [],
  noticed_habits: List<Habit> = [],
}

// Whether the answer that's recalled was really given, on that very day.
spec fn did_happen(thread: Thread, recall: Recall) -> Bool {
  thread.answers.get(Int(recall.day))?.gist == recall.gist
}

spec fn has_recalled(thread: Thread, scene: Scene, shown: [Line]) -> Bool {
  every recall in scene.recalls {
    if did_happen(thread, recall) { shown.has(:theirs(recall.line)) }
  }
}

// Whether the contact may say this in their nth scene, given what they've been sent.
spec fn has_grounds(thread: Thread, at: Int, text: Str) -> Bool {
  scene = script.scenes(thread.contact).get(at) else return false
  if scene.asks.has(text) { return true }
  if any recall in scene.recalls { recall.line == text and did_happen(thread, recall) } {
    return true
  }

  answer = thread.answers.get(at) else return false
  text == scene.reply(answer.gist)
    or is_true_remark(thread.contact, thread.answers[..at], answer, text)
}

// Whether this is a true remark on the answer: that it has a phrase, that it repeats an earlier
// day's, or that five or more of this chat's openers and endings have come from one habit.
spec fn is_true_remark(contact: Contact, earlier: [Sentence], answer: Sentence, text: Str) -> Bool {
  if any phrase in answer.phrases { remarks.on_phrase(contact, phrase) == text } { return true }
  if any day: Day {
    earlier.get(Int(day)) == answer and remarks.on_repeat(contact, day) == text
  } {
    return true
  }

  any habit: Habit {
    any times: Int {
      times >= 5
        and times == (earlier + [answer]).sum(past => tone_count(past, habit))
        and remarks.on_habit(contact, habit, times) == text
    }
  }
}

spec fn tone_count(answer: Sentence, habit: Habit) -> Int {
  Int(answer.phrases[0].habit == habit) + Int(answer.phrases[3].habit == habit)
}

pub fn lines(thread: Thread) -> List<Line> {
  spec scenes = script.scenes(thread.contact)

  // Every message is shown, in order, and gets the reply to what it meant.
  claim result.filter(line => line is :mine(_)) == thread.answers.map(it => Line.mine(it))
  claim every at, answer in thread.answers { result.has(:theirs(scenes[at].reply(answer.gist))) }

  // The contact makes nothing up.
  claim every line in result {
    if line is :theirs(text) {
      any at in 0..scene_count() { has_grounds(thread, at, text) }
    }
  }

  // Nor do they forget what they were told.
  claim every at in 0..thread.answers.size { has_recalled(thread, scenes[at], result) }
  claim if thread.open_scene() is some(scene) { has_recalled(thread, scene, result) }

  // Nothing comes between Sunday's big answer and the reply.
  claim if thread.answers.get(big_scene()) is some(answer) {
    result.size >= 2
      and result[result.size - 2] == :mine(answer)
      and result[result.size - 1] == :theirs(scenes[big_scene()].reply(answer.gist))
  }

  claim never panics

  var shown = List<Line>(), memory = Memory { contact: thread.contact }
  for at, scene in script.scenes(thread.contact) {
    // The memory is just the answers so far, and each claim above holds of the scenes so far.
    invariant at <= thread.answers.size and memory.contact == thread.contact
    invariant memory.answered.size == at
    invariant every i, past in memory.answered {
      past.day == scenes[i].day and past.answer == thread.answers[i]
    }

    invariant shown.filter(line => line is :mine(_))
      == thread.answers[..at].map(it => Line.mine(it))
    invariant every i in 0..at { shown.has(:theirs(scenes[i].reply(thread.answers[i].gist))) }
    invariant every line in shown {
      if line is :theirs(text) {
        any i in 0..scene_count() { has_grounds(thread, i, text) }
      }
    }

    invariant every i in 0..at { has_recalled(thread, scenes[i], shown) }
    invariant if at == scene_count() {
      shown.size >= 2
        and shown[shown.size - 2] == :mine(thread.answers[big_scene()])
        and shown[shown.size - 1]
          == :theirs(scenes[big_scene()].reply(thread.answers[big_scene()].gist))
    }

    answer: read Sentence? = thread.answers.get(at)
    if answer is none and thread.open_scene() is none { break }
    if not shown.has(:heading(scene.day)) { shown.push(:heading(scene.day)) }
    for line in memory.recollections(scene) { shown.push(:theirs(line)) }
    prove every recall in scene.recalls {
      if did_happen(thread, recall) {
        memory.answered.get(Int(recall.day)) is some(past)
          and past.day == recall.day
          and past.answer.gist == recall.gist
      }
    }

    prove has_recalled(thread, scene, shown)
    if scene.photo is some(photo) { shown.push(:photo(photo)) }
    for line in scene.asks { shown.push(:theirs(line)) }

    prove shown.filter(line => line is :mine(_)) == thread.answers[..at].map(it => Line.mine(it))
    sent = answer else break
    shown.push(:mine(sent))
    prove shown.filter(line => line is :mine(_))
      == thread.answers[..at + 1].map(it => Line.mine(it))
    prove memory.answers() == thread.answers[..at]
    if memory.hear(scene, sent) is some(remark) { shown.push(:theirs(remark)) }
    shown.push(:theirs(scene.reply(sent.gist)))
  }

  shown
}

spec fn Memory.answers(self) -> [Sentence] { @answered.map(past => past.answer) }

fn Memory.recollections(self, scene: Scene) -> List<Text> {
  claim every recall in scene.recalls {
    if any past in @answered { past.day == recall.day and past.answer.gist == recall.gist } {
      result.has(recall.line)
    }
  }

  scene.recalls
    .filter(
      recall => @answered.any(past => past.day == recall.day and past.answer.gist == recall.gist)
    )
    .map(recall => recall.line)
}

// Remembers an answer, and returns the one remark that it provokes, if any.
fn Memory.hear(edit self, scene: Scene, answer: Sentence) -> Text? {
  proved require every at, past in @answered { Int(past.day) == min(at, Int(Day.sunday)) }
  proved require @answered.size < scene_count()
  claim @contact == old @contact
  claim @answered == old @answered + [Answered { day: scene.day, answer }]
  claim if scene.day == :last_week or scene.question.is_the_big_one() { result is none }
  claim if result is some(remark) { is_true_remark(@contact, old @answers(), answer, remark) }

  twin = @answered.first_where(past => past.answer == answer)?.day
  @answered.push(Answered { day: scene.day, answer })

  // Last week was ordinary, and Sunday's question is too serious for a quip.
  if scene.day == :last_week or scene.question.is_the_big_one() { return none }
  if twin is some(day) { return remarks.on_repeat(@contact, day) }
  if @notice_habit() is some(remark) { return remark }
  @notice_phrase(answer)
}

fn Memory.times_heard(self, habit: Habit) -> Int {
  claim result == @answers().sum(answer => tone_count(answer, habit))

  @answered.sum(past => past.answer.tone_phrases().count(phrase => phrase.habit == habit))
}

fn Memory.notice_habit(edit self) -> Text? {
  latest = try @answered.last()
  habit = try latest.answer.tone_phrases()
    .map(phrase => phrase.habit)
    .first_where(habit => @times_heard(habit) >= pattern_size and not @noticed_habits.has(habit))
  @noticed_habits.push(habit)
  remarks.on_habit(@contact, habit, @times_heard(habit))
}

// Of the phrases that the contact hasn't remarked on yet, they pick the one that they like least.
fn Memory.notice_phrase(edit self, answer: Sentence) -> Text? {
  fresh = answer.phrases.filter(
    phrase => remarks.on_phrase(@contact, phrase) is not none and not @noticed_phrases.has(phrase)
  )
  worst = try fresh.min_by(phrase => mood.liking(@contact, phrase.habit))
  @noticed_phrases.push(worst)
  Text(try remarks.on_phrase(@contact, worst))
}
