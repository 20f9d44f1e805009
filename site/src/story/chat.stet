// Turns a thread into the conversation that's shown, with everything the contact has said in it.
import ../rules/phrases { Habit, Phrase }
import ../rules/sentence { Sentence }
import ./mood
import ./remarks
import ./scene { Contact, Day, Photo, Scene }
import ./script
import ./thread { Thread }

pub type Line = heading(Day) | theirs(Text) | photo(Photo) | mine(Sentence)

// A contact speaks up when this many openers and endings have come from one habit.
const pattern_size = 5

data Answered { day: Day, answer: Sentence }

// What the contact remembers at some point in the conversation.
data Memory {
  contact: Contact,
  answered: List<Answered> = [],
  noticed_phrases: List<Phrase> = [],
  noticed_habits: List<Habit> = [],
}

pub fn lines(thread: Thread) -> List<Line> {
  var shown = List<Line>(), memory = Memory { contact: thread.contact }
  for at, scene in script.scenes(thread.contact) {
    answer: read Sentence? = thread.answers.get(at)
    if answer is none and thread.open_scene() is none { break }
    if not shown.has(:heading(scene.day)) { shown.push(:heading(scene.day)) }
    for line in memory.recollections(scene) { shown.push(:theirs(line)) }
    if scene.photo is some(photo) { shown.push(:photo(photo)) }
    for line in scene.asks { shown.push(:theirs(line)) }

    sent = answer else break
    shown.push(:mine(sent))
    if memory.hear(scene, sent) is some(remark) { shown.push(:theirs(remark)) }
    shown.push(:theirs(scene.reply(sent.gist)))
  }

  shown
}

fn Memory.recollections(self, scene: Scene) -> List<Text> {
  scene.recalls
    .filter(
      recall => @answered.any(past => past.day == recall.day and past.answer.gist == recall.gist)
    )
    .map(recall => recall.line)
}

// Remembers an answer, and returns the one remark that it provokes, if any.
fn Memory.hear(edit self, scene: Scene, answer: Sentence) -> Text? {
  twin = @answered.first_where(past => past.answer == answer)?.day
  @answered.push(Answered { day: scene.day, answer })

  // Last week was ordinary, and Sunday's question is too serious for a quip.
  if scene.day == :last_week or scene.question.is_the_big_one() { return none }
  if twin is some(day) { return remarks.on_repeat(@contact, day) }
  if @notice_habit() is some(remark) { return remark }
  @notice_phrase(answer)
}

fn Memory.times_heard(self, habit: Habit) -> Int {
  @answered.sum(past => past.answer.manner().count(phrase => phrase.habit == habit))
}

fn Memory.notice_habit(edit self) -> Text? {
  latest = try @answered.last()
  habit = try latest.answer.manner()
    .map(phrase => phrase.habit)
    .first_where(habit => @times_heard(habit) >= pattern_size and not @noticed_habits.has(habit))
  @noticed_habits.push(habit)
  remarks.on_habit(@contact, habit, @times_heard(habit))
}

// Of the phrases that the contact hasn't remarked on yet, they pick the one that they like least.
fn Memory.notice_phrase(edit self, answer: Sentence) -> Text? {
  fresh = answer.phrases.filter(
    phrase => remarks.on_phrase(@contact, phrase) is not none and not @noticed_phrases.has(phrase)
  )
  worst = try fresh.min_by(phrase => mood.liking(@contact, phrase.habit))
  @noticed_phrases.push(worst)
  Text(try remarks.on_phrase(@contact, worst))
}
