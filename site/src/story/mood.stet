// How a contact feels about you, from their own thread.
import ../rules/grammar { Gist, Question }
import ../rules/phrases { Habit }
import ../rules/sentence { Sentence }
import ./scene { Contact, Day, Scene }
import ./script
import ./thread { Thread }

pub table Mood | label: Str {
  cold         | "Cold"
  wary         | "Wary"
  steady       | "Steady"
  warm         | "Warm"
}

// The warmth at which each mood begins. Anything lower is cold.
pub const wary_from = -4
pub const steady_from = 0
pub const warm_from = 5

pub fn Mood.is_strained(self) -> Bool { self is :cold | :wary }

// What an opener or an ending of this habit does to the contact's warmth.
pub table liking(contact: Contact, habit: Habit) -> Int {
  :boss       | :office            => 1
  :boss       | :flirty            => -2
  :boss       | :honest            => -1
  :mom        | :honest            => 1
  :mom        | :office            => -2
  :mom        | :flirty            => -1
  :sweetheart | :flirty or :honest => 1
  :sweetheart | :office            => -2
  :sweetheart | :sorry             => -1
  _           | _                  => 0
}

// A plain refusal costs nothing. It's being fobbed off that people mind.
fn gist_effect(scene: Scene, gist: Gist) -> Int {
  if gist == scene.hoped_for { 1 } else if gist == :dodge { -1 } else { 0 }
}

// What an answer's opener and ending each add to the contact's warmth.
pub data Tone { opener: Int, ending: Int }

fn tone_of(contact: Contact, answer: Sentence) -> Tone {
  [opener, ending] = answer.tone_phrases() else panic("a sentence has one opener and one ending")
  Tone { opener: liking(contact, opener.habit), ending: liking(contact, ending.habit) }
}

fn effect(contact: Contact, scene: Scene, answer: Sentence) -> Int {
  tone = tone_of(contact, answer)
  gist_effect(scene, answer.gist) + tone.opener + tone.ending
}

// What the nth answer is worth: its meaning, its opener and its ending.
spec fn points(thread: Thread, at: Int) -> Int {
  answer = thread.answers.get(at) else return 0
  scene = script.scenes(thread.contact).get(at) else return 0
  Int(answer.gist == scene.hoped_for)
    - Int(answer.gist == :dodge)
    + liking(thread.contact, answer.phrases[0].habit)
    + liking(thread.contact, answer.phrases[3].habit)
}

spec fn is_plain(contact: Contact, answer: Sentence) -> Bool {
  answer.gist != :dodge
    and liking(contact, answer.phrases[0].habit) >= 0
    and liking(contact, answer.phrases[3].habit) >= 0
}

pub fn warmth(thread: Thread) -> Int {
  claim result == range_list(0, thread.answers.size).sum(at => points(thread, at))

  // Someone who never dodges, and never takes a tone that's minded, can refuse all that they like.
  claim if thread.answers.all(answer => is_plain(thread.contact, answer)) { result >= 0 }

  scenes = script.scenes(thread.contact)
  var total = 0
  for at, answer in thread.answers {
    invariant total == range_list(0, at).sum(i => points(thread, i))

    total += effect(thread.contact, scenes[at], answer)
  }

  total
}

// That also holds of one plain answer among others, which matters because last week's messages to
// Mom and Jules weren't plain.
pub proof fn plain_costs_nothing(before: Thread, after: Thread, answer: Sentence) {
  require after.contact == before.contact and after.answers == before.answers + [answer]
  require is_plain(after.contact, answer)
  claim warmth(after) >= warmth(before)

  // The earlier answers are worth what they were.
  spec answered = before.answers.size
  prove range_list(0, answered).sum(at => points(after, at))
    == range_list(0, answered).sum(at => points(before, at))
}

// What one message did to the contact's warmth. `gist_points` is what its meaning added, and
// `warmth` is where it left them.
pub data Reason {
  day: Day,
  question: Question,
  gist: Gist,
  gist_points: Int,
  tone: Tone,
  warmth: Int,
}

spec fn Reason.total(self) -> Int { @gist_points + @tone.opener + @tone.ending }

spec fn explains(reason: Reason, thread: Thread, at: Int) -> Bool {
  sent = thread.answers.get(at) else return false
  scene = script.scenes(thread.contact).get(at) else return false
  reason.day == scene.day
    and reason.question == scene.question
    and reason.gist == sent.gist
    and reason.gist_points == Int(sent.gist == scene.hoped_for) - Int(sent.gist == :dodge)
    and reason.tone.opener == liking(thread.contact, sent.phrases[0].habit)
    and reason.tone.ending == liking(thread.contact, sent.phrases[3].habit)
}

pub fn reasons(thread: Thread) -> List<Reason> {
  // There's one for each message that's been sent, oldest first, and none for an open question.
  claim result.size == thread.answers.size
  claim every at, reason in result { explains(reason, thread, at) }

  // They add up, row by row, to the contact's warmth.
  claim every at, reason in result { reason.warmth == result[..at + 1].sum(it => it.total()) }
  claim result.sum(it => it.total()) == warmth(thread)
  claim never panics

  scenes = script.scenes(thread.contact)
  var found = List<Reason>(), so_far = 0
  for at, answer in thread.answers {
    scene = scenes[at]
    so_far += effect(thread.contact, scene, answer)
    found.push(Reason {
      day: scene.day,
      question: scene.question,
      gist: answer.gist,
      gist_points: gist_effect(scene, answer.gist),
      tone: tone_of(thread.contact, answer),
      warmth: so_far,
    })
  }

  found
}

// What an answer could do to the contact's warmth, as far as the player may know before it's sent.
pub data Prospect { tone: Tone, now: Int, afterward: List<Int> }

// This never looks at the question, so it can't give away what the contact hopes for.
pub fn prospect(thread: Thread, answer: Sentence) -> Prospect {
  spec toned = result.now + result.tone.opener + result.tone.ending
  claim result.now == warmth(thread)
  claim result.tone.opener == liking(thread.contact, answer.phrases[0].habit)
  claim result.tone.ending == liking(thread.contact, answer.phrases[3].habit)
  claim if answer.gist == :dodge {
    result.afterward.size == 1 and result.afterward[0] == toned - 1
  } else {
    result.afterward.size == 2 and result.afterward[0] == toned and result.afterward[1] == toned + 1
  }

  tone = tone_of(thread.contact, answer)
  now = warmth(thread)
  base = now + tone.opener + tone.ending
  Prospect {
    tone,
    now,
    afterward: if answer.gist == :dodge { [base - 1] } else { [base, base + 1] },
  }
}

// The moods that those warmths would give, each just once.
pub fn Prospect.moods(self) -> List<Mood> {
  claim every mood: Mood {
    result.count(it => it == mood) == Int(any warmth in @afterward { for_warmth(warmth) == mood })
  }

  Mood.all.filter(mood => @afterward.any(warmth => for_warmth(warmth) == mood))
}

// Whatever they hoped for, the answer leaves them at one of those warmths, in one of those moods.
pub proof fn prospect_comes_true(before: Thread, after: Thread, answer: Sentence) {
  require after.contact == before.contact and after.answers == before.answers + [answer]
  claim prospect(before, answer).afterward.has(warmth(after))
  claim prospect(before, answer).moods().has(of(after))

  // The earlier answers are worth what they were.
  spec answered = before.answers.size
  prove range_list(0, answered).sum(at => points(after, at))
    == range_list(0, answered).sum(at => points(before, at))
}

pub fn of(thread: Thread) -> Mood {
  claim result.is_strained() == (warmth(thread) < 0)
  claim never panics

  for_warmth(warmth(thread))
}

fn for_warmth(warmth: Int) -> Mood {
  if warmth < wary_from {
    :cold
  } else if warmth < steady_from {
    :wary
  } else if warmth < warm_from {
    :steady
  } else {
    :warm
  }
}

expect [-5, -4, -1, 0, 4, 5].map(for_warmth) == [:cold, :wary, :wary, :steady, :steady, :warm]
