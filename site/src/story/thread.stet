// All that one contact knows about you. Whatever they say or feel is worked out from a Thread, and
// a Thread holds nothing from the other chats.
import ../rules/phrases { Phrase }
import ../rules/sentence { Sentence }
import ./scene { Contact, Day, Scene }
import ./script
import ./timetable { scene_count }

// The contact has written everything up to `last_day`, but never asks a question until the one
// before it has been answered. There can't be more answers than scenes.
pub data Thread { contact: Contact, last_day: Day, answers: List<Sentence> }
  where answers.size <= script.scenes(contact).size

// The scene that's waiting for an answer, if there is one.
pub fn Thread.open_scene(self) -> Scene? {
  spec answered = @answers.size
  claim (result is not none)
    == (answered < scene_count() and min(answered, Int(Day.sunday)) <= Int(@last_day))
  claim if result is some(scene) { script.scenes(@contact).get(answered) == scene }

  next = try script.scenes(@contact).get(@answers.size)
  if Int(next.day) <= Int(@last_day) { next } else { none }
}

pub fn Thread.said(self) -> List<Phrase> { @answers.flat_map(answer => answer.phrases) }
