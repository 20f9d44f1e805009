// What's saved: the moves that were made. The week is played again from them, so a save that's been
// edited by hand can't hold a message that the phone wouldn't have suggested.
import json { Json }
import ../story/scene { Contact, Day }
import ./phrases { Phrase }
import ./sunday
import ./week { Week }

pub type Move = send(to: Contact, draft: List<Phrase>) | sleep
pub Move is Json

// `important` is none until a week is begun. `told` is everyone who has heard their note, in any
// week.
pub data Diary { important: Contact? = none, moves: List<Move> = [], told: List<Contact> = [] }
pub Diary is Json

fn make(edit week: Week, move: Move) -> Bool {
  match move {
    :send(to, draft) => week.send(to, draft)
    :sleep => week.sleep()
  }
}

// The week as far as the first move that breaks a rule, and how many moves came before that.
fn replay(important: Contact, moves: [Move]) -> (Week, Size) {
  var week = Week(important)
  for at, move in moves {
    if not make(edit week, move) { return (week, at) }
  }

  (week, moves.size)
}

pub fn Diary.week(self) -> Week? { replay(try @important, @moves).0 }

// Returns false, and records nothing, if the move breaks a rule.
pub fn Diary.record(edit self, move: Move) -> Bool {
  claim result or identical(self, old self)

  important = @important else return false
  (so_far, good_moves) = replay(important, @moves)
  var week = so_far
  if not make(edit week, move) { return false }

  @moves.truncate(good_moves)
  @moves.push(move)
  if sunday.outcome(week) is some(outcome)
      and outcome.has_earned(:said_it)
      and not @told.has(important) {
    @told.push(important)
  }

  true
}

// With none, this goes back to choosing whom Sunday is for.
pub fn Diary.start_over(edit self, important: Contact?) {
  @important = important
  @moves.clear()
}

// Goes back to the morning of a day, and forgets what was sent since.
pub fn Diary.rewind(edit self, morning: Day) {
  var day = Int(Day.monday), kept = 0
  while day < Int(morning) and kept < @moves.size {
    if @moves[kept] is :sleep { day += 1 }
    kept += 1
  }

  @moves.truncate(kept)
}
