// What's saved: the moves that were made. The week is played again from them, so a save that's been
// edited by hand can't hold a message that the phone wouldn't have suggested.
import json { Json }
import ../story/scene { Contact, Day }
import ../story/timetable { last_weeks_messages }
import ./phrases { Phrase }
import ./sunday
import ./week { Message, Week }

part proofs/diary

pub type Move = send(to: Contact, draft: List<Phrase>) | sleep
pub Move is Json

// `important` is none until a week is begun. `told` is everyone who has heard their note, in any
// week.
pub data Diary { important: Contact? = none, moves: List<Move> = [], told: List<Contact> = [] }
pub Diary is Json

// Moves that don't say whom they're for can't be read, or they'd pass for a week that was given up.
pub fn from_text(text: Str) -> Diary? {
  claim if result is some(it) and it.week() is none { it.moves.is_empty() }

  found = try json.try_decode<Diary>(text)
  if found.important is none and not found.moves.is_empty() { return none }
  found
}

// Everything that a player can do to the save. `put_away` is for a week that's over.
pub type Change = begin(Contact) | play(Move) | go_back(morning: Day) | give_up | put_away

pub spec fn Change.needs_a_yes(self) -> Bool { self is :go_back(_) | :give_up }

fn make(edit week: Week, move: Move) -> Bool {
  match move {
    :send(to, draft) => week.send(to, draft)
    :sleep => week.sleep()
  }
}

// The week after one more move, or none if that move breaks a rule.
pub fn after(week: Week, move: Move) -> Week? {
  claim if move is :send(to, draft) {
    (result is not none) == week.accepts(to, draft)
      and if result is some(next) {
        next.day == week.day
          and next.sent.last() is some(message)
          and next.sent == week.sent + [message]
          and message.to == to
          and message.day == week.day
          and message.sentence.phrases == draft
      }
  }

  claim if move is :sleep {
    (result is not none) == (week.day != :sunday and week.is_day_done())
      and if result is some(next) {
        Int(next.day) == Int(week.day) + 1 and next.sent == week.sent
      }
  }

  claim if result is some(next) { next.important == week.important }

  var next = week
  if make(edit next, move) { next } else { none }
}

// The week after all of these moves, or none if any of them breaks a rule.
spec fn played(important: Contact, moves: [Move]) -> Week? {
  claim if result is some(week) { week.important == important }

  last = moves.last() else return first_morning(important)
  after(try played(important, moves[..moves.size - 1]), last)
}

fn first_morning(important: Contact) -> Week? { Week(important) }

// The week as far as the first move that breaks a rule, and how many moves came before that.
fn replay(important: Contact, moves: [Move]) -> (Week, Size) {
  claim result.1 <= moves.size and played(important, moves[..result.1]) == result.0
  claim if moves.get(result.1) is some(move) { after(result.0, move) is none }
  claim if played(important, moves) is some(whole) { result.0 == whole }

  var week = Week(important)
  for at, move in moves {
    invariant played(important, moves[..at]) == week

    proof could_stop_at(important, moves, at + 1)
    if not make(edit week, move) { return (week, at) }
  }

  (week, moves.size)
}

pub fn Diary.week(self) -> Week? {
  claim result?.important == @important
  claim never panics

  replay(try @important, @moves).0
}

// Whether every saved move is in the week.
pub fn Diary.is_whole(self) -> Bool {
  claim result == (@moves.size == moves_in(@week()))
  claim never panics

  important = @important else return @moves.is_empty()
  good_moves = replay(important, @moves).1
  proof every_move_shows(important, @moves[..good_moves])
  good_moves == @moves.size
}

// The messages since Monday morning, and the nights.
spec fn moves_in(week: Week?) -> Int {
  if week is some(it) {
    it.sent.size - last_weeks_messages() + Int(it.day) - Int(Day.monday)
  } else {
    0
  }
}

// The week as it stood before that day's first message.
pub fn Diary.morning(self, day: Day) -> Week? {
  // It's the very week that going back to that morning would give.
  claim went_back(@week(), result, day)
  claim never panics

  var earlier = self
  earlier.go_back(day)
  earlier.week()
}

// `shown` is the week that the player was looking at. Returns false, and changes nothing, if
// another tab has changed the week since, or if the week doesn't allow the change.
pub fn Diary.apply(edit self, shown: Week?, change: Change) -> Bool {
  claim result or identical(self, old self)
  claim result == (old @week() == shown and allows(shown, change))
  claim never panics

  // Short of going back or giving up, nothing loses a message of a week that's still being played.
  claim if old @week() is some(was) and not was.is_over() and not change.needs_a_yes() {
    if @week() returns value {
      value is some(now) and now.important == was.important and now.sent.starts_with(was.sent)
    }
  }

  claim if result {
    match change {
      :begin(important) => @week() == first_morning(important)
      :play(move) => shown is some(was) and @week() == after(was, move)
      :go_back(morning) => went_back(shown, @week(), morning)
      :give_up | :put_away => @week() is none
    }
  }

  // Only the move that ends a week can mark a contact as told, and nothing takes a mark away.
  claim if change is not :play(_) { @told == old @told }
  claim if result and change is :play(_) and @week() returns value and value is some(now) {
    every contact: Contact {
      @told.has(contact) == (old @told.has(contact) or (@important == contact and was_said(now)))
    }
  }

  if @week() != shown { return false }
  match change {
    :begin(important) if shown is none => @start_over(important)
    :play(move) => return @record(move)
    :go_back(morning) => @go_back(morning)
    :give_up => @start_over(none)
    :put_away if shown is some(week) and week.is_over() => @start_over(none)
    :begin(_) | :put_away => return false
  }

  true
}

spec fn allows(week: Week?, change: Change) -> Bool {
  match change {
    :begin(_) => week is none
    :play(move) => week is some(was) and after(was, move) is not none
    :go_back(_) | :give_up => true
    :put_away => week is some(was) and was.is_over()
  }
}

spec fn was_said(week: Week) -> Bool { sunday.outcome(week) is some(it) and it.verdict != :unsaid }

// The messages of earlier days are all that's left, so the counts are those of that morning.
spec fn went_back(from: Week?, to: Week?, morning: Day) -> Bool {
  if from is some(was) and Int(Day.monday) <= Int(morning) <= Int(was.day) {
    to is some(now)
      and now.important == was.important
      and now.day == morning
      and now.sent == was.sent.filter(message => Int(message.day) < Int(morning))
  } else {
    true
  }
}

// Returns false, and records nothing, if the move breaks a rule.
fn Diary.record(edit self, move: Move) -> Bool {
  claim result or identical(self, old self)
  claim result == (old @week() is some(was) and after(was, move) is not none)

  // The week that's shown next is the one that was showing, with just this move added.
  claim if result and old @week() is some(was) { @week() == after(was, move) }

  // A contact is marked as told only by the move that ends a week in which it was said.
  claim every contact: Contact {
    @told.has(contact)
      == (old @told.has(contact)
        or (result and @important == contact and @week() is some(now) and was_said(now)))
  }

  important = @important else return false
  (so_far, good_moves) = replay(important, @moves)
  var week = so_far
  if not make(edit week, move) { return false }

  @moves.truncate(good_moves)
  @moves.push(move)
  prove @moves[..good_moves] == (old @moves)[..good_moves]
  prove played(important, @moves) == week
  if sunday.outcome(week) is some(outcome)
      and outcome.has_earned(:said_it)
      and not @told.has(important) {
    @told.push(important)
  }

  true
}

// With none, this goes back to choosing whom Sunday is for.
fn Diary.start_over(edit self, important: Contact?) {
  claim @week() == if important is some(contact) { first_morning(contact) } else { none }
  claim @told == old @told

  @important = important
  @moves.clear()
}

// Goes back to the morning of a day, and forgets what was sent since.
fn Diary.go_back(edit self, morning: Day) {
  claim @important == old @important and @told == old @told
  claim went_back(old @week(), @week(), morning)

  var day = Int(Day.monday), kept = 0
  while day < Int(morning) and kept < @moves.size {
    // `day` is where the kept moves lead, and the loop stops straight after the night before.
    invariant 0 <= kept <= @moves.size and day == Int(Day.monday) + nights(@moves[..kept])
    invariant kept == 0
      or day < Int(morning)
      or (day == Int(morning) and @moves[kept - 1] is :sleep)

    if @moves[kept] is :sleep { day += 1 }
    kept += 1
  }

  proof if @important is some(important) and replay(important, @moves) returns so_far {
    goes_back(important, @moves, so_far.1, kept, morning)
  }

  @moves.truncate(kept)
}
