// The lemmas behind the diary's claims.
part of diary

// If some moves keep the rules, so do the first few of them.
proof fn could_stop_at(important: Contact, moves: [Move], kept: Int) {
  require 0 <= kept <= moves.size
  claim if played(important, moves) is not none { played(important, moves[..kept]) is not none }

  if kept < moves.size { could_stop_at(important, moves[..moves.size - 1], kept) }
}

spec fn nights(moves: [Move]) -> Int { moves.count(move => move is :sleep) }

spec fn sent_before(week: Week, morning: Day) -> [Message] {
  week.sent.filter(message => Int(message.day) < Int(morning))
}

proof fn days_are_nights(important: Contact, moves: [Move]) {
  claim if played(important, moves) is some(week) {
    Int(week.day) == Int(Day.monday) + nights(moves)
  }

  if moves.size > 0 { days_are_nights(important, moves[..moves.size - 1]) }
}

proof fn every_move_shows(important: Contact, moves: [Move]) {
  claim if played(important, moves) is some(week) { moves_in(week) == moves.size }

  if moves.size > 0 { every_move_shows(important, moves[..moves.size - 1]) }
}

// Later moves add nothing to the days that are over.
proof fn the_past_stays(important: Contact, moves: [Move], kept: Int) {
  require 0 <= kept <= moves.size
  claim if played(important, moves) is some(now) {
    played(important, moves[..kept]) is some(then)
      and Int(then.day) <= Int(now.day)
      and sent_before(now, then.day) == sent_before(then, then.day)
  }

  if kept < moves.size { the_past_stays(important, moves[..moves.size - 1], kept) }
}

proof fn mornings_are_quiet(important: Contact, moves: [Move]) {
  require moves.size == 0 or moves[moves.size - 1] is :sleep
  claim if played(important, moves) is some(week) { sent_before(week, week.day) == week.sent }
}

// The first `good` moves keep the rules, and the first `kept` end as the morning begins.
proof fn goes_back(important: Contact, moves: [Move], good: Int, kept: Int, morning: Day) {
  spec day = Int(Day.monday) + nights(moves[..kept])

  require 0 <= good <= moves.size and 0 <= kept <= moves.size
  require day >= Int(morning) or kept == moves.size
  require kept == 0 or day < Int(morning) or (day == Int(morning) and moves[kept - 1] is :sleep)

  claim if played(important, moves[..good]) is some(was)
      and Int(Day.monday) <= Int(morning) <= Int(was.day) {
    played(important, moves[..kept]) is some(now)
      and now.day == morning
      and now.sent == sent_before(was, morning)
  }

  days_are_nights(important, moves[..good])
  if Int(Day.monday) <= Int(morning) <= Int(Day.monday) + nights(moves[..good]) {
    the_past_stays(important, moves[..good], kept)
    mornings_are_quiet(important, moves[..kept])
  }
}
