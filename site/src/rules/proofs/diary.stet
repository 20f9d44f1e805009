// The lemmas behind the diary's claims.
part of diary

// If some moves keep the rules, so do the first few of them.
proof fn could_stop_at(important: Contact, moves: [Move], kept: Int) {
  require 0 <= kept <= moves.size
  claim if played(important, moves) is not none { played(important, moves[..kept]) is not none }

  if kept < moves.size { could_stop_at(important, moves[..moves.size - 1], kept) }
}
