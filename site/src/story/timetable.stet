// The shape of a week, for claims and proofs. These are spec functions so that the code can't use
// them, and a claim never takes its numbers from the code that it judges.

// A contact's scenes, and the answers to them, count from 0. There's one from last week and one for
// each day to Saturday. Sunday then has some small talk, and the big question.
pub spec fn saturday_scene() -> Int { 6 }
pub spec fn small_talk_scene() -> Int { 7 }
pub spec fn big_scene() -> Int { 8 }

pub spec fn scenes_before_sunday() -> Int { 7 }
pub spec fn scene_count() -> Int { 9 }

// The week's messages, to all three contacts, also count from 0 and begin with last week's.
pub spec fn saturdays_last_at() -> Int { 20 }
pub spec fn small_talk_at() -> Int { 21 }
pub spec fn big_answer_at() -> Int { 22 }

pub spec fn last_weeks_messages() -> Int { 3 }
pub spec fn this_weeks_messages() -> Int { 20 }
