// Saves for the page tests to open, and the notices that they bring.
import json
import test_tabs { BrowserTab, role }
import ./playing { save_on }
import ./rules/diary { Diary }
import ./rules/players { play }
import ./story/scene { Day }

pub const unreadable = "Your saved game couldn't be read. Starting a week will replace it."
pub const behind = "The week changed in another tab, so that didn't go through."

pub fn cut_short(day: Str) -> Text {
  "Part of your saved week couldn't be used, so it picks up on {day}."
}

pub fn notices(tab: BrowserTab) -> List<Text> { tab.texts(role(:alert)) }

pub fn thursday() -> Text { save_on(play(:mom, :lazy, 0), :thursday) }

// Tuesday's message to Gordon becomes one that wasn't suggested.
pub fn forged_thursday() -> Text {
  thursday()
    .replace(`["boss",["sorry","i_dont_deserve","your_patience"`, `["boss",["sorry","i_love","you"`)
}

// A save counts in moves. A day has three messages and a sleep, and Sunday has just two messages.
const moves_in_a_day = 4
pub const moves_in_a_week = 6 * moves_in_a_day + 2

pub fn day_after(moves: Int) -> Day { Day.all[Int(Day.monday) + moves / moves_in_a_day] }

// Saves of a week of drifting for Mom. A `broken` one has a bad move after that many good ones, and
// a `nameless` one has moves but doesn't say whom they're for.
pub type Moves = Int where 0 <= it <= moves_in_a_week
pub type Save = missing | garbled | nameless | sound(Moves) | broken(Moves)

pub fn Save.text(self, drifted: Diary) -> Text? {
  match self {
    :missing => none
    :garbled => Text("oops")
    :nameless => json.encode(Diary { moves: drifted.moves })
    :sound(moves) => json.encode(Diary { ..drifted, moves: drifted.moves[..moves] })
    :broken(good) => {
      var moves = drifted.moves
      moves.insert(good, :send(:boss, [:sorry, :i_love, :you, :sorry_again]))
      json.encode(Diary { ..drifted, moves })
    }
  }
}
