// How a meaning, a warmth and a line of the note are written, wherever they're shown.
import ../rules/grammar { Gist, Question }

pub table meaning(question: Question, gist: Gist) -> Str {
  _         | :dodge => "dodge"
  :reproach | :yes   => "owning up"
  :reproach | :no    => "denial"
  _         | :yes   => "yes"
  _         | :no    => "no"
}

// This has a real minus sign, since a screen reader may skip a hyphen.
pub fn number(value: Int) -> Text {
  if value < 0 { "−{value.abs()}" } else { "{value}" }
}

pub fn signed(change: Int) -> Text {
  if change > 0 { "+{change}" } else { number(change) }
}

expect [-2, 0, 1].map(signed) == ["−2", "0", "+1"]

pub fn points_short(shortfall: Int) -> Text {
  if shortfall == 0 { "ready" } else { "{shortfall.with_noun("point", "points")} short" }
}

// This is for where there's little room.
pub fn briefly_short(shortfall: Int) -> Text {
  if shortfall == 0 { "ready" } else { "{shortfall} short" }
}
