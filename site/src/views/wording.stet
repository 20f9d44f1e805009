// How a meaning and a warmth are written, wherever they're shown.
import ../rules/grammar { Gist, Question }

pub table meaning(question: Question, gist: Gist) -> Str {
  _         | :dodge => "dodge"
  :reproach | :yes   => "owning up"
  :reproach | :no    => "denial"
  _         | :yes   => "yes"
  _         | :no    => "no"
}

// This has a real minus sign, since a screen reader may skip a hyphen.
pub fn number(value: Int) -> Text {
  if value < 0 { "−{value.abs()}" } else { "{value}" }
}

pub fn signed(change: Int) -> Text {
  if change > 0 { "+{change}" } else { number(change) }
}

expect [-2, 0, 1].map(signed) == ["−2", "0", "+1"]
