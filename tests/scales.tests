// How the whole numbers of a model are printed on a chart. It calls nothing of the package's.
import random { Rng }

// On an axis or a fact, the model's n is n of so many `parts` of a unit, or else the nth label.
pub type Scale = parts(Int) | labels(List<Text>)
pub type Style = decimal | exponent | fraction | mixed

// Some differ only in case, or would be equal as numbers.
const words: List<Text> = ["oak", "Oak", "6", "6.0", "ash", "-", "1/2"]

pub fn one_of<T: Copy + Owned>(edit rng: Rng, choices: [T]) -> T {
  choices[rng.below(choices.size)]
}

pub fn random_parts(edit rng: Rng) -> Int { one_of(edit rng, [1, 1, 2, 3, 4, 10]) }

pub fn random_scale(edit rng: Rng) -> Scale {
  if rng.below(4) > 0 { return :parts(random_parts(edit rng)) }
  var labels = copy words
  rng.shuffle(edit labels)
  labels.truncate(1 + rng.below(4))
  :labels(labels)
}

// There are few of them, so that a point often ties with a condition.
pub fn Scale.random_value(self, edit rng: Rng) -> Int {
  if self is :labels(labels) { rng.below(labels.size) } else { rng.below(5) - 1 }
}

// Twice each value that `random_value` gives, and for numbers, one on either side of each.
pub fn Scale.doubled_values(self) -> List<Int> {
  match self {
    :labels(labels) => List.filled_by(labels.size, at => 2 * at)
    :parts(_) => List.filled_by(11, at => at - 3)
  }
}

pub fn Scale.text(self, value: Int, style: Style = :decimal) -> Text {
  match self {
    :parts(parts) => spelled(value, parts, style)
    :labels(labels) => labels[value]
  }
}

pub fn Scale.random_text(self, edit rng: Rng, value: Int) -> Text {
  @text(value, one_of(edit rng, Style.all))
}

// Writes top/bottom. A number that has no decimal of three places is written as a fraction.
pub fn spelled(top: Int, bottom: Int, style: Style) -> Text {
  sign = if top < 0 { "-" } else { "" }
  (whole, rest) = (top.abs() / bottom, top.abs() % bottom)
  match style {
    :decimal if rest == 0 => "{sign}{whole}"
    :decimal if 1000 % bottom == 0 => "{sign}{whole}.{(rest * 1000 / bottom).zero_pad(3)}"
    :exponent if 1000 % bottom == 0 => "{top * 1000 / bottom}e-3"
    :mixed if rest > 0 => "{sign}{whole} {rest}/{bottom}"
    else => "{top}/{bottom}"
  }
}
