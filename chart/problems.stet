// The two ways to fail: a Mistake while a chart is entered, and a Refusal when it's read.
import ./figure { Figure }

// Something wrong with a chart as it was entered.
pub type Mistake =
  | not_a_number(text: Text)
  | no_choices(name: Text)
  | repeated_label(name: Text, label: Text)
  | out_of_order(axis: Text, heading: Text)
  | not_numbered(name: Text)
  | cannot_extrapolate(axis: Text)
  | limit_inside_headings(axis: Text, limit: Figure)

pub Mistake is Shown {
  fn text(self) -> Text {
    match self {
      :not_a_number(text) => "\"{text}\" isn't a number"
      :no_choices(name) => "{name} needs at least one heading or choice"
      :repeated_label(name, label) => "{name} has \"{label}\" twice"
      :out_of_order(axis, heading) => "the heading {heading} of {axis} is repeated or out of order"
      :not_numbered(name) => "{name} has labels, so nothing is above or below them"
      :cannot_extrapolate(axis) => "to extrapolate, {axis} has to interpolate between two headings"
      :limit_inside_headings(axis, limit) => "the limit {limit} is short of the end of {axis}"
    }
  }
}

// Why a chart has no answer for a point.
pub type Refusal =
  | too_low(axis: Text, value: Figure, lowest: Figure)
  | too_high(axis: Text, value: Figure, highest: Figure)
  | between_headings(axis: Text, value: Figure, lower: Figure, higher: Figure)

pub Refusal is Shown {
  fn text(self) -> Text {
    match self {
      :too_low(axis, value, lowest) => "{axis} is {value}, and the chart only goes down to {lowest}"
      :too_high(axis, value, highest) =>
        "{axis} is {value}, and the chart only goes up to {highest}"
      :between_headings(axis, value, lower, higher) =>
        "{axis} has to be on a heading, and {value} is between {lower} and {higher}"
    }
  }
}

// Reads a number that's part of a chart.
pub fn entered_number(text: Str) -> Figure fails Mistake {
  Figure.read(text) else fail :not_a_number(text)
}
