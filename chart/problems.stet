// The two ways to fail: a Mistake while a chart is entered, and a Refusal when it's read.
import ./figure { Figure }

// Something wrong with a chart as it was entered.
pub type Mistake =
  | not_a_number(text: Text)
  | no_choices(name: Text)
  | repeated_label(name: Text, label: Text)
  | out_of_order(axis: Text, heading: Text)
  | not_numbered(name: Text)
  | cannot_extrapolate(axis: Text)
  | limit_inside_headings(axis: Text, limit: Figure)
  | tolerance_below_zero(axis: Text)
  | tolerance_too_large(axis: Text)
  | no_axes
  | repeated_name(name: Text)
  | unknown_heading(axis: Text, heading: Text)
  | wrong_heading_count(expected: Size, given: Size)
  | wrong_cell_count(expected: Size, given: Size)
  | entered_twice(headings: List<Text>)
  | left_out(headings: List<Text>)
  | undeclared_name(name: Text)
  | impossible_value(name: Text, text: Text)
  | repeated_mark(mark: Text)
  | not_an_axis(name: Text)
  | marks_nothing(mark: Text)
  | marks_blank(mark: Text, headings: List<Text>)
  | step_not_above_zero(mark: Text)
  | end_not_past_threshold(mark: Text)
  | never_applies(mark: Text)

pub Mistake is Shown {
  fn text(self) -> Text {
    match self {
      :not_a_number(text) => "\"{text}\" isn't a number"
      :no_choices(name) => "{name} needs at least one heading or choice"
      :repeated_label(name, label) => "{name} has \"{label}\" twice"
      :out_of_order(axis, heading) => "the heading {heading} of {axis} is repeated or out of order"
      :not_numbered(name) => "{name} has labels, so nothing is above or below them"
      :cannot_extrapolate(axis) => "to extrapolate, {axis} has to interpolate between two headings"
      :limit_inside_headings(axis, limit) => "the limit {limit} is short of the end of {axis}"
      :tolerance_below_zero(axis) => "the tolerance of {axis} can't be below 0"
      :tolerance_too_large(axis) =>
        "the tolerance of {axis} has to be less than half of its smallest gap"
      :no_axes => "a chart needs at least one axis"
      :repeated_name(name) => "the name {name} is used twice"
      :unknown_heading(axis, heading) => "{axis} has no heading \"{heading}\""
      :wrong_heading_count(expected, given) =>
        "expected {expected.with_noun("heading", "headings")}, but got {given}"
      :wrong_cell_count(expected, given) =>
        "a row has {expected.with_noun("cell", "cells")}, but this one has {given}"
      :entered_twice(headings) => "the cell {cell_name(headings)} was already entered"
      :left_out(headings) => "the cell {cell_name(headings)} was never entered"
      :undeclared_name(name) => "the chart has no axis or fact named \"{name}\""
      :impossible_value(name, text) => "\"{text}\" isn't a value for {name}"
      :repeated_mark(mark) => "there's already a note {mark}"
      :not_an_axis(name) => "the chart has no axis named \"{name}\""
      :marks_nothing(mark) => "note {mark} isn't on any cell or heading"
      :marks_blank(mark, headings) => "note {mark} is on the blank {cell_name(headings)}"
      :step_not_above_zero(mark) => "the step of note {mark} has to be above 0"
      :end_not_past_threshold(mark) => "the count of note {mark} has to end past its threshold"
      :never_applies(mark) => "note {mark} can never apply: no point meets its conditions"
    }
  }
}

// Why a chart has no answer for a point.
pub type Refusal =
  | unknown_name(name: Text)
  | given_twice(name: Text)
  | unknown_value(name: Text, text: Text)
  | missing_axis(axis: Text)
  | too_low(axis: Text, value: Figure, lowest: Figure)
  | too_high(axis: Text, value: Figure, highest: Figure)
  | between_headings(axis: Text, value: Figure, lower: Figure, higher: Figure)
  | blank(headings: List<Text>, reason: Text)
  | missing_fact(fact: Text, mark: Text)
  | forbidden(mark: Text, text: Text, headings: List<Text>)  // A general note has no headings.
  | extrapolated_through_note(axis: Text, mark: Text, text: Text)

pub Refusal is Shown {
  fn text(self) -> Text {
    match self {
      :unknown_name(name) => "the chart has no axis or fact named \"{name}\""
      :given_twice(name) => "{name} is given twice"
      :unknown_value(name, text) => "\"{text}\" isn't a value for {name}"
      :missing_axis(axis) => "no value is given for {axis}"
      :too_low(axis, value, lowest) => "{axis} is {value}, and the chart only goes down to {lowest}"
      :too_high(axis, value, highest) =>
        "{axis} is {value}, and the chart only goes up to {highest}"
      :between_headings(axis, value, lower, higher) =>
        "{axis} has to be on a heading, and {value} is between {lower} and {higher}"
      :blank(headings, "") => "the cell {cell_name(headings)} is blank"
      :blank(headings, reason) => "the cell {cell_name(headings)} is blank: {reason}"
      :missing_fact(fact, mark) => "note {mark} depends on {fact}, which isn't given"
      :forbidden(mark, text, []) => "note {mark} forbids this: {text}"
      :forbidden(mark, text, headings) =>
        "note {mark} forbids the cell {cell_name(headings)}: {text}"
      :extrapolated_through_note(axis, mark, text) =>
        "{axis} can't be extrapolated through note {mark}: {text}"
    }
  }
}

pub fn cell_name(headings: [Text]) -> Text { "[{headings.join(", ")}]" }

// Reads a number that's part of a chart.
pub fn entered_number(text: Str) -> Figure fails Mistake {
  Figure.read(text) else fail :not_a_number(text)
}
