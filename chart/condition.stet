// The conditions under which a footnote applies.
part proofs/condition

import ./choices { Choices }
import ./figure { Figure }
import ./input { Input, Point, is_possible }
import ./problems { Mistake }

// Each names an axis or a fact, and then what it's compared with. Only numbers are in an order.
pub type Condition =
  | equals(Text, Text)
  | one_of(Text, List<Text>)
  | other_than(Text, Text)
  | below(Text, Text)
  | at_most(Text, Text)
  | above(Text, Text)
  | at_least(Text, Text)

pub type Test =
  | one_of(Choices)
  | other_than(Figure)
  | below(Figure)
  | at_most(Figure)
  | above(Figure)
  | at_least(Figure)

// A condition whose name and values are known to be the chart's.
pub data Check { name: Text, test: Test }

// Holds if every check of `all` does, and one of `any` too, unless that's empty.
pub data Trigger { all: List<Check>, any: List<Check> }

pub type Verdict = applies | does_not_apply | depends_on(name: Text)

// A misspelled name or label is refused here, since its footnote would otherwise never apply.
pub fn Check.new(condition: Condition, inputs: Map<Text, Input>) -> Check fails Mistake {
  claim if succeeds {
    result.is_entered_as(condition, inputs) and result.fits(inputs)
  }

  claim if fails mistake { mistake is not :never_applies(_) }

  (name, test) = match condition {
    :equals(name, text) => (name, Test.one_of(choices_for(inputs, name, [text])))
    :one_of(name, texts) => (name, Test.one_of(choices_for(inputs, name, texts)))
    :other_than(name, text) => (name, Test.other_than(value_for(inputs, name, text)))
    :below(name, text) => (name, Test.below(bound_for(inputs, name, text)))
    :at_most(name, text) => (name, Test.at_most(bound_for(inputs, name, text)))
    :above(name, text) => (name, Test.above(bound_for(inputs, name, text)))
    :at_least(name, text) => (name, Test.at_least(bound_for(inputs, name, text)))
  }

  Check { name, test }
}

fn value_for(inputs: Map<Text, Input>, name: Str, text: Str) -> Figure fails Mistake {
  input = inputs.get(name) else fail :undeclared_name(name)
  input.value_of(text) else fail :impossible_value(name, text)
}

fn choices_for(inputs: Map<Text, Input>, name: Str, texts: [Text]) -> Choices fails Mistake {
  claim if succeeds {
    inputs.get(name) is some(input) and are_values_of(result, texts, input)
  }

  if texts.is_empty() { fail :no_choices(name) }
  values = texts.map(text => value_for(inputs, name, text))
  prove every at, text in texts {
    inputs.get(name) is some(input) and input.value_of(text) == values[at]
  }

  Choices(values)
}

fn bound_for(inputs: Map<Text, Input>, name: Str, text: Str) -> Figure fails Mistake {
  if inputs.get(name) is some(input) and not input.is_number() { fail :not_numbered(name) }
  value_for(inputs, name, text)
}

// A fact that the point lacks only matters if the others don't settle the question.
pub fn Trigger.verdict(self, point: Point) -> Verdict {
  claim (result is :applies) == @is_met(point)
  claim (result is :does_not_apply) == @is_ruled_out(point)
  claim if result is :depends_on(name) { @waits_for(name, point) }

  if @all.any(check => check.outcome(point) == false) { return :does_not_apply }
  if not @any.is_empty() and not @any.any(check => check.outcome(point) == true) {
    unknown = @any.first_where(check => not point.has(check.name)) else return :does_not_apply
    return :depends_on(unknown.name)
  }

  unknown = @all.first_where(check => not point.has(check.name)) else return :applies
  :depends_on(unknown.name)
}

// Returns none if the point lacks the value.
fn Check.outcome(self, point: Point) -> Bool? {
  value = try point.get(@name)
  @test.accepts(value)
}

internal fn Test.accepts(self, value: Figure) -> Bool {
  claim result == @is_true_of(value)

  match self {
    :one_of(choices) => choices.has(value)
    :other_than(choice) => value.compare(choice) != 0
    :below(bound) => value.compare(bound) < 0
    :at_most(bound) => value.compare(bound) <= 0
    :above(bound) => value.compare(bound) > 0
    :at_least(bound) => value.compare(bound) >= 0
  }
}

internal fn Test.values(self) -> List<Figure> {
  claim every value: Figure { result.has(value) == @names(value) }

  match self {
    :one_of(choices) => choices.values
    :other_than(value) | :below(value) | :at_most(value) | :above(value) | :at_least(value) => [
      value,
    ]
  }
}

pub spec fn Trigger.is_met(self, point: Point) -> Bool {
  (every check in @all { check.is_true(point) })
    and (@any.size == 0 or any check in @any { check.is_true(point) })
}

pub spec fn Trigger.can_be_met(self, inputs: Map<Text, Input>) -> Bool {
  opaque

  any point: Point { is_possible(point, inputs) and @is_met(point) }
}

// Each check names one of the inputs, and only values that it can have.
pub spec fn Trigger.fits(self, inputs: Map<Text, Input>) -> Bool {
  (every check in @all { check.fits(inputs) }) and every check in @any { check.fits(inputs) }
}

spec fn Check.fits(self, inputs: Map<Text, Input>) -> Bool {
  inputs.get(@name) is some(input) and @test.fits(input)
}

internal spec fn Test.fits(self, input: Input) -> Bool {
  every value: Figure {
    if @names(value) { input.can_be(value) }
  }
}

internal spec fn Test.names(self, value: Figure) -> Bool {
  match self {
    :one_of(choices) => choices.values.has(value)
    :other_than(own) | :below(own) | :at_most(own) | :above(own) | :at_least(own) => own == value
  }
}

pub spec fn Trigger.is_ruled_out(self, point: Point) -> Bool {
  (any check in @all { check.is_false(point) })
    or (@any.size > 0 and every check in @any { check.is_false(point) })
}

// The point lacks a fact, and a check on it could still change the verdict. No check of `any` can,
// once another holds.
pub spec fn Trigger.waits_for(self, name: Str, point: Point) -> Bool {
  if point.has(name) or @is_met(point) or @is_ruled_out(point) { return false }
  is_any_open = every check in @any { not check.is_true(point) }
  (any check in @all { check.name == name })
    or (is_any_open and any check in @any { check.name == name })
}

internal spec fn Check.is_true(self, point: Point) -> Bool {
  point.get(@name) is some(value) and @test.is_true_of(value)
}

spec fn Check.is_false(self, point: Point) -> Bool {
  point.get(@name) is some(value) and not @test.is_true_of(value)
}

internal spec fn Test.is_true_of(self, value: Figure) -> Bool {
  match self {
    :one_of(choices) => any choice in choices.values { value.equals(choice) }
    :other_than(choice) => not value.equals(choice)
    :below(bound) => value.is_below(bound)
    :at_most(bound) => not bound.is_below(value)
    :above(bound) => bound.is_below(value)
    :at_least(bound) => not value.is_below(bound)
  }
}

pub spec fn are_entered_as(
  checks: [Check],
  conditions: [Condition],
  inputs: Map<Text, Input>,
) -> Bool {
  checks.size == conditions.size
    and every at, check in checks { check.is_entered_as(conditions[at], inputs) }
}

spec fn Check.is_entered_as(self, condition: Condition, inputs: Map<Text, Input>) -> Bool {
  input = inputs.get(@name) else return false
  match (condition, @test) {
    (:equals(name, text), :one_of(choices)) =>
      name == @name and are_values_of(choices, [text], input)
    (:one_of(name, texts), :one_of(choices)) =>
      name == @name and are_values_of(choices, texts, input)
    (:other_than(name, text), :other_than(value))
      | (:below(name, text), :below(value))
      | (:at_most(name, text), :at_most(value))
      | (:above(name, text), :above(value))
      | (:at_least(name, text), :at_least(value)) => name == @name and input.value_of(text) == value
    else => false
  }
}

spec fn are_values_of(choices: Choices, texts: [Text], input: Input) -> Bool {
  (every text in texts {
    input.value_of(text) is some(value) and choices.values.has(value)
  })
    and every value in choices.values {
      any text in texts { input.value_of(text) == value }
    }
}
