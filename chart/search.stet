// Searches for a point that meets a footnote's conditions, whatever the chart's headings are.
part proofs/search

import ./choices { Choices }
import ./condition { Check, Test, Trigger }
import ./figure { Figure, are_in_order }
import ./input { Input, Point, is_possible }

// The tests on one name. A value has to pass all of `all`, and one of `any` unless that's empty.
data Tests { all: List<Test>, any: List<Test> }

// The values between two ends, without the ends themselves. An end that's none sets no limit.
data Gap { low: Figure? = none, high: Figure? = none }

// Returns none if no point meets the conditions.
internal fn point_meeting(trigger: Trigger, inputs: Map<Text, Input>) -> Point? {
  proved require trigger.fits(inputs)
  claim if result is some(point) { is_possible(point, inputs) and trigger.is_met(point) }
  claim if result is none {
    every point: Point { not (is_possible(point, inputs) and trigger.is_met(point)) }
  }

  // A condition is about just one name, so each name's value can be found by itself.
  required = by_name(trigger.all)
  var point = Point()
  for name, tests in required {
    invariant is_possible(point, inputs)
    invariant every check in trigger.all { _rest.has(check.name) or check.is_true(point) }

    point[name] = try Tests { all: tests, any: [] }.search(inputs[name], Gap {})
  }

  if trigger.any.is_empty() { return point }
  optional = by_name(trigger.any)
  for name, choices in optional {
    invariant every other: Point {
      if is_possible(other, inputs) and trigger.is_met(other) {
        every check in trigger.any { _rest.has(check.name) or not check.is_true(other) }
      }
    }

    tests = Tests { all: required.get(name) else [], any: choices }
    value = tests.search(inputs[name], Gap {}) else continue
    point[name] = value
    return point
  }

  none
}

fn by_name(checks: [Check]) -> Map<Text, List<Test>> {
  claim are_grouped(checks, result)

  var groups = Map<Text, List<Test>>()
  for at, check in checks {
    invariant are_grouped(checks[..at], groups)

    groups.get_or_insert(check.name, []).push(check.test)
  }

  groups
}

// A test's answer can only change at a value that it names. So the gap is split at those until one
// value can stand for it. Splitting at the median keeps that quick for a long list of values.
// allow(may-not-terminate): each side of a split has at most half of the gap's named values.
fn Tests.search(self, input: Input, gap: Gap) -> Figure? {
  proved require @fit(input), gap.fits(input)
  claim if result is some(value) {
    input.can_be(value) and gap.holds(value) and @are_true_of(value)
  }

  claim if result is none {
    every value: Figure {
      not (input.can_be(value) and gap.holds(value) and @are_true_of(value))
    }
  }

  sample = try gap.sample(input)
  if @accept(sample) { return sample }
  open = try @open_in(gap, sample)
  middle = open.median() else panic("tests that refuse a value name some value")
  if open.accept(middle) { return middle }
  lower = Gap { low: copy gap.low, high: copy middle }
  upper = Gap { low: copy middle, high: copy gap.high }
  proof gap.splits(middle, lower, upper)
  prove every value: Figure {
    if value.equals(middle) { not open.are_true_of(value) }
  } by {
    open.ignore_spelling(value, middle)
  }

  open.search(input, lower) else open.search(input, upper)
}

fn Tests.accept(self, value: Figure) -> Bool {
  claim result == @are_true_of(value)

  @all.all(test => test.accepts(value))
    and (@any.is_empty() or @any.any(test => test.accepts(value)))
}

fn Tests.median(self) -> Figure? {
  claim if result is some(value) { @name(value) }

  var values = (@all + @any).flat_map(test => test.values())
  prove every value in values { @name(value) }
  values.sort_with((a, b) => a.compare(b) < 0)
  values.get(values.size / 2)
}

// Leaves out the tests that give all of the gap the same answer as its sample. Returns none if
// those rule the gap out.
fn Tests.open_in(self, gap: Gap, sample: Figure) -> Tests? {
  proved require gap.holds(sample)
  claim every value: Figure {
    if gap.holds(value) {
      @are_true_of(value) == (result is some(open) and open.are_true_of(value))
    }
  }

  claim every value: Figure {
    if result is some(open) and open.name(value) { gap.holds(value) and @name(value) }
  }

  prove every test: Test {
    every value: Figure {
      if gap.is_clear_of(test) and gap.holds(value) {
        test.is_true_of(value) == test.is_true_of(sample)
      }
    }
  } by {
    gap.has_one_answer(test, value, sample)
  }

  if @all.any(test => gap.settles(test) and not test.accepts(sample)) { return none }
  all = gap.open_parts(@all)
  if @any.is_empty() or @any.any(test => gap.settles(test) and test.accepts(sample)) {
    return Tests { all, any: [] }
  }

  any = gap.open_parts(@any)
  if any.is_empty() { none } else { Tests { all, any } }
}

fn Gap.settles(self, test: Test) -> Bool {
  claim result == @is_clear_of(test)

  not test.values().any(value => @has(value))
}

fn Gap.open_parts(self, tests: [Test]) -> List<Test> {
  claim every part in result {
    any test in tests { not @is_clear_of(test) and @is_part(part, test) }
  }

  claim every test in tests {
    @is_clear_of(test) or any part in result { @is_part(part, test) }
  }

  tests.filter(test => not @settles(test)).map(test => @part_of(test))
}

fn Gap.part_of(self, test: Test) -> Test {
  claim if not @is_clear_of(test) { @is_part(result, test) }

  :one_of(choices) = test else return test
  prove every value: Figure {
    every choice in choices.values {
      if @holds(value) and value.equals(choice) { @holds(choice) }
    }
  }

  inside = Choices(choices.values.filter(choice => @has(choice)))
  prove every choice in inside.values { @holds(choice) and choices.values.has(choice) }
  prove every choice in choices.values {
    if @holds(choice) { inside.values.has(choice) }
  }

  :one_of(inside)
}

fn Gap.has(self, value: Figure) -> Bool {
  claim result == @holds(value)

  not (@low is some(low) and value.compare(low) <= 0)
    and not (@high is some(high) and value.compare(high) >= 0)
}

// Returns none if the gap has no value that the input can have.
fn Gap.sample(self, input: Input) -> Figure? {
  proved require @fits(input)
  claim if result is some(value) { input.can_be(value) and @holds(value) }
  claim if result is none {
    every value: Figure { not (input.can_be(value) and @holds(value)) }
  }

  if input.is_number() { @some_number() } else { @first_label(input) }
}

fn Gap.some_number(self) -> Figure? {
  claim if result is some(value) { @holds(value) }
  claim if result is none {
    every value: Figure { not @holds(value) }
  }

  match (@low, @high) {
    (none, none) => Figure.of(0)
    (some(low), none) => low.add(Figure.of(1))
    (none, some(high)) => high.sub(Figure.of(1))
    (some(low), some(high)) if low.compare(high) < 0 => halfway(low, high)
    else => none
  }
}

fn halfway(low: Figure, high: Figure) -> Figure {
  claim if low.is_below(high) { low.is_below(result) and result.is_below(high) }

  sum = low.add(high)
  half = sum.div(Figure.of(2)) else panic("two isn't zero")
  proof mean_is_inside(low, high, sum, half)
  half
}

// A label stands for its place, which is a whole number.
fn Gap.first_label(self, input: Input) -> Figure? {
  proved require @fits(input), not input.labels.is_empty()
  claim if result is some(value) { input.can_be(value) and @holds(value) }
  claim if result is none {
    every value: Figure { not (input.can_be(value) and @holds(value)) }
  }

  next = if @low is some(low) { low.add(Figure.of(1)) } else { Figure.of(0) }
  proof @starts_with_label(input, next)
  if @has(next) and next.compare(Figure.of(input.labels.size)) < 0 { next } else { none }
}

spec fn are_grouped(checks: [Check], groups: Map<Text, List<Test>>) -> Bool {
  (every check in checks {
    groups.get(check.name) is some(tests) and tests.has(check.test)
  })
    and every name, tests in groups {
      tests.size > 0 and every test in tests {
        any check in checks { check.name == name and check.test == test }
      }
    }
}

spec fn Tests.are_true_of(self, value: Figure) -> Bool {
  (every test in @all { test.is_true_of(value) })
    and (@any.size == 0 or any test in @any { test.is_true_of(value) })
}

spec fn Tests.name(self, value: Figure) -> Bool {
  (any test in @all { test.names(value) }) or any test in @any { test.names(value) }
}

spec fn Tests.fit(self, input: Input) -> Bool {
  every value: Figure {
    if @name(value) { input.can_be(value) }
  }
}

spec fn Gap.holds(self, value: Figure) -> Bool {
  (if @low is some(low) { low.is_below(value) })
    and (if @high is some(high) { value.is_below(high) })
}

spec fn Gap.is_clear_of(self, test: Test) -> Bool {
  every value: Figure {
    if test.names(value) { not @holds(value) }
  }
}

// The part acts as the test does within the gap, and names nothing outside it.
spec fn Gap.is_part(self, part: Test, test: Test) -> Bool {
  (every value: Figure {
    if @holds(value) { part.is_true_of(value) == test.is_true_of(value) }
  })
    and every value: Figure {
      if part.names(value) { @holds(value) and test.names(value) }
    }
}

spec fn Gap.fits(self, input: Input) -> Bool {
  if @low is some(low) { input.can_be(low) }
}
