// An axis of a chart, with its headings and its ends.
part axis/locate, axis/tolerance, proofs/axis

import ./figure { Figure }
import ./input { Input }
import ./problems { Mistake, Refusal, entered_number }
import ./ratio { Ratio, equals_chain, exact, same_order, same_quotient, whole }

// What an axis does with a value between two headings. Higher and lower are about the numbers, and
// not where they're printed.
pub type Policy = exact | next_higher | next_lower | interpolated

// What an axis does with a value past an end that's been opened. It reads the heading at that end,
// or continues the line through the last two.
pub type Beyond = end_heading | extrapolated

type Opening { beyond: Beyond, limit: Figure? }

// `headings` is the text of each heading, and `numbers` its value. Both are kept lowest first, even
// if they're printed the other way.
pub type Axis {
  internal readonly input: Input,
  internal readonly policy: Policy,
  internal readonly headings: List<Text>,
  internal readonly numbers: List<Figure>,
  is_descending: Bool,
  below: Opening? = none,
  above: Opening? = none,
  tolerance: Figure? = none,  // None reads as 0 does, without the arithmetic.
}
  claim @headings.size == @numbers.size and @numbers.size >= 1
  claim is_rising(@numbers)
  claim every at, heading in @headings { @input.value_of(heading) == @numbers[at] }
  claim if extrapolates(@below) or extrapolates(@above) {
    @policy == :interpolated and @numbers.size >= 2
  }

  claim if @tolerance is some(tolerance) { @input.is_number() and suits(tolerance, @numbers) }

// An axis whose headings are numbers, in rising or falling order.
pub fn Axis.numbered(name: Str, policy: Policy, printed: [Str]) -> Axis fails Mistake {
  claim if succeeds {
    result.policy == policy and result.is_closed() and result.tolerance is none
  }

  claim if succeeds { result.input.name == name and result.is_printed_as(printed) }
  claim if succeeds {
    every at, heading in result.headings { Figure.read(heading) == result.numbers[at] }
  }

  is_descending =
    printed.size >= 2 and entered_number(printed[0]).compare(entered_number(printed[1])) > 0
  axis_of(Input.number(name), policy, printed, is_descending)
}

// An axis whose headings are words. Nothing lies between them, so it's always exact.
pub fn Axis.labeled(name: Str, labels: [Str]) -> Axis fails Mistake {
  claim if succeeds {
    result.policy == :exact and result.is_closed() and result.tolerance is none
  }

  claim if succeeds { result.input.name == name and result.is_printed_as(labels) }

  axis_of(Input.choice(name, labels), :exact, labels, false)
}

fn axis_of(take input: Input, policy: Policy, printed: [Str], is_descending: Bool) -> Axis
    fails Mistake {
  if printed.is_empty() { fail :no_choices(input.name) }
  direction = if is_descending { -1 } else { 1 }
  var numbers = List<Figure>()
  for at, heading in printed {
    invariant numbers.size == at
    invariant every i, number in numbers { input.value_of(printed[i]) == number }
    invariant if is_descending { is_falling(numbers) } else { is_rising(numbers) }

    number = input.value_of(heading) else fail :not_a_number(heading)

    // Headings that are out of order were probably miscopied, so they aren't sorted.
    if numbers.last() is some(previous) and number.compare(previous) != direction {
      fail :out_of_order(input.name, heading)
    }

    proof follows_all(numbers, number)
    numbers.push(number)
  }

  var headings = printed.map(heading => Text(heading))
  if is_descending {
    headings.reverse()
    numbers.reverse()
  }

  Axis { input, policy, headings, numbers, is_descending }
}

// Returns an axis that accepts values below its lowest heading, as far as `down_to` if that's
// given.
pub fn Axis.allow_below(self, beyond: Beyond, down_to: Text? = none) -> Axis fails Mistake {
  claim if succeeds { identical(result, Axis { ..self, below: result.below }) }
  claim if succeeds { is_as_asked(result.below, beyond, down_to) }

  opening = @opening(beyond, down_to)
  if opening.limit is some(limit) and limit.compare(@lowest()) > 0 {
    fail :limit_inside_headings(@input.name, limit)
  }

  Axis { ..self, below: opening }
}

// Returns an axis that accepts values above its highest heading, as far as `up_to` if that's given.
pub fn Axis.allow_above(self, beyond: Beyond, up_to: Text? = none) -> Axis fails Mistake {
  claim if succeeds { identical(result, Axis { ..self, above: result.above }) }
  claim if succeeds { is_as_asked(result.above, beyond, up_to) }

  opening = @opening(beyond, up_to)
  if opening.limit is some(limit) and limit.compare(@highest()) < 0 {
    fail :limit_inside_headings(@input.name, limit)
  }

  Axis { ..self, above: opening }
}

fn Axis.opening(self, beyond: Beyond, limit: Text?) -> Opening fails Mistake {
  if not @input.is_number() { fail :not_numbered(@input.name) }
  if beyond == :extrapolated and (@policy != :interpolated or @numbers.size < 2) {
    fail :cannot_extrapolate(@input.name)
  }

  Opening { beyond, limit: if limit is some(text) { entered_number(text) } else { none } }
}

fn Axis.lowest(self) -> Figure { @numbers[0] }
fn Axis.highest(self) -> Figure { @numbers[@numbers.size - 1] }

// A number is matched by its value, so "6" finds the heading "6.0".
internal fn Axis.find_heading(self, text: Str) -> Size fails Mistake {
  claim if fails mistake { mistake is :unknown_heading(_, _) }
  claim if succeeds { @names(text, result) }
  claim if succeeds {
    every heading: Size { @names(text, heading) == (heading == result) }
  }

  value = @input.value_of(text) else fail :unknown_heading(@input.name, text)
  at = count_below(@numbers, value)
  if @numbers.get(at) != value { fail :unknown_heading(@input.name, text) }
  at
}

internal fn Axis.heading_in_column(self, column: Size) -> Size {
  proved require column < @headings.size
  claim result < @headings.size and @headings[result] == @as_printed()[column]
  claim @column_of(result) == column

  if @is_descending { @headings.size - 1 - column } else { column }
}

fn count_below(numbers: [Figure], value: Figure) -> Size {
  proved require is_rising(numbers)
  claim result <= numbers.size
  claim every at in 0..result { numbers[at].is_below(value) }
  claim if result < numbers.size { not numbers[result].is_below(value) }
  claim every at in result + 1..numbers.size { value.is_below(numbers[at]) }

  var low = 0, high = numbers.size
  while low < high {
    decreases high - low

    middle = low + (high - low) / 2
    if numbers[middle].compare(value) < 0 { low = middle + 1 } else { high = middle }
  }

  low
}

internal spec fn Axis.as_printed(self) -> [Text] {
  if @is_descending { @headings.reversed() } else { @headings }
}

spec fn Axis.is_printed_as(self, printed: [Str]) -> Bool {
  @headings.size == printed.size and every at, heading in printed { @as_printed()[at] == heading }
}

// The text has the value of that heading.
internal spec fn Axis.names(self, text: Str, heading: Int) -> Bool {
  @input.value_of(text) is some(value) and @is_on(heading, value)
}

// The heading is from one text's value up to the other's.
internal spec fn Axis.is_among(self, low: Str, high: Str, heading: Int) -> Bool {
  number = @numbers.get(heading) else return false
  @input.value_of(low) is some(least)
    and not number.is_below(least)
    and @input.value_of(high) is some(most)
    and not most.is_below(number)
}

internal spec fn Axis.column_of(self, heading: Int) -> Int {
  claim if 0 <= heading < @headings.size { @as_printed().get(result) == @headings[heading] }

  if @is_descending { @headings.size - 1 - heading } else { heading }
}

spec fn Axis.is_closed(self) -> Bool { @below is none and @above is none }

internal spec fn Axis.is_on(self, heading: Int, value: Figure) -> Bool {
  0 <= heading < @numbers.size and @numbers[heading].equals(value)
}

spec fn is_as_asked(end: Opening?, beyond: Beyond, limit: Text?) -> Bool {
  opening = end else return false
  text = limit else return opening.beyond == beyond and opening.limit is none
  opening.beyond == beyond and opening.limit is some(number) and Figure.read(text) == number
}

spec fn extrapolates(end: Opening?) -> Bool {
  end is some(opening) and opening.beyond == :extrapolated
}

spec fn is_rising(numbers: [Figure]) -> Bool {
  every j in 0..numbers.size {
    every i in 0..j { numbers[i].is_below(numbers[j]) }
  }
}

spec fn is_falling(numbers: [Figure]) -> Bool {
  every j in 0..numbers.size {
    every i in 0..j { numbers[j].is_below(numbers[i]) }
  }
}
