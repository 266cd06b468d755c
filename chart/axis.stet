// An axis of a chart, and the rule that takes a value to its headings.
part proofs/axis

import ./figure { Figure }
import ./input { Input }
import ./problems { Mistake, Refusal, entered_number }
import ./ratio { Ratio, equals_chain, exact, same_order, same_quotient, whole }

// What an axis does with a value between two headings. Higher and lower are about the numbers, and
// not where they're printed.
pub type Policy = exact | next_higher | next_lower | interpolated

// What an axis does with a value past an end that's been opened. It reads the heading at that end,
// or continues the line through the last two.
pub type Beyond = end_heading | extrapolated

type Opening { beyond: Beyond, limit: Figure? }

// Where a value falls. `between` is `share` of the way from the heading `lower` to the next one. An
// extrapolated value has a share below 0 or above 1.
pub type Stop = on(heading: Size) | between(lower: LowerHeading, share: Figure)

// There's a heading after this one, so it's never the largest Size.
pub type LowerHeading = Size where it < 1 << 56

// `headings` is the text of each heading, and `numbers` its value. Both are kept lowest first, even
// if they're printed the other way.
pub type Axis {
  internal readonly input: Input,
  internal readonly policy: Policy,
  internal readonly headings: List<Text>,
  internal readonly numbers: List<Figure>,
  is_descending: Bool,
  below: Opening? = none,
  above: Opening? = none,
  tolerance: Figure? = none,  // None reads as 0 does, without the arithmetic.
}
  claim @headings.size == @numbers.size and @numbers.size >= 1
  claim is_rising(@numbers)
  claim every at, heading in @headings { @input.value_of(heading) == @numbers[at] }
  claim if extrapolates(@below) or extrapolates(@above) {
    @policy == :interpolated and @numbers.size >= 2
  }

  claim if @tolerance is some(tolerance) { @input.is_number() and suits(tolerance, @numbers) }

// An axis whose headings are numbers, in rising or falling order.
pub fn Axis.numbered(name: Str, policy: Policy, printed: [Str]) -> Axis fails Mistake {
  claim if succeeds {
    result.policy == policy and result.is_closed() and result.tolerance is none
  }

  claim if succeeds { result.input.name == name and result.is_printed_as(printed) }
  claim if succeeds {
    every at, heading in result.headings { Figure.read(heading) == result.numbers[at] }
  }

  is_descending =
    printed.size >= 2 and entered_number(printed[0]).compare(entered_number(printed[1])) > 0
  axis_of(Input.number(name), policy, printed, is_descending)
}

// An axis whose headings are words. Nothing lies between them, so it's always exact.
pub fn Axis.labeled(name: Str, labels: [Str]) -> Axis fails Mistake {
  claim if succeeds {
    result.policy == :exact and result.is_closed() and result.tolerance is none
  }

  claim if succeeds { result.input.name == name and result.is_printed_as(labels) }

  axis_of(Input.choice(name, labels), :exact, labels, false)
}

fn axis_of(take input: Input, policy: Policy, printed: [Str], is_descending: Bool) -> Axis
    fails Mistake {
  if printed.is_empty() { fail :no_choices(input.name) }
  direction = if is_descending { -1 } else { 1 }
  var numbers = List<Figure>()
  for at, heading in printed {
    invariant numbers.size == at
    invariant every i, number in numbers { input.value_of(printed[i]) == number }
    invariant if is_descending { is_falling(numbers) } else { is_rising(numbers) }

    number = input.value_of(heading) else fail :not_a_number(heading)

    // Headings that are out of order were probably miscopied, so they aren't sorted.
    if numbers.last() is some(previous) and number.compare(previous) != direction {
      fail :out_of_order(input.name, heading)
    }

    proof follows_all(numbers, number)
    numbers.push(number)
  }

  var headings = printed.map(heading => Text(heading))
  if is_descending {
    headings.reverse()
    numbers.reverse()
  }

  Axis { input, policy, headings, numbers, is_descending }
}

// Returns an axis that accepts values below its lowest heading, as far as `down_to` if that's
// given.
pub fn Axis.allow_below(self, beyond: Beyond, down_to: Text? = none) -> Axis fails Mistake {
  claim if succeeds { identical(result, Axis { ..self, below: result.below }) }
  claim if succeeds { is_as_asked(result.below, beyond, down_to) }

  opening = @opening(beyond, down_to)
  if opening.limit is some(limit) and limit.compare(@lowest()) > 0 {
    fail :limit_inside_headings(@input.name, limit)
  }

  Axis { ..self, below: opening }
}

// Returns an axis that accepts values above its highest heading, as far as `up_to` if that's given.
pub fn Axis.allow_above(self, beyond: Beyond, up_to: Text? = none) -> Axis fails Mistake {
  claim if succeeds { identical(result, Axis { ..self, above: result.above }) }
  claim if succeeds { is_as_asked(result.above, beyond, up_to) }

  opening = @opening(beyond, up_to)
  if opening.limit is some(limit) and limit.compare(@highest()) < 0 {
    fail :limit_inside_headings(@input.name, limit)
  }

  Axis { ..self, above: opening }
}

fn Axis.opening(self, beyond: Beyond, limit: Text?) -> Opening fails Mistake {
  if not @input.is_number() { fail :not_numbered(@input.name) }
  if beyond == :extrapolated and (@policy != :interpolated or @numbers.size < 2) {
    fail :cannot_extrapolate(@input.name)
  }

  Opening { beyond, limit: if limit is some(text) { entered_number(text) } else { none } }
}

// Returns an axis that reads a value at a heading alone if it's no further from it than
// `tolerance`, whatever the policy. This replaces any earlier tolerance, and opens neither end.
pub fn Axis.with_tolerance(self, tolerance: Str) -> Axis fails Mistake {
  claim if succeeds {
    identical(result, Axis { ..self, tolerance: result.tolerance })
  }

  claim if succeeds { result.tolerance == Figure.read(tolerance) }
  claim succeeds
    == (@input.is_number() and Figure.read(tolerance) is some(given) and suits(given, @numbers))

  if not @input.is_number() { fail :not_numbered(@input.name) }
  distance = entered_number(tolerance)
  if distance.compare(Figure.of(0)) < 0 { fail :tolerance_below_zero(@input.name) }
  twice = distance.add(distance)
  for lower in 0..@numbers.size - 1 {
    invariant every at in 0..lower { is_under_half(distance, @numbers[at], @numbers[at + 1]) }

    gap = @numbers[lower + 1].sub(@numbers[lower])
    proof doubling_decides(distance, twice, @numbers[lower], @numbers[lower + 1], gap)
    if twice.compare(gap) >= 0 { fail :tolerance_too_large(@input.name) }
  }

  Axis { ..self, tolerance: distance }
}

fn Axis.lowest(self) -> Figure { @numbers[0] }
fn Axis.highest(self) -> Figure { @numbers[@numbers.size - 1] }

// A number is matched by its value, so "6" finds the heading "6.0".
internal fn Axis.find_heading(self, text: Str) -> Size fails Mistake {
  claim if fails mistake { mistake is :unknown_heading(_, _) }
  claim if succeeds { @names(text, result) }
  claim if succeeds {
    every heading: Size { @names(text, heading) == (heading == result) }
  }

  value = @input.value_of(text) else fail :unknown_heading(@input.name, text)
  at = count_below(@numbers, value)
  if @numbers.get(at) != value { fail :unknown_heading(@input.name, text) }
  at
}

internal fn Axis.heading_in_column(self, column: Size) -> Size {
  proved require column < @headings.size
  claim result < @headings.size and @headings[result] == @as_printed()[column]
  claim @column_of(result) == column

  if @is_descending { @headings.size - 1 - column } else { column }
}

internal fn Axis.locate(self, value: Figure) -> Stop fails Refusal {
  // A value on a heading stays there, whatever the policy.
  claim every at, number in @numbers {
    if number.equals(value) { succeeds and result is :on(heading) and heading == at }
  }

  // So does one that's within the tolerance of a heading, unless an end stops it.
  claim every at in 0..@numbers.size {
    if @is_near(at, value) and @reaches(value) {
      succeeds and result is :on(heading) and heading == at
    }
  }

  // Any other value between two headings goes where the policy says.
  claim every at in 0..@numbers.size - 1 {
    if @is_in_gap(at, value) and not @is_near_any(value) {
      match @policy {
        :exact => fails
        :next_lower => succeeds and result is :on(heading) and heading == at
        :next_higher => succeeds and result is :on(heading) and heading == at + 1
        :interpolated => succeeds and result is :between(lower, _) and lower == at
      }
    }
  }

  // A value past an end is answered exactly when that end is open, and open that far.
  claim if @is_under(value) { succeeds == @opens_down_to(value) }
  claim if @is_over(value) { succeeds == @opens_up_to(value) }

  // The answer has all of the value's neighbors that the policy allows, and no other heading.
  claim succeeds == @accepts(value)
  claim every heading: Size {
    if succeeds { result.draws_on(heading) == @may_use(heading, value) }
  }

  claim if succeeds { @weighs_as(result, value) }
  claim if fails refusal { @explains(refusal, value) }

  // These leave just one way to write the answer.
  claim if succeeds { @has_own_share(result, value) }
  claim if fails refusal { @blames_right_end(refusal, value) }

  proof @is_near_only_a_neighbor(value)
  at = count_below(@numbers, value)
  if at == @numbers.size { return @locate_above(value) }
  if @numbers[at].compare(value) == 0 { return :on(at) }
  if at == 0 { return @locate_below(value) }
  if @tolerates(at - 1, value) { return :on(at - 1) }
  if @tolerates(at, value) { return :on(at) }
  match @policy {
    :exact => fail :between_headings(@input.name, value, @numbers[at - 1], @numbers[at])
    :next_lower => :on(at - 1)
    :next_higher => :on(at)
    :interpolated => @along(at - 1, value)
  }
}

fn Axis.locate_below(self, value: Figure) -> Stop fails Refusal {
  opening = @below else fail :too_low(@input.name, value, @lowest())
  if opening.limit is some(limit) and value.compare(limit) < 0 {
    fail :too_low(@input.name, value, limit)
  }

  match opening.beyond {
    :end_heading => :on(0)
    :extrapolated if @tolerates(0, value) => :on(0)
    :extrapolated => @along(0, value)
  }
}

fn Axis.locate_above(self, value: Figure) -> Stop fails Refusal {
  opening = @above else fail :too_high(@input.name, value, @highest())
  if opening.limit is some(limit) and value.compare(limit) > 0 {
    fail :too_high(@input.name, value, limit)
  }

  match opening.beyond {
    :end_heading => :on(@numbers.size - 1)
    :extrapolated if @tolerates(@numbers.size - 1, value) => :on(@numbers.size - 1)
    :extrapolated => @along(@numbers.size - 2, value)
  }
}

internal fn Axis.is_past_an_end(self, value: Figure) -> Bool {
  value.compare(@lowest()) < 0 or value.compare(@highest()) > 0
}

internal fn Axis.sees_near_miss_of(self, heading: Size, value: Figure) -> Bool {
  proved require heading < @numbers.size
  claim result == @is_near_miss_of(heading, value)

  @tolerance is not none and value.compare(@numbers[heading]) != 0 and @tolerates(heading, value)
}

fn Axis.tolerates(self, heading: Size, value: Figure) -> Bool {
  proved require heading < @numbers.size
  claim result == @is_near(heading, value)

  @tolerance is some(tolerance) and value.is_close_to(@numbers[heading], tolerance)
}

fn Axis.along(self, lower: Size, value: Figure) -> Stop {
  proved require lower + 1 < @numbers.size
  claim result is :between(from, share)
    and from == lower
    and exact(share).equals(@progress(lower, value))
    and whole(1).minus(exact(share)).equals(whole(1).minus(@progress(lower, value)))

  gap = @numbers[lower + 1].sub(@numbers[lower])
  distance = value.sub(@numbers[lower])
  share = distance.div(gap) else panic("no two headings are equal")
  spec start = exact(@numbers[lower])
  proof same_quotient(
    exact(distance),
    exact(gap),
    exact(value).minus(start),
    exact(@numbers[lower + 1]).minus(start),
  )
  proof equals_chain(exact(share), exact(distance).over(exact(gap)), @progress(lower, value))
  :between(lower, share)
}

fn count_below(numbers: [Figure], value: Figure) -> Size {
  proved require is_rising(numbers)
  claim result <= numbers.size
  claim every at in 0..result { numbers[at].is_below(value) }
  claim if result < numbers.size { not numbers[result].is_below(value) }
  claim every at in result + 1..numbers.size { value.is_below(numbers[at]) }

  var low = 0, high = numbers.size
  while low < high {
    decreases high - low

    middle = low + (high - low) / 2
    if numbers[middle].compare(value) < 0 { low = middle + 1 } else { high = middle }
  }

  low
}

internal spec fn Axis.as_printed(self) -> [Text] {
  if @is_descending { @headings.reversed() } else { @headings }
}

spec fn Axis.is_printed_as(self, printed: [Str]) -> Bool {
  @headings.size == printed.size and every at, heading in printed { @as_printed()[at] == heading }
}

// The text has the value of that heading.
internal spec fn Axis.names(self, text: Str, heading: Int) -> Bool {
  @input.value_of(text) is some(value) and @is_on(heading, value)
}

// The heading is from one text's value up to the other's.
internal spec fn Axis.is_among(self, low: Str, high: Str, heading: Int) -> Bool {
  number = @numbers.get(heading) else return false
  @input.value_of(low) is some(least)
    and not number.is_below(least)
    and @input.value_of(high) is some(most)
    and not most.is_below(number)
}

internal spec fn Axis.column_of(self, heading: Int) -> Int {
  claim if 0 <= heading < @headings.size { @as_printed().get(result) == @headings[heading] }

  if @is_descending { @headings.size - 1 - heading } else { heading }
}

spec fn Axis.is_closed(self) -> Bool { @below is none and @above is none }

spec fn Axis.is_under(self, value: Figure) -> Bool { value.is_below(@numbers[0]) }

spec fn Axis.is_over(self, value: Figure) -> Bool { @numbers[@numbers.size - 1].is_below(value) }

spec fn Axis.opens_down_to(self, value: Figure) -> Bool {
  @below is some(opening) and not (opening.limit is some(limit) and value.is_below(limit))
}

spec fn Axis.opens_up_to(self, value: Figure) -> Bool {
  @above is some(opening) and not (opening.limit is some(limit) and limit.is_below(value))
}

// The value is within the headings, or past an end that's open that far.
internal spec fn Axis.reaches(self, value: Figure) -> Bool {
  (not @is_under(value) or @opens_down_to(value)) and (not @is_over(value) or @opens_up_to(value))
}

internal spec fn Axis.accepts(self, value: Figure) -> Bool {
  @reaches(value)
    and not (@policy == :exact
      and not @is_near_any(value)
      and any at in 0..@numbers.size { @is_in_gap(at, value) })
}

// The refusal names this axis and value, with the end or the two headings that stop it.
internal spec fn Axis.explains(self, refusal: Refusal, value: Figure) -> Bool {
  match refusal {
    :too_low(name, given, lowest) => name == @input.name
      and given == value
      and lowest == (@below?.limit else @numbers[0])
      and value.is_below(lowest)
    :too_high(name, given, highest) => name == @input.name
      and given == value
      and highest == (@above?.limit else @numbers[@numbers.size - 1])
      and highest.is_below(value)
    :between_headings(name, given, lower, higher) => name == @input.name
      and given == value
      and @policy == :exact
      and not @is_near_any(value)
      and any at in 0..@numbers.size - 1 {
        @is_in_gap(at, value) and lower == @numbers[at] and higher == @numbers[at + 1]
      }
    else => false
  }
}

// The refusal is `too_low` or `too_high` exactly when the value is past that end.
spec fn Axis.blames_right_end(self, refusal: Refusal, value: Figure) -> Bool {
  (refusal is :too_low(_, _, _)) == @is_under(value)
    and (refusal is :too_high(_, _, _)) == @is_over(value)
}

internal spec fn Axis.is_on(self, heading: Int, value: Figure) -> Bool {
  0 <= heading < @numbers.size and @numbers[heading].equals(value)
}

internal spec fn Axis.is_near(self, heading: Int, value: Figure) -> Bool {
  0 <= heading < @numbers.size
    and @tolerance is some(tolerance)
    and is_close(value, @numbers[heading], tolerance)
}

spec fn Axis.is_near_any(self, value: Figure) -> Bool {
  any heading in 0..@numbers.size { @is_near(heading, value) }
}

// A near miss is within the tolerance of a heading, without being on it.
internal spec fn Axis.is_near_miss_of(self, heading: Int, value: Figure) -> Bool {
  @is_near(heading, value) and not @is_on(heading, value)
}

spec fn Axis.is_near_miss(self, value: Figure) -> Bool {
  @is_near_any(value) and not any heading in 0..@numbers.size { @is_on(heading, value) }
}

// Whether the axis lets a reading at `value` draw on the cells under a heading.
internal spec fn Axis.may_use(self, heading: Int, value: Figure) -> Bool {
  if @is_near_any(value) { return @is_near(heading, value) }
  last = @numbers.size - 1
  @is_on(heading, value)
    or (@is_in_gap(heading, value) and @policy is :next_lower | :interpolated)
    or (@is_in_gap(heading - 1, value) and @policy is :next_higher | :interpolated)
    or (@is_under(value) and (heading == 0 or (heading == 1 and extrapolates(@below))))
    or (@is_over(value) and (heading == last or (heading == last - 1 and extrapolates(@above))))
}

// A heading that's used alone has all the weight. Two share it in a straight line.
internal spec fn Axis.weight_of(self, heading: Int, value: Figure) -> Ratio {
  if not 0 <= heading < @numbers.size { return whole(0) }
  if heading > 0 and @may_use(heading - 1, value) { return @progress(heading - 1, value) }
  if heading + 1 < @numbers.size and @may_use(heading + 1, value) {
    return whole(1).minus(@progress(heading, value))
  }

  whole(1)
}

// The value is past an end that extrapolates. A near miss there is read at its heading instead.
internal spec fn Axis.is_extrapolated_at(self, value: Figure) -> Bool {
  ((@is_under(value) and extrapolates(@below)) or (@is_over(value) and extrapolates(@above)))
    and not @is_near_any(value)
}

internal spec fn Axis.weighs_as(self, stop: Stop, value: Figure) -> Bool {
  every heading: Size {
    if stop.draws_on(heading) { stop.weight_of(heading).equals(@weight_of(heading, value)) }
  }
}

// A stop between two headings has the very share that `along` gives, and not just an equal one.
spec fn Axis.has_own_share(self, stop: Stop, value: Figure) -> Bool {
  :between(lower, _) = stop else return true
  lower + 1 < @numbers.size and stop == @along(lower, value)
}

// How far a value is along the way from one heading to the next.
spec fn Axis.progress(self, lower: Int, value: Figure) -> Ratio {
  require 0 <= lower < @numbers.size - 1

  start = exact(@numbers[lower])
  exact(value).minus(start).over(exact(@numbers[lower + 1]).minus(start))
}

spec fn Axis.is_in_gap(self, lower: Int, value: Figure) -> Bool {
  0 <= lower < @numbers.size - 1
    and @numbers[lower].is_below(value)
    and value.is_below(@numbers[lower + 1])
}

pub spec fn Stop.draws_on(self, heading: Int) -> Bool {
  match self {
    :on(only) => heading == only
    :between(lower, _) => heading == lower or heading == lower + 1
  }
}

pub spec fn Stop.weight_of(self, heading: Int) -> Ratio {
  :between(lower, share) = self else return whole(1)
  if heading == lower { whole(1).minus(exact(share)) } else { exact(share) }
}

spec fn is_as_asked(end: Opening?, beyond: Beyond, limit: Text?) -> Bool {
  opening = end else return false
  text = limit else return opening.beyond == beyond and opening.limit is none
  opening.beyond == beyond and opening.limit is some(number) and Figure.read(text) == number
}

spec fn extrapolates(end: Opening?) -> Bool {
  end is some(opening) and opening.beyond == :extrapolated
}

spec fn is_close(value: Figure, number: Figure, tolerance: Figure) -> Bool {
  opaque

  distance_between(value, number).is_within(exact(tolerance), 1)
}

spec fn distance_between(a: Figure, b: Figure) -> Ratio {
  difference = exact(a).minus(exact(b))
  Ratio { ..difference, top: difference.top.abs() }
}

// The tolerance is at least 0, and is less than half of every gap.
spec fn suits(tolerance: Figure, numbers: [Figure]) -> Bool {
  tolerance.top() >= 0
    and every at in 0..numbers.size - 1 { is_under_half(tolerance, numbers[at], numbers[at + 1]) }
}

spec fn is_under_half(tolerance: Figure, low: Figure, high: Figure) -> Bool {
  opaque

  not exact(high).minus(exact(low)).is_within(whole(2).times(exact(tolerance)), 1)
}

spec fn is_rising(numbers: [Figure]) -> Bool {
  every j in 0..numbers.size {
    every i in 0..j { numbers[i].is_below(numbers[j]) }
  }
}

spec fn is_falling(numbers: [Figure]) -> Bool {
  every j in 0..numbers.size {
    every i in 0..j { numbers[j].is_below(numbers[i]) }
  }
}

// These compare an axis with a `plain` one that has no tolerance. A chart finds its headings only
// through `locate`.

pub proof fn Axis.moves_no_further_than_its_tolerance(self, plain: Axis, value: Figure) {
  require identical(plain, Axis { ..self, tolerance: none })
  claim if @locate(value) returns own
      and (plain.locate(value) fails _ or (plain.locate(value) returns other and other != own)) {
    own is :on(heading)
      and @numbers.get(heading) is some(number)
      and @tolerance is some(tolerance)
      and exact(number).minus(exact(value)).is_within(exact(tolerance), 1)
      and exact(value).minus(exact(number)).is_within(exact(tolerance), 1)
  }

  if not @is_near_any(value) { @leaves_other_values_alone(plain, value) }
  tolerance = @tolerance else return
  prove every number in @numbers {
    if is_close(value, number, tolerance) {
      exact(number).minus(exact(value)).is_within(exact(tolerance), 1)
        and exact(value).minus(exact(number)).is_within(exact(tolerance), 1)
    }
  } by {
    unfold is_close(value, number, tolerance)
  }
}

pub proof fn Axis.leaves_other_values_alone(self, plain: Axis, value: Figure) {
  require identical(plain, Axis { ..self, tolerance: none })
  require not @is_near_miss(value)
  claim if @locate(value) returns own and plain.locate(value) returns other { own == other }
  claim if @locate(value) fails own and plain.locate(value) fails other { own == other }
  claim not (@locate(value) returns _ and plain.locate(value) fails _)
  claim not (@locate(value) fails _ and plain.locate(value) returns _)

  @allows_alike(plain, value)
  if @locate(value) returns own and plain.locate(value) returns other {
    @stops_alike(plain, value, own, other)
  }

  if @locate(value) fails own and plain.locate(value) fails other {
    @refuses_alike(plain, value, own, other)
  }
}
