// The rule that takes a value to an axis's headings, and the words that its claims use.
part of axis

// Where a value falls. `between` is `share` of the way from the heading `lower` to the next one. An
// extrapolated value has a share below 0 or above 1.
pub type Stop = on(heading: Size) | between(lower: LowerHeading, share: Figure)

// There's a heading after this one, so it's never the largest Size.
pub type LowerHeading = Size where it < 1 << 56

internal fn Axis.locate(self, value: Figure) -> Stop fails Refusal {
  // A value on a heading stays there, whatever the policy.
  claim every at, number in @numbers {
    if number.equals(value) { succeeds and result is :on(heading) and heading == at }
  }

  // So does one that's within the tolerance of a heading, unless an end stops it.
  claim every at in 0..@numbers.size {
    if @is_near(at, value) and @reaches(value) {
      succeeds and result is :on(heading) and heading == at
    }
  }

  // Any other value between two headings goes where the policy says.
  claim every at in 0..@numbers.size - 1 {
    if @is_in_gap(at, value) and not @is_near_any(value) {
      match @policy {
        :exact => fails
        :next_lower => succeeds and result is :on(heading) and heading == at
        :next_higher => succeeds and result is :on(heading) and heading == at + 1
        :interpolated => succeeds and result is :between(lower, _) and lower == at
      }
    }
  }

  // A value past an end is answered exactly when that end is open, and open that far.
  claim if @is_under(value) { succeeds == @opens_down_to(value) }
  claim if @is_over(value) { succeeds == @opens_up_to(value) }

  // The answer has all of the value's neighbors that the policy allows, and no other heading.
  claim succeeds == @accepts(value)
  claim every heading: Size {
    if succeeds { result.draws_on(heading) == @may_use(heading, value) }
  }

  claim if succeeds { @weighs_as(result, value) }
  claim if fails refusal { @explains(refusal, value) }

  // These leave just one way to write the answer.
  claim if succeeds { @has_own_share(result, value) }
  claim if fails refusal { @blames_right_end(refusal, value) }

  proof @is_near_only_a_neighbor(value)
  at = count_below(@numbers, value)
  if at == @numbers.size { return @locate_above(value) }
  if @numbers[at].compare(value) == 0 { return :on(at) }
  if at == 0 { return @locate_below(value) }
  if @tolerates(at - 1, value) { return :on(at - 1) }
  if @tolerates(at, value) { return :on(at) }
  match @policy {
    :exact => fail :between_headings(@input.name, value, @numbers[at - 1], @numbers[at])
    :next_lower => :on(at - 1)
    :next_higher => :on(at)
    :interpolated => @along(at - 1, value)
  }
}

fn Axis.locate_below(self, value: Figure) -> Stop fails Refusal {
  opening = @below else fail :too_low(@input.name, value, @lowest())
  if opening.limit is some(limit) and value.compare(limit) < 0 {
    fail :too_low(@input.name, value, limit)
  }

  match opening.beyond {
    :end_heading => :on(0)
    :extrapolated if @tolerates(0, value) => :on(0)
    :extrapolated => @along(0, value)
  }
}

fn Axis.locate_above(self, value: Figure) -> Stop fails Refusal {
  opening = @above else fail :too_high(@input.name, value, @highest())
  if opening.limit is some(limit) and value.compare(limit) > 0 {
    fail :too_high(@input.name, value, limit)
  }

  match opening.beyond {
    :end_heading => :on(@numbers.size - 1)
    :extrapolated if @tolerates(@numbers.size - 1, value) => :on(@numbers.size - 1)
    :extrapolated => @along(@numbers.size - 2, value)
  }
}

internal fn Axis.is_past_an_end(self, value: Figure) -> Bool {
  value.compare(@lowest()) < 0 or value.compare(@highest()) > 0
}

fn Axis.along(self, lower: Size, value: Figure) -> Stop {
  proved require lower + 1 < @numbers.size
  claim result is :between(from, share)
    and from == lower
    and exact(share).equals(@progress(lower, value))
    and whole(1).minus(exact(share)).equals(whole(1).minus(@progress(lower, value)))

  gap = @numbers[lower + 1].sub(@numbers[lower])
  distance = value.sub(@numbers[lower])
  share = distance.div(gap) else panic("no two headings are equal")
  spec start = exact(@numbers[lower])
  proof same_quotient(
    exact(distance),
    exact(gap),
    exact(value).minus(start),
    exact(@numbers[lower + 1]).minus(start),
  )
  proof equals_chain(exact(share), exact(distance).over(exact(gap)), @progress(lower, value))
  :between(lower, share)
}

spec fn Axis.is_in_gap(self, lower: Int, value: Figure) -> Bool {
  0 <= lower < @numbers.size - 1
    and @numbers[lower].is_below(value)
    and value.is_below(@numbers[lower + 1])
}

spec fn Axis.is_under(self, value: Figure) -> Bool { value.is_below(@numbers[0]) }

spec fn Axis.is_over(self, value: Figure) -> Bool { @numbers[@numbers.size - 1].is_below(value) }

spec fn Axis.opens_down_to(self, value: Figure) -> Bool {
  @below is some(opening) and not (opening.limit is some(limit) and value.is_below(limit))
}

spec fn Axis.opens_up_to(self, value: Figure) -> Bool {
  @above is some(opening) and not (opening.limit is some(limit) and limit.is_below(value))
}

// The value is within the headings, or past an end that's open that far.
internal spec fn Axis.reaches(self, value: Figure) -> Bool {
  (not @is_under(value) or @opens_down_to(value)) and (not @is_over(value) or @opens_up_to(value))
}

internal spec fn Axis.accepts(self, value: Figure) -> Bool {
  @reaches(value)
    and not (@policy == :exact
      and not @is_near_any(value)
      and any at in 0..@numbers.size { @is_in_gap(at, value) })
}

// The value is past an end that extrapolates. A near miss there is read at its heading instead.
internal spec fn Axis.is_extrapolated_at(self, value: Figure) -> Bool {
  ((@is_under(value) and extrapolates(@below)) or (@is_over(value) and extrapolates(@above)))
    and not @is_near_any(value)
}

// Whether the axis lets a reading at `value` draw on the cells under a heading.
internal spec fn Axis.may_use(self, heading: Int, value: Figure) -> Bool {
  if @is_near_any(value) { return @is_near(heading, value) }
  last = @numbers.size - 1
  @is_on(heading, value)
    or (@is_in_gap(heading, value) and @policy is :next_lower | :interpolated)
    or (@is_in_gap(heading - 1, value) and @policy is :next_higher | :interpolated)
    or (@is_under(value) and (heading == 0 or (heading == 1 and extrapolates(@below))))
    or (@is_over(value) and (heading == last or (heading == last - 1 and extrapolates(@above))))
}

pub spec fn Stop.draws_on(self, heading: Int) -> Bool {
  match self {
    :on(only) => heading == only
    :between(lower, _) => heading == lower or heading == lower + 1
  }
}

// How far a value is along the way from one heading to the next.
spec fn Axis.progress(self, lower: Int, value: Figure) -> Ratio {
  require 0 <= lower < @numbers.size - 1

  start = exact(@numbers[lower])
  exact(value).minus(start).over(exact(@numbers[lower + 1]).minus(start))
}

// A heading that's used alone has all the weight. Two share it in a straight line.
internal spec fn Axis.weight_of(self, heading: Int, value: Figure) -> Ratio {
  if not 0 <= heading < @numbers.size { return whole(0) }
  if heading > 0 and @may_use(heading - 1, value) { return @progress(heading - 1, value) }
  if heading + 1 < @numbers.size and @may_use(heading + 1, value) {
    return whole(1).minus(@progress(heading, value))
  }

  whole(1)
}

pub spec fn Stop.weight_of(self, heading: Int) -> Ratio {
  :between(lower, share) = self else return whole(1)
  if heading == lower { whole(1).minus(exact(share)) } else { exact(share) }
}

internal spec fn Axis.weighs_as(self, stop: Stop, value: Figure) -> Bool {
  every heading: Size {
    if stop.draws_on(heading) { stop.weight_of(heading).equals(@weight_of(heading, value)) }
  }
}

// A stop between two headings has the very share that `along` gives, and not just an equal one.
spec fn Axis.has_own_share(self, stop: Stop, value: Figure) -> Bool {
  :between(lower, _) = stop else return true
  lower + 1 < @numbers.size and stop == @along(lower, value)
}

// The refusal names this axis and value, with the end or the two headings that stop it.
internal spec fn Axis.explains(self, refusal: Refusal, value: Figure) -> Bool {
  match refusal {
    :too_low(name, given, lowest) => name == @input.name
      and given == value
      and lowest == (@below?.limit else @numbers[0])
      and value.is_below(lowest)
    :too_high(name, given, highest) => name == @input.name
      and given == value
      and highest == (@above?.limit else @numbers[@numbers.size - 1])
      and highest.is_below(value)
    :between_headings(name, given, lower, higher) => name == @input.name
      and given == value
      and @policy == :exact
      and not @is_near_any(value)
      and any at in 0..@numbers.size - 1 {
        @is_in_gap(at, value) and lower == @numbers[at] and higher == @numbers[at + 1]
      }
    else => false
  }
}

// The refusal is `too_low` or `too_high` exactly when the value is past that end.
spec fn Axis.blames_right_end(self, refusal: Refusal, value: Figure) -> Bool {
  (refusal is :too_low(_, _, _)) == @is_under(value)
    and (refusal is :too_high(_, _, _)) == @is_over(value)
}
