// An axis's tolerance, and the near misses that it reads as headings.
part of axis

// Returns an axis that reads a value at a heading alone if it's no further from it than
// `tolerance`, whatever the policy. This replaces any earlier tolerance, and opens neither end.
pub fn Axis.with_tolerance(self, tolerance: Str) -> Axis fails Mistake {
  claim if succeeds {
    identical(result, Axis { ..self, tolerance: result.tolerance })
  }

  claim if succeeds { result.tolerance == Figure.read(tolerance) }
  claim succeeds
    == (@input.is_number() and Figure.read(tolerance) is some(given) and suits(given, @numbers))

  if not @input.is_number() { fail :not_numbered(@input.name) }
  distance = entered_number(tolerance)
  if distance.compare(Figure.of(0)) < 0 { fail :tolerance_below_zero(@input.name) }
  twice = distance.add(distance)
  for lower in 0..@numbers.size - 1 {
    invariant every at in 0..lower { is_under_half(distance, @numbers[at], @numbers[at + 1]) }

    gap = @numbers[lower + 1].sub(@numbers[lower])
    proof doubling_decides(distance, twice, @numbers[lower], @numbers[lower + 1], gap)
    if twice.compare(gap) >= 0 { fail :tolerance_too_large(@input.name) }
  }

  Axis { ..self, tolerance: distance }
}

fn Axis.tolerates(self, heading: Size, value: Figure) -> Bool {
  proved require heading < @numbers.size
  claim result == @is_near(heading, value)

  @tolerance is some(tolerance) and value.is_close_to(@numbers[heading], tolerance)
}

internal fn Axis.sees_near_miss_of(self, heading: Size, value: Figure) -> Bool {
  proved require heading < @numbers.size
  claim result == @is_near_miss_of(heading, value)

  @tolerance is not none and value.compare(@numbers[heading]) != 0 and @tolerates(heading, value)
}

// The tolerance is at least 0, and is less than half of every gap.
spec fn suits(tolerance: Figure, numbers: [Figure]) -> Bool {
  tolerance.top() >= 0
    and every at in 0..numbers.size - 1 { is_under_half(tolerance, numbers[at], numbers[at + 1]) }
}

spec fn is_under_half(tolerance: Figure, low: Figure, high: Figure) -> Bool {
  opaque

  not exact(high).minus(exact(low)).is_at_most(whole(2).times(exact(tolerance)))
}

internal spec fn Axis.is_near(self, heading: Int, value: Figure) -> Bool {
  0 <= heading < @numbers.size
    and @tolerance is some(tolerance)
    and is_close(value, @numbers[heading], tolerance)
}

spec fn Axis.is_near_any(self, value: Figure) -> Bool {
  any heading in 0..@numbers.size { @is_near(heading, value) }
}

// A near miss is within the tolerance of a heading, without being on it.
internal spec fn Axis.is_near_miss_of(self, heading: Int, value: Figure) -> Bool {
  @is_near(heading, value) and not @is_on(heading, value)
}

spec fn Axis.is_near_miss(self, value: Figure) -> Bool {
  @is_near_any(value) and not any heading in 0..@numbers.size { @is_on(heading, value) }
}

spec fn is_close(value: Figure, number: Figure, tolerance: Figure) -> Bool {
  opaque

  distance_between(value, number).is_at_most(exact(tolerance))
}

spec fn distance_between(a: Figure, b: Figure) -> Ratio {
  difference = exact(a).minus(exact(b))
  Ratio { ..difference, top: difference.top.abs() }
}

// These compare an axis with a `plain` one that has no tolerance. A chart finds its headings only
// through `locate`.

pub proof fn Axis.moves_no_further_than_its_tolerance(self, plain: Axis, value: Figure) {
  require identical(plain, Axis { ..self, tolerance: none })
  claim if @locate(value) returns own
      and (plain.locate(value) fails _ or (plain.locate(value) returns other and other != own)) {
    own is :on(heading)
      and @numbers.get(heading) is some(number)
      and @tolerance is some(tolerance)
      and exact(number).minus(exact(value)).is_at_most(exact(tolerance))
      and exact(value).minus(exact(number)).is_at_most(exact(tolerance))
  }

  if not @is_near_any(value) { @leaves_other_values_alone(plain, value) }
  tolerance = @tolerance else return
  prove every number in @numbers {
    if is_close(value, number, tolerance) {
      exact(number).minus(exact(value)).is_at_most(exact(tolerance))
        and exact(value).minus(exact(number)).is_at_most(exact(tolerance))
    }
  } by {
    unfold is_close(value, number, tolerance)
  }
}

pub proof fn Axis.leaves_other_values_alone(self, plain: Axis, value: Figure) {
  require identical(plain, Axis { ..self, tolerance: none })
  require not @is_near_miss(value)
  claim if @locate(value) returns own and plain.locate(value) returns other { own == other }
  claim if @locate(value) fails own and plain.locate(value) fails other { own == other }
  claim not (@locate(value) returns _ and plain.locate(value) fails _)
  claim not (@locate(value) fails _ and plain.locate(value) returns _)

  @allows_alike(plain, value)
  if @locate(value) returns own and plain.locate(value) returns other {
    @stops_alike(plain, value, own, other)
  }

  if @locate(value) fails own and plain.locate(value) fails other {
    @refuses_alike(plain, value, own, other)
  }
}
