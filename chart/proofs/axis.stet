// Lemmas for the claims on an axis.
part of axis

// A value that's past the last of some ordered numbers is past them all.
proof fn follows_all(numbers: [Figure], value: Figure) {
  claim if is_rising(numbers) and numbers.last() is some(last) and last.is_below(value) {
    every number in numbers { number.is_below(value) }
  }

  claim if is_falling(numbers) and numbers.last() is some(last) and value.is_below(last) {
    every number in numbers { value.is_below(number) }
  }
}

internal proof fn Axis.weighs_at_least_zero(self, heading: Int, value: Figure) {
  require @may_use(heading, value), not @is_extrapolated_at(value)
  claim @weight_of(heading, value).top >= 0

  @is_near_only_a_neighbor(value)
  prove every lower in 0..@numbers.size - 1 {
    if @may_use(lower, value) and @may_use(lower + 1, value) { @is_in_gap(lower, value) }
  }

  // The value can be in the gap on either side of the heading.
  if @is_in_gap(heading - 1, value) { @progress_is_a_share(heading - 1, value) }
  if @is_in_gap(heading, value) { @progress_is_a_share(heading, value) }
}

proof fn Axis.progress_is_a_share(self, lower: Int, value: Figure) {
  require @is_in_gap(lower, value)
  claim 0 <= @progress(lower, value).top <= @progress(lower, value).bottom
}

// No other heading is between a value and one that it's near, or is near it too.
proof fn Axis.is_near_only_a_neighbor(self, value: Figure) {
  claim every at in 0..@numbers.size - 1 {
    (if @is_near(at, value) {
      value.is_below(@numbers[at + 1]) and not @is_near(at + 1, value)
    })
  }

  claim every at in 1..@numbers.size {
    if @is_near(at, value) { @numbers[at - 1].is_below(value) }
  }

  tolerance = @tolerance else return
  prove every at in 0..@numbers.size - 1 {
    (if @is_near(at, value) {
      value.is_below(@numbers[at + 1]) and not @is_near(at + 1, value)
    }) and (if @is_near(at + 1, value) { @numbers[at].is_below(value) })
  } by {
    stays_on_its_side(value, @numbers[at], @numbers[at + 1], tolerance)
  }
}

internal proof fn Axis.reads_a_near_miss_as_its_heading(self, value: Figure) {
  claim every near, number in @numbers {
    if @is_near(near, value) {
      every heading: Size { @may_use(heading, number) == @may_use(heading, value) }
    }
  } by {
    @is_near_just_one(near, value)
    @is_near_just_one(near, number)
  }
}

internal proof fn Axis.is_near_no_other(self, heading: Size, value: Figure) {
  require @may_use(heading, value) or @is_on(heading, value)
  claim every near in 0..@numbers.size {
    if @is_near(near, value) { near == heading }
  } by {
    @is_near_only_a_neighbor(value)
    @is_near_just_one(near, value)
  }
}

proof fn Axis.is_near_just_one(self, near: Int, value: Figure) {
  require @is_near(near, value)
  claim every heading: Size { @is_near(heading, value) == (heading == near) }

  @is_near_only_a_neighbor(value)
  prove every at in 0..near { @numbers[at].is_below(value) }
  prove every at in near + 1..@numbers.size { value.is_below(@numbers[at]) }
}

internal proof fn Axis.stop_shows_extrapolation(self, stop: Stop, value: Figure) {
  require every heading: Size { stop.draws_on(heading) == @may_use(heading, value) }
  claim @is_extrapolated_at(value) == (stop is :between(_, _) and @is_past_an_end(value))

  last = @numbers.size - 1
  prove if @is_under(value) {
    every number in @numbers { value.is_below(number) }
  }

  prove if @is_over(value) {
    every number in @numbers { number.is_below(value) }
  }

  prove if @is_extrapolated_at(value) {
    (stop.draws_on(0) and stop.draws_on(1)) or (stop.draws_on(last - 1) and stop.draws_on(last))
  }

  prove if stop is :between(lower, _) {
    @may_use(lower, value) and @may_use(lower + 1, value) and not @is_near_any(value)
  } by {
    @is_near_only_a_neighbor(value)
  }
}

proof fn stays_on_its_side(value: Figure, low: Figure, high: Figure, tolerance: Figure) {
  require tolerance.top() >= 0, is_under_half(tolerance, low, high)
  claim if is_close(value, low, tolerance) { value.is_below(high) }
  claim if is_close(value, high, tolerance) { low.is_below(value) }
  claim not (is_close(value, low, tolerance) and is_close(value, high, tolerance))

  // Each comparison is scaled to the common denominator of all four figures.
  (from_low, from_high) = (exact(value).minus(exact(low)), exact(value).minus(exact(high)))
  room = exact(high).minus(exact(low)).minus(whole(2).times(exact(tolerance)))
  over = from_low.minus(exact(tolerance))
  under = exact(high).minus(exact(value)).minus(exact(tolerance))
  prove room.top > 0 by { unfold is_under_half(tolerance, low, high) }
  prove if is_close(value, low, tolerance) { over.top <= 0 } by {
    unfold is_close(value, low, tolerance)
  }

  prove if is_close(value, high, tolerance) { under.top <= 0 } by {
    unfold is_close(value, high, tolerance)
  }

  scaling_keeps_order(room.top, 0, value.bottom())
  scaling_keeps_order(over.top, 0, high.bottom())
  scaling_keeps_order(under.top, 0, low.bottom())
  scaling_keeps_order(tolerance.top(), 0, value.bottom() * low.bottom() * high.bottom())
  scaling_keeps_order(from_low.top, 0, high.bottom() * tolerance.bottom())
  scaling_keeps_order(from_high.top, 0, low.bottom() * tolerance.bottom())
}

proof fn doubling_decides(
  tolerance: Figure,
  twice: Figure,
  low: Figure,
  high: Figure,
  gap: Figure,
) {
  require twice.is_sum(tolerance, tolerance), exact(gap).equals(exact(high).minus(exact(low)))
  claim twice.is_below(gap) == is_under_half(tolerance, low, high)

  compares_alike(
    exact(gap),
    exact(twice),
    exact(high).minus(exact(low)),
    whole(2).times(exact(tolerance)),
  )
}

proof fn compares_alike(a: Ratio, b: Ratio, x: Ratio, y: Ratio) {
  require a.equals(x), b.equals(y)
  claim a.is_at_most(b) == x.is_at_most(y)

  if x.is_at_most(y) { same_order(a, b, x, y) }
}

proof fn Axis.allows_alike(self, plain: Axis, value: Figure) {
  require identical(plain, Axis { ..self, tolerance: none }), not @is_near_miss(value)
  claim @accepts(value) == plain.accepts(value)
  claim every heading: Size { @may_use(heading, value) == plain.may_use(heading, value) }

  @is_near_only_a_neighbor(value)
  prove every heading in 0..@numbers.size {
    if @is_near(heading, value) { @is_on(heading, value) }
  }

  prove every on in 0..@numbers.size {
    if @is_near(on, value) {
      plain.accepts(value)
        and every heading: Size { plain.may_use(heading, value) == (heading == on) }
    }
  } by {
    plain.uses_only(on, value)
  }
}

proof fn Axis.uses_only(self, on: Int, value: Figure) {
  require @tolerance is none, @is_on(on, value)
  claim @accepts(value)
  claim every heading: Size { @may_use(heading, value) == (heading == on) }

  prove every at in 0..on { @numbers[at].is_below(value) }
  prove every at in on + 1..@numbers.size { value.is_below(@numbers[at]) }
}

proof fn Axis.stops_alike(self, plain: Axis, value: Figure, own: Stop, other: Stop) {
  require identical(plain, Axis { ..self, tolerance: none })
  require every heading: Size { own.draws_on(heading) == other.draws_on(heading) }
  require @has_own_share(own, value), plain.has_own_share(other, value)
  claim own == other
}

proof fn Axis.refuses_alike(self, plain: Axis, value: Figure, own: Refusal, other: Refusal) {
  require identical(plain, Axis { ..self, tolerance: none })
  require @explains(own, value), plain.explains(other, value)
  require @blames_right_end(own, value), plain.blames_right_end(other, value)
  claim own == other

  prove every at in 0..@numbers.size {
    every other_at in 0..@numbers.size {
      if @is_in_gap(at, value) and plain.is_in_gap(other_at, value) { at == other_at }
    }
  }
}
