// Lemmas for the claims on the search for a point.
part of search

proof fn Gap.splits(self, middle: Figure, lower: Gap, upper: Gap) {
  require @holds(middle)
  require lower == Gap { ..self, high: middle }, upper == Gap { ..self, low: middle }
  claim every value: Figure {
    @holds(value) == (lower.holds(value) or value.equals(middle) or upper.holds(value))
  }
}

proof fn Gap.has_one_answer(self, test: Test, a: Figure, b: Figure) {
  require @is_clear_of(test), @holds(a), @holds(b)
  claim test.is_true_of(a) == test.is_true_of(b)

  prove every mark: Figure {
    if test.names(mark) {
      a.is_below(mark) == b.is_below(mark) and mark.is_below(a) == mark.is_below(b)
    }
  } by {
    if @high is some(high) { are_in_order(a, high, mark) }
  }
}

proof fn Tests.ignore_spelling(self, a: Figure, b: Figure) {
  require a.equals(b)
  claim @are_true_of(a) == @are_true_of(b)

  prove every test: Test { test.is_true_of(a) == test.is_true_of(b) }
}

proof fn Gap.starts_with_label(self, input: Input, next: Figure) {
  require @fits(input), not input.labels.is_empty()
  require if @low is some(low) {
    next.is_ratio(low.top() + low.bottom(), low.bottom())
  } else {
    next.top() == 0
  }

  claim if next.top() < input.labels.size * next.bottom() { input.can_be(next) }
  claim every value: Figure {
    if input.can_be(value) and @holds(value) {
      @holds(next) and next.top() < input.labels.size * next.bottom()
    }
  } by {
    prove not value.is_below(next)
    if @high is some(high) { are_in_order(next, value, high) }
  }

  if @low is some(low) {
    prove every place in 0..input.labels.size {
      if low.is_ratio(place, 1) { next.is_ratio(place + 1, 1) }
    }
  }
}

proof fn mean_is_inside(low: Figure, high: Figure, sum: Figure, half: Figure) {
  require sum.is_sum(low, high), half.is_ratio(sum.top(), 2 * sum.bottom())
  claim if low.is_below(high) { low.is_below(half) and half.is_below(high) }

  prove if low.is_below(high) { 2 * low.top() * sum.bottom() < sum.top() * low.bottom() }
  prove if low.is_below(high) { sum.top() * high.bottom() < 2 * high.top() * sum.bottom() }
}
