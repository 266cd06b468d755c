// Lemmas for the claims on a count.
part of counter

proof fn Counter.counts_from(self, value: Figure, distance: Figure, steps: Figure, count: Figure) {
  require exact(distance).equals(@distance_of(value))
  require exact(steps).equals(exact(distance).over(exact(@step)))
  require exact(count).equals(@part.worth_of(exact(steps)))
  claim exact(count).equals(@count_of(value))

  same_quotient(exact(distance), exact(@step), @distance_of(value), exact(@step))
  @part.same_worth(exact(steps), @steps_of(value))
}

proof fn PartStep.same_worth(self, a: Ratio, b: Ratio) {
  require a.equals(b)
  claim @worth_of(a).equals(@worth_of(b))

  @keeps_order(a, b)
  @keeps_order(b, a)
}

proof fn PartStep.keeps_order(self, less: Ratio, more: Ratio) {
  require less.is_at_most(more)
  claim @worth_of(less).is_at_most(@worth_of(more))

  if self is :whole_step { order_chain(less, more, @worth_of(more)) }
  if self is :nothing { order_chain(@worth_of(less), less, more) }
}

proof fn Counter.distance_keeps_order(self, nearer: Figure, further: Figure) {
  require not @side.is_past(nearer, further)
  claim @distance_of(nearer).is_at_most(@distance_of(further))

  @side.excess_keeps_order(nearer, further, @threshold)
  end = @end else return
  @side.excess_keeps_order(nearer, further, end)
  @side.excess_keeps_order(nearer, end, @threshold)
}

proof fn Side.excess_keeps_order(self, nearer: Figure, further: Figure, bound: Figure) {
  claim if not @is_past(nearer, further) {
    @excess(nearer, bound).is_at_most(@excess(further, bound))
  }

  prove @excess(nearer, bound).minus(@excess(further, bound)).top
    == @excess(nearer, further).top * bound.bottom() * bound.bottom()
}

proof fn dividing_keeps_order(less: Ratio, more: Ratio, divisor: Ratio) {
  require less.is_at_most(more), divisor.top > 0, divisor.bottom > 0
  claim less.over(divisor).is_at_most(more.over(divisor))
}

proof fn order_chain(a: Ratio, b: Ratio, c: Ratio) {
  require a.is_at_most(b), b.is_at_most(c)
  claim a.is_at_most(c)

  prove a.minus(c).top * b.bottom == a.minus(b).top * c.bottom + b.minus(c).top * a.bottom
}
