// Lemmas about ratios.
part of ratio

// Splitting each figure in two doesn't change their sum.
pub proof fn splitting_keeps_sum(wholes: [Figure], parts: [Figure]) {
  require parts.size == 2 * wholes.size
  require every at, figure in wholes {
    exact(parts[2 * at]).plus(exact(parts[2 * at + 1])).equals(exact(figure))
  }

  claim sum_of(parts).equals(sum_of(wholes))

  last = wholes.last() else return
  at = wholes.size - 1
  splitting_keeps_sum(wholes[..at], parts[..2 * at])
  (rest, one, other) = (sum_of(parts[..2 * at]), exact(parts[2 * at]), exact(parts[2 * at + 1]))
  prove sum_of(parts[..2 * at + 1]) == rest.plus(one)
  prove sum_of(parts) == rest.plus(one.plus(other))
  same_sum(rest, one.plus(other), sum_of(wholes[..at]), exact(last))
}

pub proof fn equals_chain(a: Ratio, b: Ratio, c: Ratio) {
  require a.equals(b), b.equals(c)
  claim a.equals(c)
}

// The `same_` lemmas say that equal parts give equal results.

pub proof fn same_sum(a: Ratio, b: Ratio, x: Ratio, y: Ratio) {
  require a.equals(x), b.equals(y)
  claim a.plus(b).equals(x.plus(y))
}

pub proof fn same_difference(a: Ratio, b: Ratio, x: Ratio, y: Ratio) {
  require a.equals(x), b.equals(y)
  claim a.minus(b).equals(x.minus(y))
}

pub proof fn same_product(a: Ratio, b: Ratio, x: Ratio, y: Ratio) {
  require a.equals(x), b.equals(y)
  claim a.times(b).equals(x.times(y))
}

pub proof fn same_quotient(a: Ratio, b: Ratio, x: Ratio, y: Ratio) {
  require a.equals(x), b.equals(y), y.top > 0
  claim a.over(b).equals(x.over(y))
}

pub proof fn same_order(a: Ratio, b: Ratio, x: Ratio, y: Ratio) {
  require a.equals(x), b.equals(y), x.is_at_most(y)
  claim a.is_at_most(b)

  same_difference(a, b, x, y)
}

pub proof fn same_sign(a: Ratio, b: Ratio) {
  require a.equals(b)
  claim (a.top < 0) == (b.top < 0) and (a.top > 0) == (b.top > 0)
}

// Which side of a limit a ratio is on, so that one lemma can serve for both.
pub type Side = at_most | at_least

pub spec fn Ratio.is_within(self, limit: Ratio, side: Side) -> Bool {
  match side {
    :at_most => @is_at_most(limit)
    :at_least => limit.is_at_most(self)
  }
}

// Adding a figure that's within a limit keeps a weighted total within that limit's share.
pub proof fn adds_within(
  total: Ratio,
  weights: Ratio,
  figure: Ratio,
  weight: Ratio,
  limit: Ratio,
  side: Side,
) {
  require weight.top >= 0, weight.bottom > 0, weights.bottom > 0
  require total.is_within(limit.times(weights), side), figure.is_within(limit, side)
  claim total.plus(figure.times(weight)).is_within(limit.times(weights.plus(weight)), side)

  excess = total.plus(figure.times(weight)).minus(limit.times(weights.plus(weight)))
  (earlier, added) = (total.minus(limit.times(weights)), figure.minus(limit).times(weight))
  (first, second) =
    (figure.bottom * weight.bottom * weight.bottom, total.bottom * weights.bottom * weight.bottom)
  prove excess.top == earlier.top * first + added.top * second
  prove first > 0 and second > 0
}
