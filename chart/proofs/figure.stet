// Lemmas about figures.
part of figure

proof fn is_above_zero(digits: [u8]) {
  require digits.size > 0, '1' <= digits[0] <= '9'
  require every digit in digits { '0' <= digit <= '9' }
  claim value_of_digits(digits, 10) > 0

  if digits.size > 1 { is_above_zero(digits[..digits.size - 1]) }
}

// Figures are in one order, however each of them is written.
internal proof fn are_in_order(a: Figure, b: Figure, c: Figure) {
  claim if a.is_below(b) and not c.is_below(b) { a.is_below(c) }
  claim if not b.is_below(a) and b.is_below(c) { a.is_below(c) }
}

// 0 + self * 1 is self, however each of them is written.
pub proof fn Figure.survives_whole_weight(
  self,
  weight: Figure,
  part: Figure,
  start: Figure,
  total: Figure,
) {
  require part.is_product(self, weight), total.is_sum(start, part)
  claim if weight.is_ratio(1, 1) and start.top() == 0 { total.equals(self) }

  if weight.is_ratio(1, 1) and start.top() == 0 {
    scaling_keeps_order(part.top() * @bottom(), @top() * part.bottom(), weight.bottom())
    scaling_keeps_order(total.top() * part.bottom(), part.top() * total.bottom(), start.bottom())
  }
}
