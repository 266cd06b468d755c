// Exact numbers. A third of the way between two cells isn't a decimal, so a figure is a fraction.
part proofs/figure

import big { Integer }
import decimal

// A fraction of any size. It's kept in lowest terms, so `==` compares values.
pub type Figure { pub readonly numerator: Integer, pub readonly denominator: Integer }
  claim @bottom() > 0

pub Figure is Equal

pub fn Figure.of(whole: Int) -> Figure {
  claim result.top() == whole and result.bottom() == 1

  Figure { numerator: Integer.from_int(whole), denominator: Integer.from_int(1) }
}

pub fn Figure.add(self, other: Figure) -> Figure {
  claim result.is_sum(self, other)

  reduced(
    @numerator.mul(other.denominator).add(other.numerator.mul(@denominator)),
    @denominator.mul(other.denominator),
  )
}

pub fn Figure.sub(self, other: Figure) -> Figure {
  claim result.is_ratio(
    @top() * other.bottom() - other.top() * @bottom(),
    @bottom() * other.bottom(),
  )

  reduced(
    @numerator.mul(other.denominator).sub(other.numerator.mul(@denominator)),
    @denominator.mul(other.denominator),
  )
}

pub fn Figure.mul(self, other: Figure) -> Figure {
  claim result.is_product(self, other)

  reduced(@numerator.mul(other.numerator), @denominator.mul(other.denominator))
}

// Returns none if the divisor is zero.
pub fn Figure.div(self, divisor: Figure) -> Figure? {
  claim (result is none) == (divisor.top() == 0)
  claim if result is some(quotient) {
    quotient.is_ratio(@top() * divisor.bottom(), @bottom() * divisor.top())
  }

  if divisor.numerator.is_zero() { return none }
  top = @numerator.mul(divisor.denominator)
  bottom = @denominator.mul(divisor.numerator)
  if bottom.negative { reduced(top.neg(), bottom.neg()) } else { reduced(top, bottom) }
}

// Returns -1, 0 or 1, as this figure is less than, equal to or greater than the other.
pub fn Figure.compare(self, other: Figure) -> Int {
  claim result == if @is_below(other) { -1 } else if @equals(other) { 0 } else { 1 }

  @numerator.mul(other.denominator).compare(other.numerator.mul(@denominator))
}

// Whether two figures are no further apart than a distance. It's quicker than `sub`, which reduces.
internal fn Figure.is_close_to(self, other: Figure, distance: Figure) -> Bool {
  claim result
    == ((@top() * other.bottom() - other.top() * @bottom()).abs() * distance.bottom()
      <= distance.top() * (@bottom() * other.bottom()))

  top = @numerator.mul(other.denominator).sub(other.numerator.mul(@denominator)).abs()
  bottom = @denominator.mul(other.denominator)
  top.mul(distance.denominator).compare(distance.numerator.mul(bottom)) <= 0
}

// The largest whole number that isn't above this figure.
internal fn Figure.floor(self) -> Figure {
  claim result.bottom() == 1 and result.top() * @bottom() <= @top() < (result.top() + 1) * @bottom()

  Figure { numerator: @units(0, :floor), denominator: Integer.from_int(1) }
}

// The smallest whole number that isn't below this figure.
internal fn Figure.ceiling(self) -> Figure {
  claim result.bottom() == 1 and (result.top() - 1) * @bottom() < @top() <= result.top() * @bottom()

  Figure { numerator: @units(0, :ceiling), denominator: Integer.from_int(1) }
}

fn reduced(top: Integer, bottom: Integer) -> Figure {
  proved require bottom.value() > 0
  claim result.is_ratio(top.value(), bottom.value())

  common = top.magnitude.gcd(bottom.magnitude).to_integer()
  Figure { numerator: without_factor(top, common), denominator: without_factor(bottom, common) }
}

// The library's gcd isn't proved, so this checks that it really is a factor.
fn without_factor(number: Integer, factor: Integer) -> Integer {
  claim result.value() * factor.value() == number.value()

  division = number.div_rem_truncated(factor) else panic("a denominator's factor isn't zero")
  if not division.remainder.is_zero() { panic("a common factor leaves no remainder") }
  division.quotient
}

// Reads "12", "-0.75", ".5", "1.2e-5", "3/8" or "1 1/2". Commas are refused, since "1,250" means
// different things in different countries. So is a number that needs more digits or a larger power
// of ten than `big.max_decimal_digits`, since a short text could otherwise fill the memory.
pub fn Figure.read(text: Str) -> Figure? {
  claim if result is some(figure) { figure.is_right_if_mixed(text.trim()) }

  (before, after) = text.trim().cut('/')
  if after is some(bottom) { read_fraction(before, bottom) } else { read_decimal(before) }
}

fn read_decimal(text: Str) -> Figure? {
  written = try decimal.split(text)
  scale = written.scale()
  if scale.abs() > big.max_decimal_digits { return none }
  magnitude = try big.Nat.parse_decimal(written.digits())
  digits = Integer.from_sign_and_magnitude(written.is_negative, magnitude)
  ratio(digits.mul(power_of_ten(max(scale, 0))), power_of_ten(max(-scale, 0)))
}

// The sign covers the whole of a mixed number, so "-1 1/2" is -1.5.
fn read_fraction(before_slash: Str, after_slash: Str) -> Figure? {
  unsigned = before_slash.strip_prefix("-") else before_slash.trim_prefix("+")
  (first, second) = unsigned.cut(' ')
  bottom = try big.Nat.parse_decimal(after_slash)
  var top = try big.Nat.parse_decimal(first)
  if second is some(digits) {
    // "1 250/3" and "1 001/3" are likelier to be grouped thousands than mixed numbers.
    part = try big.Nat.parse_decimal(digits)
    if part.compare(bottom) >= 0 or digits.starts_with("0") { return none }
    proof is_above_zero(digits)
    top = top.mul(bottom).add(part)
  }

  ratio(Integer.from_sign_and_magnitude(before_slash.starts_with("-"), top), bottom.to_integer())
}

fn ratio(top: Integer, bottom: Integer) -> Figure? {
  if bottom.sign() > 0 { reduced(top, bottom) } else { none }
}

fn power_of_ten(exponent: Size) -> Integer { Integer.from_int(10).pow(exponent) }

// A figure prints as a decimal if it has one, such as 2.125, and otherwise as a fraction, such as
// 7/3. `read` accepts both, up to its limit on digits.
pub Figure is Shown {
  fn text(self) -> Text {
    // A denominator of 2^a * 5^b needs max(a, b) places, which is less than its length in bits.
    places = @denominator.magnitude.bit_length()
    scaled = @numerator.mul(power_of_ten(places)).div_rem_truncated(@denominator)
      else panic("a denominator isn't zero")
    if not scaled.remainder.is_zero() { return "{@numerator}/{@denominator}" }
    var text = with_point(scaled.quotient, places)
    while text.ends_with("0") {
      decreases text.size

      text.truncate(text.size - 1)
    }

    text.trim_suffix(".")
  }
}

// Rounds to a number of decimal places, and prints them all, as in "2.30".
pub fn Figure.to_fixed(self, places: Size, rounding: Round) -> Text {
  with_point(@units(places, rounding), places)
}

// Rounds to a Decimal type of the caller's, or returns none if the figure is too large for it.
pub fn Figure.to_decimal<D: Decimal>(self, rounding: Round) -> D? {
  D.units(try @units(D.places, rounding).to_int())
}

// Returns the nearest float, or none if the figure is too large for one.
pub fn Figure.to_float(self) -> F64? { @numerator.divide_to_float(@denominator) }

fn Figure.units(self, places: Size, rounding: Round) -> Integer {
  @numerator.mul(power_of_ten(places)).div_rounded(@denominator, rounding)
    else panic("a denominator isn't zero")
}

fn with_point(units: Integer, places: Size) -> Text {
  if places == 0 { return units.decimal() }
  digits = units.magnitude.decimal().pad_start(places + 1, '0')
  sign = if units.negative { "-" } else { "" }
  "{sign}{digits.first_bytes(digits.size - places)}.{digits.last_bytes(places)}"
}

// Claims describe figures in these terms, which use only whole numbers.

pub spec fn Figure.top(self) -> Int { @numerator.value() }
pub spec fn Figure.bottom(self) -> Int { @denominator.value() }

pub spec fn Figure.is_ratio(self, top: Int, bottom: Int) -> Bool {
  @top() * bottom == top * @bottom()
}

pub spec fn Figure.equals(self, other: Figure) -> Bool { @is_ratio(other.top(), other.bottom()) }

pub spec fn Figure.is_sum(self, a: Figure, b: Figure) -> Bool {
  @is_ratio(a.top() * b.bottom() + b.top() * a.bottom(), a.bottom() * b.bottom())
}

pub spec fn Figure.is_product(self, a: Figure, b: Figure) -> Bool {
  @is_ratio(a.top() * b.top(), a.bottom() * b.bottom())
}

pub spec fn Figure.is_below(self, other: Figure) -> Bool {
  @top() * other.bottom() < other.top() * @bottom()
}

// A text with a space before its slash is a whole part plus a fraction between 0 and 1, and its
// sign covers both.
spec fn Figure.is_right_if_mixed(self, text: Str) -> Bool {
  opaque

  (before, some(after)) = text.cut('/') else return true
  is_negative = before.starts_with("-")
  unsigned = if is_negative { before.trim_prefix("-") } else { before.trim_prefix("+") }
  (first, some(second)) = unsigned.cut(' ') else return true
  (whole, top, bottom) =
    (value_of_digits(first, 10), value_of_digits(second, 10), value_of_digits(after, 10))
  size = whole * bottom + top
  0 < top < bottom and @is_ratio(if is_negative { -size } else { size }, bottom)
}
