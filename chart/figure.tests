import ../tests/helpers { figure }

fn reprinted(text: Str) -> Text? { Figure.read(text).map(number => "{number}") }

test reprinted {
  "12"         => "12"
  "1200"       => "1200"
  " +12.50 "   => "12.5"
  "-0.0"       => "0"
  ".5"         => "0.5"
  "1.2e-5"     => "0.000012"
  "4E3"        => "4000"
  "3/8"        => "0.375"
  "-14/6"      => "-7/3"
  "+3/8"       => "0.375"
  "1 1/2"      => "1.5"
  "-1 1/2"     => "-1.5"
  "-0 1/4"     => "-0.25"
  "3/2"        => "1.5"
  "10 15/16"   => "10.9375"
  "1 125/1000" => "1.125"
}

test "text that isn't plainly one number is refused" {
  text = each("", "-", "1,250", "1/0", "1/-2", "1.5/2", "1-1/2", "-+1/2", "1 2", "1/2/3", "NaN")
  expect Figure.read(text) is none
}

test "a miscopied fraction isn't read as a mixed number" {
  text = each("1 250/3", "1 000/3", "1 001/3", "1 3/2", "1 2/2", "2 0/4")
  expect Figure.read(text) is none
}

test "a short text can't ask for a huge number" {
  expect Figure.read(each("1e5000", "1e-5000")) is not none
  expect Figure.read(each("1e9223372036854775807", "1e-9223372036854775808")) is none
  expect Figure.read(each("1e5001", "1e-5001", "1e99999999999999999999")) is none
}

test "the limit is on the exponent minus the digits after the point" {
  expect Figure.read(each("1.5e5001", "1.0e-4999", "10e5000")) is not none
  expect Figure.read(each("1.5e5002", "1.0e-5000", "10e-5001")) is none
}

test "a number of 5,000 digits keeps them all, and a longer one is refused" {
  digits = "1234567891".repeat(500)
  expect reprinted(digits) == digits
  expect reprinted("1/{digits}") == "1/{digits}"
  expect reprinted("1.{digits[1..]}") == "1.{digits[1..]}"
  expect Figure.read(each("{digits}1", "1/{digits}1", "{digits}1/3")) is none
  expect Figure.read(each("0.{digits}", "{digits}.0")) is none
}

fn times_ten_to(number: Figure, exponent: Int) -> Figure {
  tenth = Figure.of(1).div(Figure.of(10)) else panic("ten isn't zero")
  var scaled = number
  for _ in 0..exponent.abs() {
    scaled = scaled.mul(if exponent < 0 { tenth } else { Figure.of(10) })
  }

  scaled
}

test "a decimal is its digits times a power of ten" (whole: u32, thousandths: u16, exponent: i8) {
  sign = each(1, -1)
  text =
    "{if sign < 0 { "-" } else { "" }}{whole}.{(Int(thousandths) % 1000).zero_pad(3)}e{exponent}"
  digits = sign * (Int(whole) * 1000 + thousandths % 1000)
  expect Figure.read(text) == times_ten_to(Figure.of(digits), Int(exponent) - 3)
}

test "a mixed number is read only if its fraction is plainly below 1" (
  whole: u16,
  top: u8,
  bottom: u8,
) {
  (sign, zeros) = (each("", "+", "-"), each("", "0", "00"))
  number = Figure.read("{sign}{whole} {zeros}{top}/{each("", "0")}{bottom}")
  if zeros == "" and 0 < top < bottom {
    size = Int(whole) * bottom + top
    expect number == Figure.of(if sign == "-" { -size } else { size }).div(Figure.of(bottom))
  } else {
    expect number is none
  }
}

test "arithmetic is exact, even past 64 bits" {
  expect figure("0.1").add(figure("0.2")) == figure("0.3")
  expect figure("1/3").sub(figure("1/2")) == figure("-1/6")
  expect figure("1e30").mul(figure("1e30")).add(Figure.of(1)).sub(figure("1e60")) == Figure.of(1)
  expect Figure.of(1).div(Figure.of(-3)) == figure("-1/3")
  expect Figure.of(1).div(Figure.of(0)) is none
  expect figure("1/3").compare(figure("0.33333333333333333333333")) == 1
}

type Cents = Decimal(2)

test "a figure is rounded only as its caller says" {
  expect figure("2/3").to_fixed(2, :floor) == "0.66"
  expect figure("-2/3").to_fixed(2, :half_up) == "-0.67"
  expect figure("-0.001").to_fixed(2, :down) == "0.00"
  expect figure("2.5").to_fixed(0, :half_even) == "2"
  expect figure("1/3").to_decimal<Cents>(:ceiling) == Cents.units(34)
  expect figure("1e30").to_decimal<Cents>(:ceiling) is none
  expect figure("1/8").to_float() == 0.125
  expect figure("1e400").to_float() is none
}

test "each way of rounding agrees with Int's" (top: i16, bottom: i16) {
  number = Figure.of(top).div(Figure.of(bottom)) else return
  (rounding, places) = (each(Round.all), each(0, 1, 2, 9))
  units = Int(top).mul_div(10.pow(places), bottom, rounding) else panic("the bottom isn't zero")
  text = number.to_fixed(places, rounding)
  expect text.replace(".", "").to_int() == units
  expect (text.cut('.').1 else "").size == places
  if places == 2 {
    expect number.to_decimal<Cents>(rounding) == Cents.units(units)
  }
}

test "a figure reads back from what it prints" (top: Int, bottom: Int) {
  number = Figure.of(top).div(Figure.of(bottom)) else return
  expect Figure.read("{number}") == number
}

test "equal values are the same figure" (top: i16, bottom: i16, factor: i16) {
  number = Figure.of(Int(top) * factor).div(Figure.of(Int(bottom) * factor)) else return
  expect Figure.of(top).div(Figure.of(bottom)) == number
}
