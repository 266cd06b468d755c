import ../tests/helpers { figure }

fn reprinted(text: Str) -> Text? { Figure.read(text).map(number => "{number}") }

test reprinted {
  "12"       => "12"
  "1200"     => "1200"
  " +12.50 " => "12.5"
  "-0.0"     => "0"
  ".5"       => "0.5"
  "1.2e-5"   => "0.000012"
  "4E3"      => "4000"
  "3/8"      => "0.375"
  "-14/6"    => "-7/3"
  "1 1/2"    => "1.5"
  "-1 1/2"   => "-1.5"
  "-0 1/4"   => "-0.25"
}

test "text that isn't plainly one number is refused" {
  text = each("", "-", "1,250", "1/0", "1/-2", "1.5/2", "1-1/2", "-+1/2", "1 2", "1/2/3", "NaN")
  expect Figure.read(text) is none
}

test "a short text can't ask for a huge number" {
  expect Figure.read("1e5000") is not none
  expect Figure.read(each("1e5001", "1e-5001", "1e99999999999999999999")) is none
}

test "arithmetic is exact, even past 64 bits" {
  expect figure("0.1").add(figure("0.2")) == figure("0.3")
  expect figure("1/3").sub(figure("1/2")) == figure("-1/6")
  expect figure("1e30").mul(figure("1e30")).add(Figure.of(1)).sub(figure("1e60")) == Figure.of(1)
  expect Figure.of(1).div(Figure.of(-3)) == figure("-1/3")
  expect Figure.of(1).div(Figure.of(0)) is none
  expect figure("1/3").compare(figure("0.33333333333333333333333")) == 1
}

type Cents = Decimal(2)

test "a figure is rounded only as its caller says" {
  expect figure("2/3").to_fixed(2, :floor) == "0.66"
  expect figure("-2/3").to_fixed(2, :half_up) == "-0.67"
  expect figure("-0.001").to_fixed(2, :down) == "0.00"
  expect figure("2.5").to_fixed(0, :half_even) == "2"
  expect figure("1/3").to_decimal<Cents>(:ceiling) == Cents.units(34)
  expect figure("1e30").to_decimal<Cents>(:ceiling) is none
  expect figure("1/8").to_float() == 0.125
  expect figure("1e400").to_float() is none
}

test "a figure reads back from what it prints" (top: Int, bottom: Int) {
  number = Figure.of(top).div(Figure.of(bottom)) else return
  expect Figure.read("{number}") == number
}

test "equal values are the same figure" (top: i16, bottom: i16, factor: i16) {
  number = Figure.of(Int(top) * factor).div(Figure.of(Int(bottom) * factor)) else return
  expect Figure.of(top).div(Figure.of(bottom)) == number
}
