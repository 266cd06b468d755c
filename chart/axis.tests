import ../tests/helpers { figure }

fn uneven_axis(policy: Policy) -> Axis { Axis.numbered("span", policy, ["10", "12.5", "20"]) }

test "a value on a heading stays there under every policy" {
  axis = uneven_axis(each(Policy.all))
  expect axis.locate(figure("10")) == :on(0)
  expect axis.locate(figure("25/2")) == :on(1)
  expect axis.locate(figure("20.00")) == :on(2)
}

test "each policy has its own answer between headings" {
  expect uneven_axis(:next_lower).locate(figure("15")) == :on(1)
  expect uneven_axis(:next_higher).locate(figure("12.500001")) == :on(2)
  expect uneven_axis(:interpolated).locate(figure("15")) == :between(1, figure("1/3"))
  expect uneven_axis(:exact).locate(figure("15")) fails :between_headings(
    "span",
    figure("15"),
    figure("12.5"),
    figure("20"),
  )
}

test "both ends refuse under every policy" {
  axis = uneven_axis(each(Policy.all))
  expect axis.locate(figure("9.99")) fails :too_low("span", figure("9.99"), figure("10"))
  expect axis.locate(figure("20.01")) fails :too_high("span", figure("20.01"), figure("20"))
}

test "higher means a larger number even if the headings fall" {
  gauge = Axis.numbered("gauge", :next_higher, ["14", "12", "10"])
  :on(heading) = gauge.locate(figure("11")) else panic("next higher picks one heading")
  expect gauge.headings[heading] == "12"
}

test "miscopied headings are refused" {
  expect Axis.numbered("x", :exact, []) fails :no_choices("x")
  expect Axis.numbered("x", :exact, ["1", "2", "3O"]) fails :not_a_number("3O")
  expect Axis.numbered("x", :exact, ["1", "3", "2"]) fails :out_of_order("x", "2")
  expect Axis.numbered("x", :exact, ["1", "1.0"]) fails :out_of_order("x", "1.0")
  expect Axis.numbered("x", :exact, ["3", "1", "2"]) fails :out_of_order("x", "2")
  expect Axis.labeled("x", []) fails :no_choices("x")
  expect Axis.labeled("x", ["oak", "ash", "oak"]) fails :repeated_label("x", "oak")
  expect Axis.labeled("x", ["oak", "ash", "ash"]) fails :repeated_label("x", "ash")
}

test "a slip among the first headings isn't blamed on one at the other end" {
  expect Axis.numbered("x", :exact, ["10", "2", "30", "40", "50", "60"]) fails :out_of_order(
    "x",
    "30",
  )
}

fn is_in_order(numbers: [Int]) -> Bool {
  Set.of(numbers).size == numbers.size and (numbers.is_sorted() or numbers.reversed().is_sorted())
}

test "headings are accepted if they're in order, or else the first that isn't is named" {
  var numbers = List<Int>()
  for _ in 0..each(1..=5) { numbers.push(each(0..5)) }

  // Leading zeros tell repeated headings apart.
  printed = List.filled_by(numbers.size, at => numbers[at].zero_pad(at + 1))
  for at, heading in printed {
    if not is_in_order(numbers[..at + 1]) {
      expect Axis.numbered("x", :exact, printed) fails :out_of_order("x", heading)
      return
    }
  }

  expect Axis.numbered("x", :exact, printed).numbers == numbers.sorted().map(Figure.of)
}

test "opening one end leaves the other closed" {
  axis = uneven_axis(each(Policy.all))
  expect axis.allow_above(:end_heading).locate(figure("1e9")) == :on(2)
  expect axis.allow_above(:end_heading).locate(figure("9")) fails :too_low(_, _, _)
  expect axis.allow_below(:end_heading).locate(figure("-1e9")) == :on(0)
  expect axis.allow_below(:end_heading).locate(figure("21")) fails :too_high(_, _, _)
}

test "extrapolation continues from the last two headings, up to and including the limit" {
  axis = uneven_axis(:interpolated).allow_below(:extrapolated, "5").allow_above(:extrapolated, "35")
  expect axis.locate(figure("5")) == :between(0, figure("-2"))
  expect axis.locate(figure("35")) == :between(1, figure("3"))
  expect axis.locate(figure("4.9")) fails :too_low("span", figure("4.9"), figure("5"))
  expect axis.locate(figure("35.1")) fails :too_high("span", figure("35.1"), figure("35"))
}

test "an open end doesn't loosen an exact axis between its headings" {
  expect uneven_axis(:exact).allow_above(:end_heading).locate(figure("19")) fails :between_headings(
    _, _, _, _,
  )
}

test "an opening that makes no sense is refused" {
  expect uneven_axis(:next_lower).allow_above(:extrapolated) fails :cannot_extrapolate("span")
  expect Axis.numbered("x", :interpolated, ["1"])
    .allow_below(:extrapolated) fails :cannot_extrapolate("x")
  expect uneven_axis(:exact).allow_above(:end_heading, "19") fails :limit_inside_headings("span", _)
  expect uneven_axis(:exact).allow_below(:end_heading, "11") fails :limit_inside_headings("span", _)
  expect uneven_axis(:exact).allow_below(:end_heading, "zero") fails :not_a_number("zero")
  expect Axis.labeled("wood", ["oak"]).allow_above(:end_heading) fails :not_numbered("wood")
}

test "a limit that isn't a whole number is kept exactly" {
  axis = uneven_axis(each(Policy.all))
    .allow_below(:end_heading, "9.5")
    .allow_above(:end_heading, "20 2/3")
  expect axis.locate(figure("9.5")) == :on(0)
  expect axis.locate(figure("62/3")) == :on(2)
  expect axis.locate(figure("9.49")) fails :too_low("span", figure("9.49"), figure("9.5"))
  expect axis.locate(figure("20.67")) fails :too_high("span", figure("20.67"), figure("62/3"))
}

test "a limit may be the end heading itself" {
  axis = uneven_axis(:exact).allow_below(:end_heading, "10").allow_above(:end_heading, "20")
  expect axis.locate(figure("9.99")) fails :too_low(_, _, _)
  expect axis.locate(figure("20.01")) fails :too_high(_, _, _)
}
