import ../tests/helpers { figure }
import ../tests/sample_charts { per_kg }

fn counter_for(entered: CountedAmount) -> Counter {
  inputs = [Input.number("kg"), Input.choice("zone", ["A", "B"])]
  Counter(entered, "a", Map.of(inputs, input => (input.name, input)))
}

// The count with a part worth a whole step, nothing, and its proportion.
fn counts(threshold: Threshold, step: Str, end: Text?, value: Str) -> Text {
  parts: List<PartStep> = [:whole_step, :nothing, :in_proportion]
  counters = parts.map(part => counter_for(CountedAmount { ..per_kg, threshold, step, part, end }))
  counters.map(counter => "{counter.tally(figure(value)).count}").join(" ")
}

test counts {
  :over("30"), "1", none, "42.3"   => "13 12 12.3"
  :over("30"), "1", none, "30"     => "0 0 0"
  :over("30"), "1", none, "-42.3"  => "0 0 0"
  :over("30"), "0.1", none, "30.3" => "3 3 3"
  :over("30"), "3", "50", "49"     => "7 6 19/3"
  :over("30"), "3", "50", "50"     => "7 6 20/3"
  :over("30"), "3", "50", "1e30"   => "7 6 20/3"
  :over("-5"), "1 1/2", "-1", "-3" => "2 1 4/3"
  :under("35"), "3", none, "25"    => "4 3 10/3"
  :under("35"), "3", none, "35"    => "0 0 0"
  :under("35"), "3", "29", "36"    => "0 0 0"
  :under("35"), "3", "29", "25"    => "2 2 2"
  :under("0"), "2", "-9", "-5"     => "3 2 2.5"
}

test "the smallest part of a step is still a part" {
  counter = counter_for(CountedAmount { ..per_kg, threshold: :over("0"), step: "1e5000" })
  expect counter.tally(figure("1e-5000")).count == Figure.of(1)
}

test "the amount is the start plus the rate times the count, whatever their signs" {
  (start, rate) = (each(-7, 0, 2), each(-3, 0, 5))
  counter = counter_for(CountedAmount { ..per_kg, start: "{start}", rate: "{rate}" })
  expect counter.tally(figure("42.3"))
    == Tally { count: Figure.of(13), amount: Figure.of(start + rate * 13) }
}

test "each miscopied number is named" {
  entered = each(
    CountedAmount { ..per_kg, start: "1,20" },
    CountedAmount { ..per_kg, rate: "1,20" },
    CountedAmount { ..per_kg, threshold: :over("1,20") },
    CountedAmount { ..per_kg, threshold: :under("1,20") },
    CountedAmount { ..per_kg, step: "1,20" },
    CountedAmount { ..per_kg, end: "1,20" },
  )
  expect counter_for(entered) fails :not_a_number("1,20")
}

test "the name is checked first, then the numbers, the step and the end" {
  bad_end = CountedAmount { ..per_kg, threshold: :under("30"), end: "30.0" }
  bad_step = CountedAmount { ..bad_end, step: "-0" }
  bad_rate = CountedAmount { ..bad_step, rate: "" }
  expect counter_for(CountedAmount { ..bad_rate, counting: "Kg" }) fails :undeclared_name("Kg")
  expect counter_for(CountedAmount { ..bad_rate, counting: "zone" }) fails :not_numbered("zone")
  expect counter_for(bad_rate) fails :not_a_number("")
  expect counter_for(bad_step) fails :step_not_above_zero("a")
  expect counter_for(bad_end) fails :end_not_past_threshold("a")
}
