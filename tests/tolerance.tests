// Axes that read a near miss as its heading.
import smallprint { Axis, Policy }

fn spacing(policy: Policy) -> Axis {
  Axis.numbered("spacing", policy, ["305", "406", "488", "610"])
}

fn falling_spacing(policy: Policy) -> Axis {
  Axis.numbered("spacing", policy, ["610", "488", "406", "305"])
}

// Returns the mistake as it's printed, or none if the tolerance is accepted.
fn mistake(axis: Axis, tolerance: Str) -> Text? {
  _ = axis.with_tolerance(tolerance) catch why { return "{why}" }
  none
}

test "a labeled axis has no tolerance, and that's its first mistake" {
  expect mistake(Axis.labeled("zone", ["A", "B"]), each("0.5", "0", "0,5", "-0.1", "41"))
    == "zone has labels, so nothing is above or below them"
}

test "a tolerance is a number from 0 to less than half of the smallest gap" {
  axis = each(spacing(:next_higher), falling_spacing(:next_higher))
  expect mistake(axis, "0,5") == `"0,5" isn't a number`
  expect mistake(axis, "-0.1") == "the tolerance of spacing can't be below 0"
  expect mistake(axis, "41")
    == "the tolerance of spacing has to be less than half of its smallest gap"
  expect mistake(axis, each("0", "-0", "1/2", "40.9", "40 999/1000", "4e1")) is none
}

test "the smallest gap can be at either end" {
  headings = each(["0", "1/3", "5", "9"], ["-9", "-5", "-1/3", "0"])
  axis = Axis.numbered("x", :exact, headings)
  expect axis.with_tolerance("1/6") fails :tolerance_too_large("x")
  expect mistake(axis, "0.1666") is none
}

test "an axis with one heading has no gap to limit its tolerance" {
  axis = Axis.numbered("x", :exact, ["1"])
  expect mistake(axis, "1e9") is none
  expect axis.with_tolerance("-1") fails :tolerance_below_zero("x")
}
