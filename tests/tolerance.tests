// Axes that read a near miss as its heading.
import smallprint { Axis, Beyond, Chart, CountedAmount, Draft, Footnote, Policy }
import ./helpers { figure, figure_at, reading_at }
import ./sample_charts { joists, load_axis, loaded_joists, spacing_axis, tolerant_spacing }

fn falling_spacing(policy: Policy) -> Axis {
  Axis.numbered("spacing", policy, ["610", "488", "406", "305"])
}

// Returns the mistake as it's printed, or none if the tolerance is accepted.
fn mistake(axis: Axis, tolerance: Str) -> Text? {
  _ = axis.with_tolerance(tolerance) catch why { return "{why}" }
  none
}

test "a labeled axis has no tolerance, and that's its first mistake" {
  expect mistake(Axis.labeled("zone", ["A", "B"]), each("0.5", "0", "0,5", "-0.1", "41"))
    == "zone has labels, so nothing is above or below them"
}

test "a tolerance is a number from 0 to less than half of the smallest gap" {
  axis = each(spacing_axis(:next_higher), falling_spacing(:next_higher))
  expect mistake(axis, "0,5") == `"0,5" isn't a number`
  expect mistake(axis, "-0.1") == "the tolerance of spacing can't be below 0"
  expect mistake(axis, "41")
    == "the tolerance of spacing has to be less than half of its smallest gap"
  expect mistake(axis, each("0", "-0", "1/2", "40.9", "40 999/1000", "4e1")) is none
}

test "the smallest gap can be at either end" {
  headings = each(["0", "1/3", "5", "9"], ["-9", "-5", "-1/3", "0"])
  axis = Axis.numbered("x", :exact, headings)
  expect axis.with_tolerance("1/6") fails :tolerance_too_large("x")
  expect mistake(axis, "0.1666") is none
}

test "an axis with one heading has no gap to limit its tolerance" {
  axis = Axis.numbered("x", :exact, ["1"])
  expect mistake(axis, "1e9") is none
  expect axis.with_tolerance("-1") fails :tolerance_below_zero("x")
}

test "next higher stays on a heading as far as the tolerance, and no further" {
  draft = joists(tolerant_spacing(:next_higher))
  expect reading_at(draft, "spacing", "406.4") == "4.9\n  [406] is 4.9"
  expect figure_at(draft, "spacing", "406.5") == "4.9"
  expect figure_at(draft, "spacing", "406.501") == "4.6"
}

test "an axis starts with a tolerance of 0" {
  axis = spacing_axis(:next_higher)
  expect figure_at(joists(each(axis, axis.with_tolerance("0"))), "spacing", "406.4") == "4.6"
}

test "next lower goes up to a near heading, however the axis is written" {
  axis = each(spacing_axis(:next_lower), falling_spacing(:next_lower))
  draft = joists(axis.with_tolerance(each("0.5", "1/2")))
  expect figure_at(draft, "spacing", each("487.68", "487.5")) == "4.6"
  expect figure_at(draft, "spacing", "487.4") == "4.9"
  expect figure_at(draft, "spacing", "609.6") == "4.2"
}

test "an exact axis takes a near miss on either side, and refuses the rest" {
  draft = joists(tolerant_spacing(:exact))
  expect figure_at(draft, "spacing", each("405.5", "406.4")) == "4.9"
  expect reading_at(draft, "spacing", "407")
    == "spacing has to be on a heading, and 407 is between 406 and 488"
}

test "a near miss isn't interpolated, and other values measure from the headings themselves" {
  draft = joists(tolerant_spacing(:interpolated))
  expect reading_at(draft, "spacing", "406.4") == "4.9\n  [406] is 4.9"
  expect Chart(draft).read([("spacing", "406.4")]).cells.map(cell => cell.weight) == [figure("1")]
  expect reading_at(draft, "spacing", "406.82")
    == "4.897\n  [406] is 4.9, with weight 0.99\n  [488] is 4.6, with weight 0.01"
}

test "a near miss needs its own cell, and not the blank beside it" {
  draft = joists(tolerant_spacing(:interpolated), at_488: "-")
  expect figure_at(draft, "spacing", "406.4") == "4.9"
  expect reading_at(draft, "spacing", each("407", "487.68")) == "the cell [488] is blank"
}

test "a note's conditions go by the value that was given" {
  var draft = joists(tolerant_spacing(:next_higher))
  draft.footnote([:heading("spacing", "406")], Footnote {
    mark: "a",
    text: "Take 90%.",
    effect: :multiply("0.9"),
  })

  draft.general_note(Footnote {
    mark: "1",
    text: "Take off 0.1 above 406.",
    effect: :add("-0.1"),
    when: [:above("spacing", "406")],
  })

  expect figure_at(draft, "spacing", "406") == "4.41"
  expect figure_at(draft, "spacing", "406.4") == "4.31"
}

test "a note counts the value that was given" {
  var draft = joists(tolerant_spacing(:next_higher))
  per_mm = CountedAmount {
    start: "0",
    rate: "1",
    counting: "spacing",
    threshold: :over("400"),
    step: "1",
    part: :in_proportion,
  }

  draft.general_note(Footnote { mark: "1", text: "Add 1 per mm.", effect: :counted(:add, per_mm) })
  reading = Chart(draft).read([("spacing", "406.4")])
  expect reading.notes[0].tally?.count == figure("6.4")
  expect reading.figure == figure("11.3")
}

test "a tolerance belongs to its own axis" {
  draft = loaded_joists(load_axis(:interpolated), tolerant_spacing(:next_higher))
  reading = Chart(draft).read([("load", "1.25"), ("spacing", "406.4")])
  expect "{reading}"
    == "4.65\n  [1, 406] is 4.9, with weight 0.75\n  [2, 406] is 3.9, with weight 0.25"
}

test "giving another tolerance replaces the first" {
  wide = spacing_axis(:next_higher).with_tolerance("40.9")
  expect figure_at(joists(wide), "spacing", "446.9") == "4.9"
  expect figure_at(joists(wide), "spacing", "447") == "4.6"
  expect figure_at(joists(wide.with_tolerance("0.5")), "spacing", "407") == "4.6"
  expect figure_at(joists(wide.with_tolerance("0")), "spacing", "406.4") == "4.6"
}

test "a tolerance doesn't open an end" {
  draft = joists(tolerant_spacing(each(Policy.all)))
  expect reading_at(draft, "spacing", "304.8")
    == "spacing is 304.8, and the chart only goes down to 305"
  expect reading_at(draft, "spacing", "610.3")
    == "spacing is 610.3, and the chart only goes up to 610"
}

test "past an open end, a near miss is read at the end heading, but only up to the limit" {
  beyond = each(Beyond.all)
  draft = joists(
    tolerant_spacing(:interpolated).allow_below(beyond, "304.8").allow_above(beyond, "610.3")
  )
  expect reading_at(draft, "spacing", "304.8") == "5.4\n  [305] is 5.4"
  expect reading_at(draft, "spacing", "610.3") == "4.2\n  [610] is 4.2"
  expect reading_at(draft, "spacing", "304.7")
    == "spacing is 304.7, and the chart only goes down to 304.8"
  expect reading_at(draft, "spacing", "610.4")
    == "spacing is 610.4, and the chart only goes up to 610.3"
}

test "extrapolation begins past the tolerance, and measures from the headings themselves" {
  axis = spacing_axis(:interpolated).allow_below(:extrapolated).allow_above(:extrapolated)
  draft = joists(axis.with_tolerance("0.5"))
  expect figure_at(draft, "spacing", "304.5") == "5.4"
  expect figure_at(draft, "spacing", "303.99") == "5.405"
  expect figure_at(draft, "spacing", "610.5") == "4.2"
  expect figure_at(draft, "spacing", "610.61") == "4.198"
}

test "a computed float can miss a heading, unless there's a tolerance" {
  axis = Axis.numbered("spacing", :next_higher, ["0.3", "5"])
  var plain = Draft([axis]), forgiving = Draft([axis.with_tolerance("1e-9")])
  plain.row([], ["1", "2"])
  forgiving.row([], ["1", "2"])
  expect figure_at(plain, "spacing", "{0.1 + 0.2}") == "2"
  expect figure_at(forgiving, "spacing", "{0.1 + 0.2}") == "1"
}
