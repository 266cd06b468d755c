// Axes that read a near miss as its heading.
import smallprint { Axis, Beyond, Chart, CountedAmount, Draft, Footnote, Policy }
import ./helpers { figure }

fn spacing(policy: Policy) -> Axis {
  Axis.numbered("spacing", policy, ["305", "406", "488", "610"])
}

fn falling_spacing(policy: Policy) -> Axis {
  Axis.numbered("spacing", policy, ["610", "488", "406", "305"])
}

// Returns the mistake as it's printed, or none if the tolerance is accepted.
fn mistake(axis: Axis, tolerance: Str) -> Text? {
  _ = axis.with_tolerance(tolerance) catch why { return "{why}" }
  none
}

test "a labeled axis has no tolerance, and that's its first mistake" {
  expect mistake(Axis.labeled("zone", ["A", "B"]), each("0.5", "0", "0,5", "-0.1", "41"))
    == "zone has labels, so nothing is above or below them"
}

test "a tolerance is a number from 0 to less than half of the smallest gap" {
  axis = each(spacing(:next_higher), falling_spacing(:next_higher))
  expect mistake(axis, "0,5") == `"0,5" isn't a number`
  expect mistake(axis, "-0.1") == "the tolerance of spacing can't be below 0"
  expect mistake(axis, "41")
    == "the tolerance of spacing has to be less than half of its smallest gap"
  expect mistake(axis, each("0", "-0", "1/2", "40.9", "40 999/1000", "4e1")) is none
}

test "the smallest gap can be at either end" {
  headings = each(["0", "1/3", "5", "9"], ["-9", "-5", "-1/3", "0"])
  axis = Axis.numbered("x", :exact, headings)
  expect axis.with_tolerance("1/6") fails :tolerance_too_large("x")
  expect mistake(axis, "0.1666") is none
}

test "an axis with one heading has no gap to limit its tolerance" {
  axis = Axis.numbered("x", :exact, ["1"])
  expect mistake(axis, "1e9") is none
  expect axis.with_tolerance("-1") fails :tolerance_below_zero("x")
}

fn tolerant(policy: Policy) -> Axis { spacing(policy).with_tolerance("0.5") }

fn joists(axis: Axis, at_488: Str = "4.6") -> Draft {
  var draft = Draft([axis])
  draft.cell(["305"], "5.4")
  draft.cell(["406"], "4.9")
  draft.cell(["488"], at_488)
  draft.cell(["610"], "4.2")
  draft
}

// Returns the reading or the refusal, as it's printed.
fn answer(draft: Draft, value: Str) -> Text {
  reading = Chart(draft).read([("spacing", value)]) catch why { return "{why}" }
  "{reading}"
}

fn span(draft: Draft, value: Str) -> Text { "{Chart(draft).read([("spacing", value)]).figure}" }

test "next higher stays on a heading as far as the tolerance, and no further" {
  draft = joists(tolerant(:next_higher))
  expect answer(draft, "406.4") == "4.9\n  [406] is 4.9"
  expect span(draft, "406.5") == "4.9"
  expect span(draft, "406.501") == "4.6"
}

test "an axis starts with a tolerance of 0" {
  axis = spacing(:next_higher)
  expect span(joists(each(axis, axis.with_tolerance("0"))), "406.4") == "4.6"
}

test "next lower goes up to a near heading, however the axis is written" {
  axis = each(spacing(:next_lower), falling_spacing(:next_lower))
  draft = joists(axis.with_tolerance(each("0.5", "1/2")))
  expect span(draft, each("487.68", "487.5")) == "4.6"
  expect span(draft, "487.4") == "4.9"
  expect span(draft, "609.6") == "4.2"
}

test "an exact axis takes a near miss on either side, and refuses the rest" {
  draft = joists(tolerant(:exact))
  expect span(draft, each("405.5", "406.4")) == "4.9"
  expect answer(draft, "407") == "spacing has to be on a heading, and 407 is between 406 and 488"
}

test "a near miss isn't interpolated, and other values measure from the headings themselves" {
  draft = joists(tolerant(:interpolated))
  expect answer(draft, "406.4") == "4.9\n  [406] is 4.9"
  expect Chart(draft).read([("spacing", "406.4")]).cells.map(cell => cell.weight) == [figure("1")]
  expect answer(draft, "406.82")
    == "4.897\n  [406] is 4.9, with weight 0.99\n  [488] is 4.6, with weight 0.01"
}

test "a near miss needs its own cell, and not the blank beside it" {
  draft = joists(tolerant(:interpolated), at_488: "-")
  expect span(draft, "406.4") == "4.9"
  expect answer(draft, each("407", "487.68")) == "the cell [488] is blank"
}

test "a note's conditions go by the value that was given" {
  var draft = joists(tolerant(:next_higher))
  draft.footnote([:heading("spacing", "406")], Footnote {
    mark: "a",
    text: "Take 90%.",
    effect: :multiply("0.9"),
  })

  draft.general_note(Footnote {
    mark: "1",
    text: "Take off 0.1 above 406.",
    effect: :add("-0.1"),
    when: [:above("spacing", "406")],
  })

  expect span(draft, "406") == "4.41"
  expect span(draft, "406.4") == "4.31"
}

test "a note counts the value that was given" {
  var draft = joists(tolerant(:next_higher))
  per_mm = CountedAmount {
    start: "0",
    rate: "1",
    counting: "spacing",
    threshold: :over("400"),
    step: "1",
    part: :in_proportion,
  }

  draft.general_note(Footnote { mark: "1", text: "Add 1 per mm.", effect: :counted(:add, per_mm) })
  reading = Chart(draft).read([("spacing", "406.4")])
  expect reading.notes[0].tally?.count == figure("6.4")
  expect reading.figure == figure("11.3")
}

test "a tolerance belongs to its own axis" {
  var draft = Draft([Axis.numbered("load", :interpolated, ["1", "2"]), tolerant(:next_higher)])
  draft.row(["1"], ["5.4", "4.9", "4.6", "4.2"])
  draft.row(["2"], ["4.4", "3.9", "3.6", "3.2"])
  reading = Chart(draft).read([("load", "1.25"), ("spacing", "406.4")])
  expect "{reading}"
    == "4.65\n  [1, 406] is 4.9, with weight 0.75\n  [2, 406] is 3.9, with weight 0.25"
}

test "giving another tolerance replaces the first" {
  wide = spacing(:next_higher).with_tolerance("40.9")
  expect span(joists(wide), "446.9") == "4.9"
  expect span(joists(wide), "447") == "4.6"
  expect span(joists(wide.with_tolerance("0.5")), "407") == "4.6"
  expect span(joists(wide.with_tolerance("0")), "406.4") == "4.6"
}

test "a tolerance doesn't open an end" {
  draft = joists(tolerant(each(Policy.all)))
  expect answer(draft, "304.8") == "spacing is 304.8, and the chart only goes down to 305"
  expect answer(draft, "610.3") == "spacing is 610.3, and the chart only goes up to 610"
}

test "past an open end, a near miss is read at the end heading, but only up to the limit" {
  beyond = each(Beyond.all)
  draft = joists(tolerant(:interpolated).allow_below(beyond, "304.8").allow_above(beyond, "610.3"))
  expect answer(draft, "304.8") == "5.4\n  [305] is 5.4"
  expect answer(draft, "610.3") == "4.2\n  [610] is 4.2"
  expect answer(draft, "304.7") == "spacing is 304.7, and the chart only goes down to 304.8"
  expect answer(draft, "610.4") == "spacing is 610.4, and the chart only goes up to 610.3"
}

test "extrapolation begins past the tolerance, and measures from the headings themselves" {
  axis = spacing(:interpolated).allow_below(:extrapolated).allow_above(:extrapolated)
  draft = joists(axis.with_tolerance("0.5"))
  expect span(draft, "304.5") == "5.4"
  expect span(draft, "303.99") == "5.405"
  expect span(draft, "610.5") == "4.2"
  expect span(draft, "610.61") == "4.198"
}

fn forbidden_at_406(policy: Policy) -> Draft {
  var draft = joists(tolerant(policy))
  draft.footnote([:cell(["406"])], Footnote {
    mark: "a",
    text: "Not at 406.",
    effect: :forbid,
    when: [:equals("spacing", "406")],
  })

  draft
}

test "every axis asks whether a near miss's cell is forbidden at its own heading" {
  expect answer(forbidden_at_406(each(Policy.all)), "406.4")
    == "note a forbids the cell [406]: Not at 406."
}

test "a computed float can miss a heading, unless there's a tolerance" {
  axis = Axis.numbered("spacing", :next_higher, ["0.3", "5"])
  var plain = Draft([axis]), forgiving = Draft([axis.with_tolerance("1e-9")])
  plain.row([], ["1", "2"])
  forgiving.row([], ["1", "2"])
  expect span(plain, "{0.1 + 0.2}") == "2"
  expect span(forgiving, "{0.1 + 0.2}") == "1"
}
