// Notes whose amount is counted from the point.
import smallprint { Axis, Chart, CountedAmount, Draft, Fact, Footnote, Operation, PartStep }
import smallprint { Reading, Tally }
import ./helpers { figure, note, reading_at }
import ./sample_charts { per_kg }

fn tally(count: Str, amount: Str) -> Frozen<Tally> {
  Frozen.of(Tally { count: figure(count), amount: figure(amount) })
}

fn parcel_draft() -> Draft {
  kg = Axis.numbered("kg", :next_higher, ["1", "5", "30"])
  var draft = Draft([
    kg.allow_below(:end_heading, "0").allow_above(:end_heading, "70"),
    Axis.labeled("zone", ["A", "B"]),
  ])
  draft.row(["1"], ["5", "7"])
  draft.row(["5"], ["8", "11"])
  draft.row(["30"], ["24", "33"])
  draft
}

const surcharge_text = "Add 1.20 for each kg or part over 30."

fn surcharge(amount: CountedAmount) -> Footnote {
  Footnote { mark: "a", text: surcharge_text, effect: :counted(:add, amount) }
}

fn expect_surcharged(draft: Draft) {
  line = "\n    note a: {surcharge_text}"
  (kg, expected) = each<(Text, Text)>(
    ("42.3", "39.6\n  [30, A] is 24{line} (count 13, amount 15.6, 24 becomes 39.6)"),
    ("31", "25.2\n  [30, A] is 24{line} (count 1, amount 1.2, 24 becomes 25.2)"),
    ("31.001", "26.4\n  [30, A] is 24{line} (count 2, amount 2.4, 24 becomes 26.4)"),
    ("30", "24\n  [30, A] is 24{line} (count 0, amount 0)"),
    ("4", "8\n  [5, A] is 8{line} (count 0, amount 0)"),
    ("70.1", "kg is 70.1, and the chart only goes up to 70"),
  )
  expect reading_at(draft, "kg", kg, [("zone", "A")]) == expected
  expect reading_at(draft, "kg", "42.3", [("zone", "B")]) == "33\n  [30, B] is 33"
}

test "a marked note counts the point's own value, and is listed even with a count of 0" {
  var draft = parcel_draft()
  draft.footnote([:heading("zone", "A")], surcharge(per_kg))
  expect_surcharged(draft)
}

fn count_and_figure(kg: Str, step: Str, part: PartStep) -> Text {
  var draft = parcel_draft()
  draft.footnote([:heading("zone", "A")], surcharge(CountedAmount { ..per_kg, step, part }))
  reading = Chart(draft).read([("kg", kg), ("zone", "A")])
  counted = reading.cells[0].notes[0].tally else panic("the note is counted")
  "{counted.count} {reading.figure}"
}

test count_and_figure {
  "42.3", "1", :nothing         => "12 38.4"
  "42.3", "1", :in_proportion   => "12.3 38.76"
  "42.3", "0.5", :whole_step    => "25 54"
  "30.3", "0.1", :whole_step    => "3 27.6"
  "30.3", "0.1", :nothing       => "3 27.6"
  "30.3", "0.1", :in_proportion => "3 27.6"
}

test "a tier stops counting at its end" {
  (step, first, total) = each(("1", tally("20", "24"), "62.4"), ("3", tally("7", "8.4"), "46.8"))
  var draft = parcel_draft()
  draft.general_note(note("1", :counted(:add, CountedAmount { ..per_kg, step, end: "50" })))
  draft.general_note(note("2", :counted(:add, CountedAmount {
    ..per_kg,
    rate: "0.90",
    threshold: :over("50"),
  })))

  reading = Chart(draft).read([("kg", "55.5"), ("zone", "B")])
  expect reading.figure == figure(total)
  expect reading.notes[0].tally == first and reading.notes[1].tally == tally("6", "5.4")
}

test "a counted note takes its turn among fixed ones, which have no count" {
  var draft = parcel_draft()
  draft.general_note(Footnote { mark: "1", text: "Halve it.", effect: :multiply("1/2") })
  draft.general_note(surcharge(per_kg))
  draft.general_note(Footnote { mark: "2", text: "Ask first.", effect: :remark })
  reading = Chart(draft).read([("kg", "32"), ("zone", "A")])
  expect reading.figure == figure("14.4")
  expect reading.notes.map(used => used.tally) == [none, tally("2", "2.4"), none]
}

test "a miscopied count is refused, and leaves its mark free" {
  var draft = parcel_draft()
  bad_step = "the step of note a has to be above 0"
  bad_end = "the count of note a has to end past its threshold"
  no_step = surcharge(CountedAmount { ..per_kg, step: "0" })
  miscopied: List<(Footnote, Text)> = [
    (surcharge(CountedAmount { ..per_kg, rate: "1,20" }), `"1,20" isn't a number`),
    (
      surcharge(CountedAmount { ..per_kg, counting: "weight" }),
      `the chart has no axis or fact named "weight"`,
    ),
    (
      surcharge(CountedAmount { ..per_kg, counting: "zone" }),
      "zone has labels, so nothing is above or below them",
    ),
    (no_step, bad_step),
    (surcharge(CountedAmount { ..per_kg, step: "-1" }), bad_step),
    (Footnote { ..no_step, when: [:below("kg", "1"), :above("kg", "5")] }, bad_step),
    (Footnote { ..no_step, when: [:below("weight", "1")] }, bad_step),
    (surcharge(CountedAmount { ..per_kg, end: "30" }), bad_end),
    (surcharge(CountedAmount { ..per_kg, end: "20" }), bad_end),
    (surcharge(CountedAmount { ..per_kg, threshold: :under("30"), end: "40" }), bad_end),
  ]
  for (footnote, message) in miscopied {
    expect draft.footnote([:heading("zone", "A")], footnote) fails mistake
      and "{mistake}" == message
    expect draft.general_note(footnote) fails mistake and "{mistake}" == message
  }

  draft.footnote([:heading("zone", "A")], surcharge(per_kg))
  expect_surcharged(draft)
}

test "whether a counted note can apply goes by its conditions alone" {
  var draft = parcel_draft()
  light = Footnote { ..surcharge(per_kg), when: [:below("kg", "1")] }
  expect draft.general_note(Footnote {
    ..light,
    when_any: [:above("kg", "5")],
  }) fails :never_applies("a")

  draft.general_note(light)
}

fn generator_draft() -> Draft {
  var draft = Draft(
    [Axis.numbered("temp", :interpolated, ["20", "40"])],
    [Fact.number("altitude"), Fact.choice("engine", ["plain", "turbo"])],
  )
  draft.row([], ["100", "90"])
  draft
}

const derating = CountedAmount {
  start: "1",
  rate: "-0.01",
  counting: "altitude",
  threshold: :over("1000"),
  step: "100",
  part: :in_proportion,
}

test "a note asks for its conditions' facts, and then for the one that it counts" {
  var draft = generator_draft()
  draft.general_note(Footnote {
    ..note("1", :counted(:multiply, derating)),
    when: [:equals("engine", "plain")],
  })

  cells = "\n  [20] is 100, with weight 0.75\n  [40] is 90, with weight 0.25"
  expect reading_at(draft, "temp", "25", [("engine", "plain"), ("altitude", "1850")])
    == "89.2125{cells}\n  note 1: see terms (count 8.5, amount 0.915, 97.5 becomes 89.2125)"
  expect reading_at(draft, "temp", "25", [("engine", "turbo")]) == "97.5{cells}"
  expect reading_at(draft, "temp", "25", [("engine", "plain")])
    == "note 1 depends on altitude, which isn't given"
  expect reading_at(draft, "temp", "25") == "note 1 depends on engine, which isn't given"
}

test "a note on a cell that's used needs its fact, even if the count couldn't matter" {
  var draft = generator_draft()
  draft.footnote([:cell(["20"])], note("c", :counted(:multiply, CountedAmount {
    ..derating,
    rate: "0",
  })))

  draft.general_note(note("1", :replace("7")))
  expect Chart(draft).read([("temp", each("20", "39.9"))]) fails :missing_fact("altitude", "c")
  expect Chart(draft).read([("temp", "40")]).figure == figure("7")
}

fn read_with_cold_bonus(temp: Str, end: Text? = none) -> Reading {
  var draft = generator_draft()
  draft.footnote([:cell(["20"])], note("c", :counted(:add, CountedAmount {
    start: "2",
    rate: "1",
    counting: "temp",
    threshold: :under("35"),
    step: "3",
    part: :in_proportion,
    end,
  })))

  Chart(draft).read([("temp", temp)])
}

test "a note on an interpolated cell counts the point's value, and not the cell's heading" {
  expect "{read_with_cold_bonus("25")}" == """
    101.5
      [20] is 100, with weight 0.75
        note c: see terms (count 10/3, amount 16/3, 100 becomes 316/3)
      [40] is 90, with weight 0.25
    """
  warm = read_with_cold_bonus("36")
  expect warm.figure == figure("92.4") and warm.cells[0].notes[0].tally == tally("0", "2")
  expect "{read_with_cold_bonus("40")}" == "90\n  [40] is 90"
  ended = read_with_cold_bonus("25", "29")
  expect ended.figure == figure("100.5") and ended.cells[0].notes[0].tally == tally("2", "4")
}

// The rates are per 100 lb, and note 2 does its operation with 50 plus 0.5 for each mile.
fn read_freight(operation: Operation, lb: Str) -> Reading {
  var draft = Draft(
    [Axis.numbered("lb", :next_lower, ["0", "500"]).allow_above(:end_heading)],
    [Fact.number("miles")],
  )
  draft.row([], ["30", "24"])
  draft.general_note(note("1", :counted(:multiply, CountedAmount {
    start: "0",
    rate: "1",
    counting: "lb",
    threshold: :over("0"),
    step: "100",
    part: :in_proportion,
  })))

  draft.general_note(note("2", :counted(operation, CountedAmount {
    start: "50",
    rate: "0.5",
    counting: "miles",
    threshold: :over("0"),
    step: "1",
    part: :whole_step,
  })))

  Chart(draft).read([("lb", lb), ("miles", "100")])
}

fn freight(operation: Operation, lb: Str) -> Text { "{read_freight(operation, lb).figure}" }

test freight {
  :raise_to, "120" => "100"
  :raise_to, "650" => "156"
  :cap_at, "120"   => "36"
  :cap_at, "650"   => "100"
  :replace, "120"  => "100"
  :replace, "650"  => "100"
}

test "a counted note that changes nothing still shows its count and amount" {
  expect "{read_freight(:raise_to, "650")}".ends_with("note 2: see terms (count 100, amount 100)")
}

test "a huge count is exact" {
  expect read_freight(:raise_to, "1e30").figure == figure("24e28")
}
