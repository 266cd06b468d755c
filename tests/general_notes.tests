// Notes on the whole chart.
import smallprint { Axis, Chart, Draft, Effect, Fact, Footnote, Reading }
import ./helpers { figure, figure_at, note }
import ./sample_charts { dry, endless_span, spans, wet }

fn rate_draft() -> Draft {
  var draft = Draft(
    [Axis.numbered("kg", :interpolated, ["10", "20", "30"])],
    [Fact.choice("fragile", ["yes", "no"])],
  )
  draft.row([], ["100", "200", "-"])
  draft
}

fn read(notes: [Footnote], point: [(Text, Text)]) -> Reading {
  var draft = rate_draft()
  for note in notes { draft.general_note(note) }
  Chart(draft).read(point)
}

fn halfway_with(effect: Effect) -> Text { "{read([note("a", effect)], [("kg", "15")]).figure}" }

test halfway_with {
  :add("-2.5")     => "147.5"
  :multiply("2/3") => "100"
  :replace("7")    => "7"
  :raise_to("160") => "160"
  :raise_to("140") => "150"
  :cap_at("140")   => "140"
  :cap_at("160")   => "150"
  :remark          => "150"
}

test "notes apply in the order that they were entered, and each is listed" {
  reading = read([note("b", :add("10")), note("a", :multiply("2"))], [("kg", "10")])
  expect reading.figure == figure("220") and reading.cells[0].figure == figure("100")
  expect reading.notes.map(used => "{used.mark}: {used.before} to {used.after}").join(", ")
    == "b: 100 to 110, a: 110 to 220"
}

test "each note is listed with its own text" {
  notes = List.filled_by(5, at => Footnote { mark: "{at}", text: "term {at}", effect: :remark })
  expect read(notes, [("kg", "10")]).notes.map(used => used.text) == notes.map(each => each.text)
}

test "a note applies only under its conditions, and isn't skipped for want of a fact" {
  notes = [
    Footnote { ..note("a", :add("5")), when: [:equals("fragile", "yes"), :above("kg", "12")] },
  ]
  expect read(notes, [("kg", "15"), ("fragile", "yes")]).figure == figure("155")
  expect read(notes, [("kg", "15"), ("fragile", "no")]).notes.is_empty()
  expect read(notes, [("kg", "12")]).figure == figure("120")
  expect read(notes, [("kg", "15")]) fails :missing_fact("fragile", "a")
  expect read(notes, [("kg", "15"), ("fragile", "Yes")]) fails :unknown_value("fragile", "Yes")
}

test "a bad fact is refused though no note needs it" {
  expect figure_at(spans(endless_span()), "span", "20", [("service", "damp")])
    == `"damp" isn't a value for service`
}

test "a note asks for a fact even if its conditions cover all of that fact's values" {
  var draft = spans(endless_span())
  draft.general_note(Footnote {
    ..note("1", :remark),
    when_any: [:equals("service", "dry"), :equals("service", "wet")],
  })

  expect figure_at(draft, "span", "20", each(dry, wet)) == "9"
  expect figure_at(draft, "span", "20") == "note 1 depends on service, which isn't given"
}

test "a note can forbid a reading, and a later one can't undo that" {
  expect read([note("a", :forbid), note("b", :replace("1"))], [("kg", "10")]) fails :forbidden(
    "a",
    "see terms",
    [],
  )
}

test "a replacement doesn't fill a blank or open an end" {
  expect read([note("a", :replace("1"))], [("kg", "25")]) fails :blank(["30"], "")
  expect read([note("a", :replace("1"))], [("kg", "31")]) fails :too_high("kg", _, _)
}

test "an extrapolated figure can fall below 0, unless a note raises it" {
  var draft = spans(endless_span())
  expect figure_at(draft, "span", "100") == "-11"
  draft.general_note(note("1", :raise_to("0")))
  expect figure_at(draft, "span", "100") == "0"
}

test "a note doesn't change a chart that was already made from its draft" {
  var draft = spans(endless_span())
  earlier = Chart(draft)
  draft.general_note(note("1", :add("1")))
  expect earlier.read([("span", "20")]).figure == figure("9")
  expect Chart(draft).read([("span", "20")]).figure == figure("10")
}

test "a miscopied note is refused, and leaves its mark free" {
  var draft = rate_draft()
  expect draft.general_note(note("a", :add("5%"))) fails :not_a_number("5%")
  draft.general_note(note("a", :add("5")))
  expect draft.general_note(note("a", :add("5"))) fails :repeated_mark("a")
  expect Chart(draft).read([("kg", "10")]).figure == figure("105")
}

test "a note that changes nothing is still printed" {
  expect "{read([note("a", :remark)], [("kg", "10")])}" == "100\n  [10] is 100\n  note a: see terms"
}
