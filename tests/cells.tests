// Entering cells and reading them, as a user of the package does.
import smallprint { Axis, Chart, Draft, Fact, Footnote, Policy, Reading }
import ./helpers { figure }

fn empty_draft(load: Policy = :interpolated, span: Policy = :interpolated) -> Draft {
  Draft([Axis.numbered("load", load, ["10", "20"]), Axis.numbered("span", span, ["3", "6.0", "9"])])
}

fn beams(load: Policy = :interpolated, span: Policy = :interpolated) -> Chart {
  var draft = empty_draft(load, span)
  draft.row(["10"], ["100", "70", "40"])
  draft.row(["20"], ["80", "30", "-"])
  Chart(draft)
}

fn read(chart: Chart, load: Str, span: Str) -> Reading {
  chart.read([("span", span), ("load", load)])
}

test "a point on the headings is that cell, even beside a blank" {
  reading = read(beams(each(Policy.all), each(Policy.all)), "20", "6")
  expect reading.figure == figure("30")
  expect reading.cells.size == 1 and reading.cells[0].headings == ["20", "6.0"]
}

test "two interpolated axes draw on four cells" {
  reading = read(beams(), "12.5", "4")
  expect reading.figure == figure("250/3")
  expect reading.cells.map(cell => "{cell.figure} x {cell.weight}").join(", ")
    == "100 x 0.5, 70 x 0.25, 80 x 1/6, 30 x 1/12"
}

test "each axis keeps its own policy" {
  expect read(beams(:next_higher, :interpolated), "11", "4.5").figure == figure("55")
  expect read(beams(:interpolated, :next_lower), "15", "8").figure == figure("50")
  expect read(beams(:next_lower, :exact), "15", "8") fails :between_headings("span", _, _, _)
}

test "a blank stops a reading however little of it is needed" {
  expect read(beams(), "20", "9") fails :blank(["20", "9"], "")
  expect read(beams(), "10.000000000000000000001", "6.000000000000000000001") fails :blank(
    ["20", "9"],
    "",
  )
  expect read(beams(), "10", "7").figure == figure("60")
  expect read(beams(:next_higher, :next_higher), "11", "7") fails :blank(["20", "9"], "")
}

test "extrapolation doesn't draw on a blank either" {
  axis = Axis.numbered("x", :interpolated, ["1", "2", "3", "4"])
  var draft = Draft([axis.allow_below(:extrapolated).allow_above(:extrapolated)])
  draft.row([], ["5", "8", "—", "20"])
  chart = Chart(draft)
  expect chart.read([("x", "-1")]).figure == figure("-1")
  expect chart.read([("x", "5")]) fails :blank(["3"], "")
}

test "a row follows falling headings as they're printed" {
  var draft = Draft([
    Axis.labeled("metal", ["copper"]),
    Axis.numbered("gauge", :interpolated, ["14", "12", "10"]),
  ])
  draft.row(["copper"], ["15", "20", "30"])
  chart = Chart(draft)
  expect chart.read([("metal", "copper"), ("gauge", "14")]).figure == figure("15")
  expect chart.read([("metal", "copper"), ("gauge", "11")]).figure == figure("25")
  expect chart.read([("metal", "Copper"), ("gauge", "11")]) fails :unknown_value("metal", "Copper")
  expect chart.read([("metal", "copper "), ("gauge", "11")]) fails :unknown_value("metal", _)
}

test "a row follows falling headings however many there are" {
  headings = List.filled_by(each(1..8), at => "{20 - at}")
  var draft = Draft([Axis.numbered("gauge", :exact, headings)])
  draft.row([], headings)
  chart = Chart(draft)
  for heading in headings {
    expect chart.read([("gauge", heading)]).figure == figure(heading)
  }
}

test "a badly given point is refused by name" {
  expect beams().read([("load", "10")]) fails :missing_axis("span")
  expect beams().read([("load", "10"), ("spam", "3")]) fails :unknown_name("spam")
  expect beams().read([("load", "10"), ("load", "20")]) fails :given_twice("load")
  expect read(beams(), "ten", "3") fails :unknown_value("load", "ten")
  expect read(beams(), "10", "10") fails :too_high("span", _, _)
}

test "a point's own text is refused first, in the order that it's given" {
  expect beams().read([("spam", "3"), ("load", "ten")]) fails :unknown_name("spam")
  expect beams().read([("load", "ten"), ("spam", "3")]) fails :unknown_value("load", "ten")
  expect beams().read([("load", "99"), ("span", "3"), ("span", "3")]) fails :given_twice("span")
  expect beams().read([("span", "99")]) fails :missing_axis("load")
}

test "only a row can leave a cell for later" {
  var draft = empty_draft()
  expect draft.cell(["10", "3"], "_") fails :not_a_number("_")
  expect draft.merge([:all, :all], "_") fails :not_a_number("_")
  draft.row(["10"], [" _ ", "2", "3"])
  expect Chart(draft) fails :left_out(["10", "3"])
}

test "a chart can't be made until every cell is entered" {
  var draft = empty_draft()
  expect Chart(draft) fails :left_out(["10", "3"])
  draft.row(["10"], ["1", "_", "3"])
  draft.row(["20"], ["4", "5", "_"])
  expect Chart(draft) fails :left_out(["10", "6.0"])
  draft.cell(["10", "6"], "2")
  expect Chart(draft) fails :left_out(["20", "9"])
  draft.cell(["20", "9"], "6")
  expect read(Chart(draft), "10", "6").figure == figure("2")
}

fn binary_digits(number: Size) -> List<Text> {
  List.filled_by(4, place => "{(number >> (3 - place)) & 1}")
}

test "a cell that's left out is found wherever it is among four axes" {
  gap = each(0..16)
  var draft = Draft(["w", "x", "y", "z"].map(name => Axis.labeled(name, ["0", "1"])))
  for at in 0..16 {
    if at != gap { draft.cell(binary_digits(at), "1") }
  }

  missing = binary_digits(gap)
  expect Chart(draft) fails :left_out(missing)
}

test "a chart of 2^70 cells is found to be unfinished at once" {
  axes = List.filled_by(70, at => at).map(at => Axis.labeled("axis {at}", ["no", "yes"]))
  expect Chart(Draft(axes)) fails :left_out(_)
}

test "a miscopied row is refused whole" {
  var draft = empty_draft()
  draft.cell(["10", "9"], "3")
  expect draft.cell(["10", "9"], "3") fails :entered_twice(["10", "9"])
  expect draft.row(["10"], ["1", "2", "3"]) fails :entered_twice(["10", "9"])
  expect draft.row(["10"], ["1", "", "_"]) fails :not_a_number("")
  expect draft.row(["10"], ["1", "2"]) fails :wrong_cell_count(3, 2)
  expect draft.row(["15"], ["1", "2", "_"]) fails :unknown_heading("load", "15")
  expect draft.row(["ten"], ["1", "2", "_"]) fails :unknown_heading("load", "ten")
  expect draft.row(["10", "3"], ["1", "2", "_"]) fails :wrong_heading_count(1, 2)
  expect Chart(draft) fails :left_out(["10", "3"])
}

test "a chart needs an axis, and different names for its axes and facts" {
  expect Draft([]) fails :no_axes
  expect Draft([Axis.labeled("x", ["a"]), Axis.labeled("x", ["b"])]) fails :repeated_name("x")
  expect Draft([Axis.labeled("x", ["a"])], [Fact.number("x")]) fails :repeated_name("x")
  facts = [Fact.number("y"), Fact.choice("y", ["a"])]
  expect Draft([Axis.labeled("x", ["a"])], facts) fails :repeated_name("y")
}

test "a chart of 8,000 cells gives a product exactly" {
  headings = List.filled_by(20, n => "{n}")
  var draft = Draft(["x", "y", "z"].map(name => Axis.numbered(name, :interpolated, headings)))
  for x in 0..20 {
    for y in 0..20 {
      row = List.filled_by(20, z => "{x * y * z}")
      draft.row(["{x}", "{y}"], row)
    }
  }

  // A product is linear along each axis, so interpolation has no error.
  reading = Chart(draft).read([("x", "55/3"), ("y", "1e-30"), ("z", "3 1/7")])
  expect reading.figure == figure("1210/21").mul(figure("1e-30"))
}

test "a miscopied fraction is refused wherever a number is read, but can be a label" {
  radius = Axis.numbered("radius", :next_higher, ["3", "6"])
  expect Axis.numbered("radius", :exact, ["1 3/2"]) fails :not_a_number("1 3/2")
  expect radius.allow_above(:end_heading, "6 3/2") fails :not_a_number("6 3/2")
  var draft = Draft([radius], [Fact.choice("size", ["1 3/2"])])
  expect draft.cell(["3"], "1 3/2") fails :not_a_number("1 3/2")
  expect draft.cell(["2 2/2"], "12") fails :unknown_heading("radius", "2 2/2")
  draft.row([], ["12", "7"])
  note = Footnote { mark: "1", text: "see terms", effect: :remark }
  expect draft.general_note(Footnote { ..note, effect: :add("1 3/2") }) fails :not_a_number("1 3/2")
  expect draft.general_note(Footnote {
    ..note,
    when: [:above("radius", "1 3/2")],
  }) fails :impossible_value("radius", "1 3/2")

  expect Chart(draft).read([("radius", "3 3/2")]) fails :unknown_value("radius", "3 3/2")
  expect Chart(draft).read([("radius", "3 1/2"), ("size", "1 3/2")]).figure == figure("7")
}
