// Notes that are marked on cells and headings.
import smallprint { Axis, Chart, Draft, Effect, Fact, Footnote, Place, Policy, Reading }
import ./helpers { figure, figure_at, note }
import ./sample_charts { endless_span, spans }

fn timber_draft(policy: Policy = :interpolated) -> Draft {
  var draft = Draft(
    [Axis.labeled("wood", ["oak", "ash"]), Axis.numbered("span", policy, ["2", "4", "6"])],
    [Fact.choice("service", ["wet", "dry"])],
  )
  draft.merge([:all, :at("2")], "100")
  draft.row(["oak"], ["_", "80", "40"])
  draft.row(["ash"], ["_", "60", "-"])
  draft
}

fn read(places: [Place], footnote: Footnote, wood: Str, span: Str) -> Reading {
  var draft = timber_draft()
  draft.footnote(places, footnote)
  Chart(draft).read([("wood", wood), ("span", span)])
}

test "a footnote changes its own cell, before interpolation" {
  places: List<Place> = [:cell(["oak", "6"])]
  expect read(places, note("*", :replace("20")), "oak", "6").figure == figure("20")
  expect read(places, note("*", :replace("20")), "oak", "4").figure == figure("80")
  reading = read(places, note("*", :replace("20")), "oak", "5")
  expect reading.figure == figure("50") and reading.cells[0].notes.is_empty()
  expect reading.cells[1].printed == figure("40") and reading.cells[1].notes[0].mark == "*"
}

test "a mark on a merged cell covers all of it, and one on a heading covers just that heading" {
  expect read([:cell(["ash", "2"])], note("*", :add("1")), each("oak", "ash"), "2").figure
    == figure("101")
  expect read([:heading("wood", "ash")], note("*", :add("1")), "ash", "3").figure == figure("81")
  expect read([:heading("wood", "ash")], note("*", :add("1")), "oak", "2").figure == figure("100")
}

test "a cell that's marked twice is changed once" {
  places: List<Place> = [:heading("wood", "oak"), :heading("span", "4"), :cell(["oak", "4"])]
  expect read(places, note("*", :multiply("0.5")), "oak", "4").figure == figure("40")
}

test "a note on many headings of two axes is on just the cells under them" {
  headings = List.filled_by(40, at => "{at}")
  axes = ["x", "y"].map(name => Axis.numbered(name, :exact, headings.map(text => text[..])))
  var draft = Draft(axes)
  draft.merge([:all, :all], "1")
  places = List.filled_by(20, at => Place.heading("x", "{2 * at}"))
    + List.filled_by(14, at => Place.heading("y", "{3 * at}"))
  draft.footnote(places, Footnote { mark: "a", text: "See over.", effect: :remark })
  chart = Chart(draft)
  for x in 0..40 {
    for y in 0..40 {
      notes = chart.read([("x", "{x}"), ("y", "{y}")]).cells[0].notes
      expect notes.size == if x % 2 == 0 or y % 3 == 0 { 1 } else { 0 }
    }
  }
}

test "interpolation doesn't draw on a cell that a footnote forbids" {
  places: List<Place> = [:cell(["oak", "6"])]
  expect read(places, note("*", :forbid), "oak", "4.001") fails :forbidden("*", "see terms", [
    "oak", "6",
  ])
  expect read(places, note("*", :forbid), "oak", "4").figure == figure("80")
}

test "interpolation doesn't draw on a cell that's forbidden only at its own headings" {
  too_long = Footnote { ..note("*", :forbid), when: [:at_least("span", "6")] }
  places: List<Place> = [:heading("wood", "oak")]
  span = each("6", "5.999", "4.001")
  expect read(places, too_long, "oak", span) fails :forbidden("*", "see terms", ["oak", "6"])
  expect read(places, too_long, "oak", "4").figure == figure("80")
  expect read(places, too_long, "oak", "3").figure == figure("90")
}

test "a fact is asked for if it decides whether a cell is forbidden at its own headings" {
  var draft = timber_draft()
  draft.footnote([:cell(["oak", "6"])], Footnote {
    ..note("*", :forbid),
    when: [:equals("span", "6"), :equals("service", "wet")],
  })

  chart = Chart(draft)
  point: List<(Text, Text)> = [("wood", "oak"), ("span", "5")]
  expect chart.read(point) fails :missing_fact("service", "*")
  expect chart.read(point + [("service", "wet")]) fails :forbidden("*", _, ["oak", "6"])
  expect chart.read(point + [("service", "dry")]).figure == figure("60")
}

test "a general note, or one on a next-higher axis, forbids only the points that meet it" {
  too_long = Footnote { ..note("*", :forbid), when: [:above("span", "5")] }
  var general = timber_draft(), stepped = timber_draft(:next_higher)
  general.general_note(too_long)
  stepped.footnote([:heading("wood", "oak")], too_long)
  expect Chart(general).read([("wood", "oak"), ("span", "5")]).figure == figure("60")
  expect Chart(stepped).read([("wood", "oak"), ("span", "5")]).figure == figure("40")
  chart = Chart(each(general, stepped))
  expect chart.read([("wood", "oak"), ("span", "5.1")]) fails :forbidden("*", _, _)
}

test "a fact is only needed for the cells that are used" {
  if_wet = Footnote { ..note("*", :add("1")), when: [:equals("service", "wet")] }
  expect read([:heading("span", "6")], if_wet, "oak", "4").figure == figure("80")
  expect read([:heading("span", "6")], if_wet, "oak", "5") fails :missing_fact("service", "*")
}

test "a condition is about the point, and not the heading that it's moved to" {
  var draft = timber_draft(:next_higher)
  draft.footnote([:cell(["oak", "6"])], Footnote {
    ..note("*", :add("1")),
    when: [:below("span", "5")],
  })

  expect Chart(draft).read([("wood", "oak"), ("span", "4.5")]).figure == figure("41")
  expect Chart(draft).read([("wood", "oak"), ("span", "5")]).figure == figure("40")
}

test "a note that begins at its cell's heading does nothing just short of it" {
  var draft = spans(endless_span())
  halving = Footnote { ..note("a", :multiply("0.5")), when: [:at_least("span", "24")] }
  draft.footnote([:cell(["24"])], halving)
  expect figure_at(draft, "span", "24") == "4"
  expect figure_at(draft, "span", "23.9") == "8.025"
}

test "general notes come last, whenever they were entered" {
  var draft = timber_draft()
  draft.general_note(Footnote { mark: "1", text: "halve it", effect: :multiply("1/2") })
  draft.footnote([:cell(["oak", "4"])], note("*", :add("10")))
  expect Chart(draft).read([("wood", "oak"), ("span", "4")]).figure == figure("45")
}

test "a marked note comes before a general one that was entered earlier" {
  var draft = Draft([Axis.numbered("span", :exact, ["24"])])
  draft.row([], ["8"])
  draft.general_note(Footnote { mark: "1", text: "Add 3.", effect: :add("3") })
  draft.footnote([:cell(["24"])], note("*", :replace("6")))
  expect Chart(draft).read([("span", "24")]).figure == figure("9")
}

test "a misplaced footnote is refused whole" {
  var draft = timber_draft()
  footnote = note("*", :replace("1"))
  expect draft.footnote([], footnote) fails :marks_nothing("*")
  expect draft.footnote([:cell(["oak", "4"]), :cell(["ash", "6"])], footnote) fails :marks_blank(
    "*",
    ["ash", "6"],
  )
  expect draft.footnote([:heading("service", "wet")], footnote) fails :not_an_axis("service")
  expect draft.footnote([:heading("span", "5")], footnote) fails :unknown_heading("span", "5")
  expect Chart(draft).read([("wood", "oak"), ("span", "4")]).figure == figure("80")
  draft.footnote([:heading("span", "4")], footnote)
  expect draft.general_note(footnote) fails :repeated_mark("*")
}

test "a cell has to be entered before it's marked" {
  var draft = Draft([Axis.labeled("wood", ["oak"])])
  expect draft.footnote([:cell(["oak"])], note("*", :remark)) fails :left_out(["oak"])
}

test "a note on several places can't be entered again" {
  var draft = timber_draft()
  places: List<Place> = [:cell(["oak", "4"]), :heading("span", "6")]
  draft.footnote(places, note("*", :add("1")))
  expect draft.footnote(places, note("*", :add("1"))) fails :repeated_mark("*")
}

test "a printed reading has every cell, weight and note" {
  var draft = Draft(["x", "y"].map(name => Axis.numbered(name, :interpolated, ["0", "1"])))
  draft.row(["0"], ["8", "16"])
  draft.merge([:at("1"), :all], "24")
  draft.footnote([:cell(["0", "1"])], Footnote { mark: "a", text: "Add 4.", effect: :add("4") })
  draft.footnote([:cell(["0", "1"])], Footnote { mark: "b", text: "Ask first.", effect: :remark })
  draft.general_note(Footnote { mark: "1", text: "Double it.", effect: :multiply("2") })
  draft.general_note(Footnote { mark: "2", text: "At most 30.", effect: :cap_at("30") })
  expect "{Chart(draft).read([("x", "1/2"), ("y", "1/4")])}" == """
    30
      [0, 0] is 8, with weight 0.375
      [0, 1] is 16, with weight 0.125
        note a: Add 4. (16 becomes 20)
        note b: Ask first.
      [1, 0] is 24 (merged), with weight 0.375
      [1, 1] is 24 (merged), with weight 0.125
      note 1: Double it. (17.5 becomes 35)
      note 2: At most 30. (35 becomes 30)
    """
}
