// A marked note changes an extrapolated figure as it would a cell printed there, or refuses it.
import smallprint { Axis, Chart, CountedAmount, Draft, Effect, Fact, Footnote, Operation, Place }
import ./helpers { figure_at, reading_at }
import ./sample_charts { dry, endless_span, load_axis, service, span_axis, spans, wet }

fn open_span() -> Axis {
  span_axis(:interpolated).allow_below(:extrapolated, "8").allow_above(:extrapolated, "32")
}

const both: List<Place> = [:cell(["16"]), :cell(["24"])]
const halving_refused = "span can't be extrapolated through note a: Halve it when wet."

fn halving(mark: Text = "a") -> Footnote {
  Footnote {
    mark,
    text: "Halve it when wet.",
    effect: :multiply("0.5"),
    when: [:equals("service", "wet")],
  }
}

test "a note on just one of the two cells refuses extrapolation, when it applies" {
  var draft = spans(open_span())
  draft.footnote([each(both)], halving())
  expect figure_at(draft, "span", each("32", "8"), wet) == halving_refused
  expect figure_at(draft, "span", "32", dry) == "6"
}

test "that note still lets a value between the headings, or near one, be read" {
  var draft = spans(open_span()), tolerant = spans(open_span().with_tolerance("0.5"))
  draft.footnote([:cell(["16"])], halving())
  tolerant.footnote([:cell(["16"])], halving())
  expect figure_at(draft, "span", "20", wet) == "6.5"
  expect figure_at(draft, "span", "24", wet) == "8"
  expect figure_at(tolerant, "span", "24.5", wet) == "8"
  expect figure_at(tolerant, "span", "24.6", wet) == halving_refused
}

test "a note that multiplies both cells multiplies the extrapolated figure" {
  var draft = spans(open_span())
  draft.footnote(both, halving())
  expect figure_at(draft, "span", "32", wet) == "3"
}

fn adding_one(mark: Text) -> Footnote { Footnote { mark, text: "Add 1.", effect: :add("1") } }

test "notes on both cells apply in order, and the lower heading is listed first" {
  var draft = spans(Axis.numbered("span", :interpolated, ["24", "16"]).allow_above(:extrapolated))
  draft.footnote(both, adding_one("a"))
  draft.footnote(both, Footnote { mark: "b", text: "Halve it.", effect: :multiply("0.5") })
  expect reading_at(draft, "span", "32") == """
    3.5
      [16] is 10, with weight -1
        note a: Add 1. (10 becomes 11)
        note b: Halve it. (11 becomes 5.5)
      [24] is 8, with weight 2
        note a: Add 1. (8 becomes 9)
        note b: Halve it. (9 becomes 4.5)
    """
}

test "two notes that do the same aren't one on both cells, and the earlier entered is named" {
  var draft = spans(endless_span())
  draft.footnote([:cell(["24"])], adding_one("b"))
  draft.footnote([:cell(["16"])], adding_one("a"))
  expect figure_at(draft, "span", "20") == "10"
  expect figure_at(draft, "span", "32") == "span can't be extrapolated through note b: Add 1."
}

test "a remark doesn't stop extrapolation" {
  var draft = spans(open_span())
  draft.footnote([:cell(["16"])], Footnote { mark: "a", text: "See over.", effect: :remark })
  expect figure_at(draft, "span", "32") == "6"
}

test "a minimum on an extrapolated figure has to be a general note" {
  minimum = Footnote { mark: "a", text: "At least 7.", effect: :raise_to("7") }
  var marked = spans(open_span()), general = spans(open_span())
  marked.footnote(both, minimum)
  general.general_note(minimum)
  expect figure_at(marked, "span", each("32", "26"))
    == "span can't be extrapolated through note a: At least 7."
  expect figure_at(marked, "span", "20") == "9"
  expect figure_at(general, "span", "32") == "7"
  expect figure_at(general, "span", "26") == "7.5"
}

test "a counted note is treated as a fixed one is, whatever its amount" {
  (operation, places) = (each(Operation.all), each(both[..1], both[1..], both[..]))
  amount = CountedAmount {
    start: each("0", "1"),
    rate: "0",
    counting: "span",
    threshold: :over("0"),
    step: "1",
    part: :nothing,
  }

  var draft = spans(open_span())
  draft.footnote(places, Footnote {
    mark: "a",
    text: "Counted.",
    effect: :counted(operation, amount),
  })

  is_refused =
    figure_at(draft, "span", "32") == "span can't be extrapolated through note a: Counted."
  expect is_refused == (places.size == 1 or operation is :raise_to | :cap_at)
}

test "a mark on a merged cell is on both of its headings, and one on a heading isn't" {
  var on_cell = Draft([open_span()], [service()])
  on_cell.merge([:all], "10")
  var on_heading = copy on_cell
  on_cell.footnote([:cell(["16"])], halving())
  on_heading.footnote([:heading("span", "16")], halving())
  expect figure_at(on_cell, "span", "32", wet) == "5"
  expect figure_at(on_heading, "span", "32", wet) == halving_refused
}

fn loaded_spans(axis: Axis) -> Draft {
  var draft = Draft([axis, open_span()], [service()])
  draft.row(["1"], ["10", "8"])
  draft.row(["2"], ["6", "5"])
  draft
}

fn wet_at(value: Text) -> List<(Text, Text)> { wet + [("load", value)] }

test "only cells that differ on the extrapolated axis are compared" {
  var on_heading = loaded_spans(load_axis(:interpolated))
  var on_cell = loaded_spans(load_axis(:interpolated))
  on_heading.footnote([:heading("load", "2")], halving())
  on_cell.footnote([:cell(["2", "16"])], halving())
  expect figure_at(on_heading, "span", "32", wet_at("1.5")) == "4"
  expect figure_at(on_cell, "span", "32", wet_at("1.5")) == halving_refused
  expect figure_at(on_cell, "span", "32", wet_at("1")) == "6"
}

test "the refusal names the first axis, and the earliest entered of its notes" {
  var draft = loaded_spans(load_axis(:interpolated).allow_above(:extrapolated))
  draft.footnote([:heading("span", "24")], halving("a"))
  draft.footnote([:cell(["2", "24"])], halving("b"))
  draft.footnote([:cell(["1", "16"])], halving("c"))
  expect figure_at(draft, "span", "32", wet_at("1.5")) == halving_refused
  expect figure_at(draft, "span", "32", wet_at("3"))
    == "load can't be extrapolated through note b: Halve it when wet."
}

test "every other refusal comes first, even one for a near miss" {
  var draft = loaded_spans(load_axis(:interpolated).with_tolerance("0.1"))
  draft.footnote([:heading("span", "16")], Footnote { ..halving(), when: [] })
  draft.general_note(Footnote {
    mark: "1",
    text: "Too heavy.",
    effect: :forbid,
    when: [:equals("load", "2"), :equals("service", "wet")],
  })

  expect figure_at(draft, "span", "32", wet_at("1.8")) == halving_refused
  expect figure_at(draft, "span", "32", wet_at(each("2", "1.92")))
    == "note 1 forbids this: Too heavy."
  expect figure_at(draft, "span", "32", [("load", "1.92")])
    == "note 1 depends on service, which isn't given"
}
