// Merged cells, and blocks of forbidden ones.
import smallprint { Axis, Chart, Draft, Reading, Span }
import ./helpers { figure, figure_at }
import ./sample_charts { service, span_axis }

const merged_block: List<Span> = [:all, :through("200", "100")]

fn pressure_draft() -> Draft {
  var draft = Draft([
    Axis.labeled("grade", ["A", "B"]),
    Axis.numbered("heat", :interpolated, ["100", "200", "300", "400"]),
  ])
  draft.merge(merged_block, "50")
  draft
}

fn read(grade: Str, heat: Str) -> Reading {
  var draft = pressure_draft()
  draft.row(["A"], ["_", "_", "40", "30"])
  draft.blank([:at("B"), :through("300", "400")], "grade B softens")
  Chart(draft).read([("grade", grade), ("heat", heat)])
}

test "a merged cell has its figure everywhere inside it" {
  reading = read(each("A", "B"), each("100", "133.3", "200"))
  expect reading.figure == figure("50")
  expect reading.cells.all(cell => cell.merged == merged_block)
}

test "an exact axis refuses a value between the headings of a merged cell" {
  var draft = Draft([span_axis(:exact)], [service()])
  draft.merge([:all], "10")
  expect figure_at(draft, "span", "24") == "10"
  expect figure_at(draft, "span", "20")
    == "span has to be on a heading, and 20 is between 16 and 24"
}

test "interpolation starts from the edge of a merged cell" {
  reading = read("A", "250")
  expect reading.figure == figure("45")
  expect reading.cells[0].headings == ["A", "200"] and reading.cells[1].merged is none
}

test "a forbidden block gives its reason" {
  expect read("B", each("200.1", "300", "350")) fails :blank(["B", "300"], "grade B softens")
}

test "a block that overlaps another is refused whole" {
  var draft = pressure_draft()
  draft.cell(["B", "400"], "1")
  expect draft.merge([:all, :through("300", "400")], "9") fails :entered_twice(["B", "400"])
  expect draft.blank([:at("A"), :all], "no") fails :entered_twice(["A", "100"])
  expect draft.cell(["B", "200"], "50") fails :entered_twice(["B", "200"])
  expect Chart(draft) fails :left_out(["A", "300"])
}

test "a block can't cover a cell that's in its middle" {
  var draft = Draft([Axis.numbered("heat", :exact, ["100", "200", "300"])])
  draft.cell(["200"], "1")
  expect draft.merge([:all], "9") fails :entered_twice(["200"])
  expect draft.blank([:all], "no") fails :entered_twice(["200"])
  expect Chart(draft) fails :left_out(["100"])
}

test "a block has to name headings of every axis" {
  var draft = pressure_draft()
  expect draft.merge([:all], "9") fails :wrong_heading_count(2, 1)
  expect draft.merge([:all, :through("300", "350")], "9") fails :unknown_heading("heat", "350")
}
