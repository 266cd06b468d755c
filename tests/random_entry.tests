// Enters cells carelessly, with overlaps and gaps, and compares the draft with a plain Map.
import random { Rng }
import smallprint { Axis, Chart, Draft, Span }
import ./scales { one_of }

// Every heading is a single digit, so a cell's name sorts from the lowest headings up.
type Name = List<Text>

// `axes` has the headings in printed order. `cells` has a number, or a blank's reason.
data Sheet { axes: List<List<Text>>, cells: Map<Name, Text> = Map() }

type Call =
  | cell(Name, Text)
  | row(Name, List<Text>)
  | merge(List<List<Text>>, Text)
  | blank(List<List<Text>>, Text)

fn names_in(block: [List<Text>]) -> List<Name> {
  [first, ..] = block else return [Name()]
  rests = names_in(block[1..])
  first.sorted().flat_map(heading => rests.map(rest => [heading] + rest))
}

fn random_headings(edit rng: Rng) -> List<Text> {
  headings = List.filled_by(1 + rng.below(5), at => "{at}")
  if rng.below(2) == 0 { headings } else { headings.reversed() }
}

fn random_run(edit rng: Rng, headings: [Text]) -> List<Text> {
  start = rng.below(headings.size)
  headings[start..start + 1 + rng.below(headings.size - start)]
}

fn Sheet.random_call(self, edit rng: Rng) -> Call {
  name = @axes.map(headings => one_of(edit rng, headings))
  block = @axes.map(headings => random_run(edit rng, headings))
  number = "{rng.below(1000)}"
  row = @axes[@axes.size - 1].map(_ => if rng.below(3) == 0 { "_" } else { "{rng.below(1000)}" })
  calls: List<Call> = [
    :cell(name, number),
    :row(name[..name.size - 1], row),
    :merge(block, number),
    :blank(block, "reason {number}"),
  ]
  one_of(edit rng, calls)
}

fn Sheet.entries(self, call: Call) -> List<(Name, Text)> {
  match call {
    :cell(name, text) => [(name, text)]
    :merge(block, text) | :blank(block, text) => names_in(block).map(name => (name, text))
    :row(start, texts) => List
      .filled_by(texts.size, at => (start + [@axes[@axes.size - 1][at]], texts[at]))
      .filter(((_, text)) => text != "_")
  }
}

fn spans_of(block: [List<Text>]) -> List<Span> {
  block.map(run => Span.through(run[0], run[run.size - 1]))
}

fn make(edit draft: Draft, call: Call) {
  match call {
    :cell(name, text) => draft.cell(name, text)
    :row(start, texts) => draft.row(start, texts)
    :merge(block, text) => draft.merge(spans_of(block), text)
    :blank(block, reason) => draft.blank(spans_of(block), reason)
  }
}

fn Sheet.make_in_both(edit self, edit draft: Draft, call: Call) {
  entries = @entries(call)
  if entries.first_where(((name, _)) => @cells.has(name)) is some((taken, _)) {
    expect make(edit draft, call) fails :entered_twice(taken)
  } else {
    make(edit draft, call)
    for (name, text) in entries { @cells[name] = text }
  }
}

fn text_at(chart: Chart, name: Name) -> Text {
  point = List.filled_by(name.size, at => ("axis {at}", name[at]))
  reading = chart.read(point) catch :blank(_, reason) { return reason }
  "{reading.figure}"
}

test "no cell is entered twice or left out, and a refused call changes nothing" (seed: u64) {
  var rng = random.new(seed)
  var sheet = Sheet { axes: List.filled_by(1 + rng.below(4), _ => random_headings(edit rng)) }
  var draft =
    Draft(List.filled_by(sheet.axes.size, at => Axis.numbered("axis {at}", :exact, sheet.axes[at])))
  for _ in 0..rng.below(20) { sheet.make_in_both(edit draft, sheet.random_call(edit rng)) }

  var gaps = names_in(sheet.axes).filter(name => not sheet.cells.has(name))
  while gaps.first() is some(lowest) {
    expect Chart(draft) fails :left_out(lowest)
    name = gaps.remove(rng.below(gaps.size))
    sheet.make_in_both(edit draft, :cell(name, "{gaps.size}"))
  }

  chart = Chart(draft)
  for name, text in sheet.cells { expect text_at(chart, name) == text }
}
