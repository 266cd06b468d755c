// Reads random charts in both the package and the model, and compares what they answer.
import random { Rng }
import smallprint { Chart, Figure, Reading, Refusal, Tally, UsedCell, UsedNote }
import ./model { Fraction, Refused, Step, follow }
import ./model_entry { chart_for }
import ./random_models { Sample, random_sample }

// This doesn't read text, so a slip in the package's reader can't change what's expected too.
fn figure_for(fraction: Fraction) -> Figure {
  Figure.of(fraction.top).div(Figure.of(fraction.bottom)) else panic("a bottom isn't zero")
}

fn Sample.value_for(self, axis: Str, value: Int) -> Figure {
  :parts(parts) = @scales[axis] else panic("only a number can be off the headings")
  figure_for(Fraction { top: value, bottom: parts })
}

fn Sample.headings_for(self, headings: [Int]) -> List<Text> {
  List.filled_by(headings.size, axis => @scale_of(axis).text(headings[axis]))
}

fn note_for(step: Step) -> UsedNote {
  (before, after) = (figure_for(step.before), figure_for(step.after))
  tally = step.metered.map(own => {
    Frozen.of(Tally { count: figure_for(own.count), amount: figure_for(own.amount) })
  })

  UsedNote { mark: step.mark, text: step.text, before, after, tally }
}

// There's just one, unless several missing facts could each decide a note.
fn Sample.refusals_for(self, refused: Refused, point: Map<Text, Int>) -> List<Refusal> {
  match refused {
    :too_low(axis, lowest) => [
      :too_low(axis, @value_for(axis, point[axis]), @value_for(axis, lowest)),
    ]
    :too_high(axis, highest) => [
      :too_high(axis, @value_for(axis, point[axis]), @value_for(axis, highest)),
    ]
    :between(axis, lower, higher) => {
      value = @value_for(axis, point[axis])
      [:between_headings(axis, value, @value_for(axis, lower), @value_for(axis, higher))]
    }
    :blank(headings, reason) => [:blank(@headings_for(headings), reason)]
    :needs_one_of(names, mark) => names.map(name => Refusal.missing_fact(name, mark))
    :forbidden(mark, text, headings) => [:forbidden(mark, text, @headings_for(headings))]
    :extrapolated(axis, mark, text) => [:extrapolated_through_note(axis, mark, text)]
  }
}

fn after_notes(start: Figure, notes: [UsedNote]) -> Figure {
  var running = start
  for note in notes {
    expect note.before == running
    running = note.after
  }

  running
}

fn expect_working_adds_up(reading: Reading) {
  var total = Figure.of(0), weights = Figure.of(0)
  for cell in reading.cells {
    expect cell.weight != Figure.of(0)
    expect cell.figure == after_notes(cell.printed, cell.notes)
    total = total.add(cell.figure.mul(cell.weight))
    weights = weights.add(cell.weight)
  }

  expect weights == Figure.of(1)
  expect reading.figure == after_notes(total, reading.notes)
}

fn weighted_mean(cells: [UsedCell], figure_of: fn(UsedCell) -> Figure) -> Fraction {
  var total = Figure.of(0), weights = Figure.of(0)
  for cell in cells {
    total = total.add(figure_of(cell).mul(cell.weight))
    weights = weights.add(cell.weight)
  }

  mean = total.div(weights) else panic("the cells have some weight")
  (some(top), some(bottom)) =
    (mean.numerator.to_int(), mean.denominator.to_int()) else panic("a model's numbers are small")
  Fraction { top, bottom }
}

// Works out each cell that would be printed at the extrapolated values. The notes on any cell that
// it comes from have to change it as the reading did. This doesn't rely on the rule for refusing.
fn Sample.expect_notes_carry_over(self, point: Map<Text, Int>, reading: Reading) {
  inside = List.filled_by(@model.rulers.size, axis => axis).filter(axis => {
    ruler = @model.rulers[axis]
    not ruler.is_past_an_end(point[ruler.name])
  })

  for _, cells in reading.cells.group_by(cell => inside.map(axis => cell.headings[axis])) {
    printed = weighted_mean(cells, cell => cell.printed)
    noted = weighted_mean(cells, cell => cell.figure)
    for cell in cells {
      rules = @model.rules.filter(rule => cell.notes.any(note => note.mark == rule.mark))
      expect follow(rules, printed, point, []).0 == noted
    }
  }
}

// Asks for the cell itself in place of interpolating. This doesn't rely on the model's answers.
fn Sample.is_forbidden(self, chart: Chart, pairs: [(Text, Text)], headings: [Text]) -> Bool {
  var moved = Map.of_pairs(pairs)
  for at, ruler in @model.rulers {
    if ruler.policy == :interpolated { moved[ruler.name] = headings[at] }
  }

  _ = chart.read(moved.map((name, value) => (name, value))) catch refusal {
    return refusal is :forbidden(_, _, cell) and cell == headings
  }

  false
}

fn refusal_at(chart: Chart, pairs: [(Text, Text)]) -> Refusal {
  reading = chart.read(pairs) catch refusal { return refusal }
  panic("{pairs} should be refused, but reads as {reading}")
}

fn Sample.pairs_for(self, edit rng: Rng, point: Map<Text, Int>) -> List<(Text, Text)> {
  var pairs = point.map((name, value) => (name, @scales[name].random_text(edit rng, value)))
  rng.shuffle(edit pairs)
  pairs
}

// Returns the reading, or none if both refused for the same reason.
fn Sample.compare_at(self, edit rng: Rng, chart: Chart, point: Map<Text, Int>) -> Reading? {
  pairs = @pairs_for(edit rng, point)
  answer = @model.answer(point) catch refused {
    allowed = @refusals_for(refused, point)
    expect allowed.has(refusal_at(chart, pairs))
    return none
  }

  reading = chart.read(pairs)
  expect reading.figure == figure_for(answer.figure)
  expect reading.notes == answer.steps.map(note_for)
  expect reading.cells.size == answer.sources.size
  for at, source in answer.sources {
    cell = reading.cells[at]
    expect cell.headings == @headings_for(source.headings)
    expect cell.printed == figure_for(source.printed)
    expect cell.merged == source.merged
    expect cell.notes == source.steps.map(note_for)
  }

  expect_working_adds_up(reading)
  @expect_notes_carry_over(point, reading)
  expect not reading.cells.any(cell => @is_forbidden(chart, pairs, cell.headings))
  _ = chart.read(@pairs_for(edit rng, @model.aligned(point))) catch refusal {
    expect refusal is not :forbidden(_, _, _)
  }

  reading
}

pub fn compare_chart(seed: u64) -> List<Reading> {
  var rng = random.new(seed)
  var sample = random_sample(edit rng)
  chart = chart_for(edit rng, sample)
  sample.model.rules = sample.model.rules.filter(rule => sample.can_apply(rule))
  points = List.filled_by(25, _ => sample.random_point(edit rng))
  points.filter_map(point => sample.compare_at(edit rng, chart, point))
}

test "a random chart reads as the model says" (seed: u64) { _ = compare_chart(seed) }

test "near misses read as the model says, on random charts whose notes forbid at headings" {
  var rng = random.new(0), refused_at_headings = 0
  for _ in 0..1000 {
    var sample = random_sample(edit rng)
    bans = List.filled_by(3, at => sample.random_ban(edit rng, "note {at}"))
    sample.model.rules = bans.filter(rule => sample.can_apply(rule))
    chart = chart_for(edit rng, sample)
    for _ in 0..25 {
      point = sample.random_point(edit rng)
      if sample.model.aligned(point) == point { continue }
      reading = sample.compare_at(edit rng, chart, point)
      _ = sample.model.answer_as_given(point) catch _ { continue }
      if reading is none { refused_at_headings += 1 }
    }
  }

  expect refused_at_headings > 100
}
