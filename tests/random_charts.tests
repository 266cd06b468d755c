// Enters random charts in both the package and the model, and compares what they answer.
import random { Rng }
import smallprint { Axis, Chart, Condition, Draft, Effect, Fact, Figure, Footnote, Place }
import smallprint { CountedAmount, Operation, Policy, Reading, Refusal, Tally, UsedCell, UsedNote }
import ./model { Comparison, Fraction, Meter, Refused, Rule, Ruler, Step, follow }
import ./random_models { Sample, facts, random_sample }
import ./scales { Scale, Style, one_of, spelled }

fn number_for(edit rng: Rng, number: Fraction) -> Text {
  spelled(number.top, number.bottom, one_of(edit rng, Style.all))
}

fn axis_for(edit rng: Rng, ruler: Ruler, scale: Scale) -> Axis {
  headings = ruler.headings.map(heading => scale.text(heading))
  :parts(parts) = scale else return Axis.labeled(ruler.name, headings)
  var axis = Axis.numbered(ruler.name, ruler.policy, headings)
  is_tolerance_first = rng.below(2) == 0
  if is_tolerance_first { give_tolerance(edit rng, edit axis, ruler, parts) }
  if ruler.below is some(end) {
    axis = axis.allow_below(end.beyond, end.limit.map(n => scale.random_text(edit rng, n)))
  }

  if ruler.above is some(end) {
    axis = axis.allow_above(end.beyond, end.limit.map(n => scale.random_text(edit rng, n)))
  }

  if not is_tolerance_first { give_tolerance(edit rng, edit axis, ruler, parts) }
  axis
}

fn give_tolerance(edit rng: Rng, edit axis: Axis, ruler: Ruler, parts: Int) {
  tolerance = ruler.tolerance else return
  in_units = Fraction { ..tolerance, bottom: tolerance.bottom * parts }
  axis = axis.with_tolerance(number_for(edit rng, in_units))
}

fn fact_for(name: Str, scale: Scale) -> Fact {
  if scale is :labels(labels) { Fact.choice(name, labels) } else { Fact.number(name) }
}

fn Sample.condition_for(self, edit rng: Rng, comparison: Comparison) -> Condition {
  name = comparison.name
  number = @scales[name].random_text(edit rng, comparison.number)
  others = comparison.others.map(other => @scales[name].random_text(edit rng, other))
  match comparison.relation {
    :equal => :equals(name, number)
    :among => :one_of(name, [number] + others)
    :unequal => :other_than(name, number)
    :less => :below(name, number)
    :at_most => :at_most(name, number)
    :more => :above(name, number)
    :at_least => :at_least(name, number)
  }
}

fn Sample.amount_for(self, edit rng: Rng, start: Str, meter: Meter) -> CountedAmount {
  scale = @scales[meter.name]
  :parts(parts) = scale else panic("only a number is counted")
  threshold = scale.random_text(edit rng, meter.threshold)
  CountedAmount {
    start,
    rate: number_for(edit rng, meter.rate),
    counting: meter.name,
    threshold: if meter.direction > 0 { :over(threshold) } else { :under(threshold) },
    step: number_for(edit rng, Fraction { ..meter.step, bottom: meter.step.bottom * parts }),
    part: meter.part,
    end: meter.end.map(end => scale.random_text(edit rng, end)),
  }
}

fn Sample.footnote_for(self, edit rng: Rng, rule: Rule) -> Footnote {
  number = number_for(edit rng, rule.number)
  effect: Effect = match rule.action {
    _ if rule.meter is some(meter) => {
      operation = Operation.from_name(rule.action.name) else panic("a metered action has an amount")
      :counted(operation, @amount_for(edit rng, number, meter))
    }
    :add => :add(number)
    :multiply => :multiply(number)
    :replace => :replace(number)
    :raise_to => :raise_to(number)
    :cap_at => :cap_at(number)
    :forbid => :forbid
    :remark => :remark
  }

  when = rule.all.map(comparison => @condition_for(edit rng, comparison))
  when_any = rule.any.map(comparison => @condition_for(edit rng, comparison))
  Footnote { mark: rule.mark, text: rule.text, effect, when, when_any }
}

// Names any one cell of a block, with its headings in any spelling.
fn Sample.random_name(self, edit rng: Rng, covers: [List<Int>]) -> List<Text> {
  List.filled_by(covers.size, axis => {
    heading = one_of(edit rng, covers[axis])
    @scale_of(axis).random_text(edit rng, heading)
  })
}

fn Sample.enter_rule(self, edit rng: Rng, edit draft: Draft, rule: Rule) {
  var places = rule.blocks.map(block => Place.cell(@random_name(edit rng, block.covers)))
  for (axis, heading) in rule.headings {
    places.push(:heading(@model.rulers[axis].name, @scale_of(axis).random_text(edit rng, heading)))
  }

  footnote = @footnote_for(edit rng, rule)
  if rule.is_general() { draft.general_note(footnote) } else { draft.footnote(places, footnote) }
}

fn Sample.enter_blocks(self, edit rng: Rng, edit draft: Draft) {
  last = @model.rulers.size - 1
  columns = @model.rulers[last].headings
  var blocks = copy @model.blocks, rows = Map<List<List<Int>>, List<Text>>()
  rng.shuffle(edit blocks)
  for block in blocks {
    printed = block.number.map(number => number_for(edit rng, number))
      else Text(one_of(edit rng, ["-", " – ", "—"]))
    if block.merged is some(spans) {
      if block.number is none {
        draft.blank(spans, block.reason)
      } else {
        draft.merge(spans, printed)
      }
    } else if rng.below(4) == 0 {
      draft.cell(@random_name(edit rng, block.covers), printed)
    } else {
      edit row = rows.get_or_insert(block.covers[..last], columns.map(_ => Text("_")))
      row[columns.find(block.covers[last][0]) else panic("a cell is in a column")] = printed
    }
  }

  for covers, row in rows { draft.row(@random_name(edit rng, covers), row) }
}

fn Sample.chart(self, edit rng: Rng) -> Chart {
  axes = @model.rulers.map(ruler => axis_for(edit rng, ruler, @scales[ruler.name]))
  var draft = Draft(axes, facts.map(name => fact_for(name, @scales[name])))
  @enter_blocks(edit rng, edit draft)
  for rule in @model.rules {
    if @can_apply(rule) {
      @enter_rule(edit rng, edit draft, rule)
    } else {
      expect @enter_rule(edit rng, edit draft, rule) fails :never_applies(mark)
        and mark == rule.mark
    }
  }

  Chart(draft)
}

// This doesn't read text, so a slip in the package's reader can't change what's expected too.
fn figure_for(fraction: Fraction) -> Figure {
  Figure.of(fraction.top).div(Figure.of(fraction.bottom)) else panic("a bottom isn't zero")
}

fn Sample.value_for(self, axis: Str, value: Int) -> Figure {
  :parts(parts) = @scales[axis] else panic("only a number can be off the headings")
  figure_for(Fraction { top: value, bottom: parts })
}

fn Sample.headings_for(self, headings: [Int]) -> List<Text> {
  List.filled_by(headings.size, axis => @scale_of(axis).text(headings[axis]))
}

fn note_for(step: Step) -> UsedNote {
  (before, after) = (figure_for(step.before), figure_for(step.after))
  tally = step.metered.map(own => {
    Frozen.of(Tally { count: figure_for(own.count), amount: figure_for(own.amount) })
  })

  UsedNote { mark: step.mark, text: step.text, before, after, tally }
}

// There's just one, unless several missing facts could each decide a note.
fn Sample.refusals_for(self, refused: Refused, point: Map<Text, Int>) -> List<Refusal> {
  match refused {
    :too_low(axis, lowest) => [
      :too_low(axis, @value_for(axis, point[axis]), @value_for(axis, lowest)),
    ]
    :too_high(axis, highest) => [
      :too_high(axis, @value_for(axis, point[axis]), @value_for(axis, highest)),
    ]
    :between(axis, lower, higher) => {
      value = @value_for(axis, point[axis])
      [:between_headings(axis, value, @value_for(axis, lower), @value_for(axis, higher))]
    }
    :blank(headings, reason) => [:blank(@headings_for(headings), reason)]
    :needs_one_of(names, mark) => names.map(name => Refusal.missing_fact(name, mark))
    :forbidden(mark, text, headings) => [:forbidden(mark, text, @headings_for(headings))]
    :extrapolated(axis, mark, text) => [:extrapolated_through_note(axis, mark, text)]
  }
}

fn after_notes(start: Figure, notes: [UsedNote]) -> Figure {
  var running = start
  for note in notes {
    expect note.before == running
    running = note.after
  }

  running
}

fn expect_working_adds_up(reading: Reading) {
  var total = Figure.of(0), weights = Figure.of(0)
  for cell in reading.cells {
    expect cell.weight != Figure.of(0)
    expect cell.figure == after_notes(cell.printed, cell.notes)
    total = total.add(cell.figure.mul(cell.weight))
    weights = weights.add(cell.weight)
  }

  expect weights == Figure.of(1)
  expect reading.figure == after_notes(total, reading.notes)
}

fn weighted_mean(cells: [UsedCell], figure_of: fn(UsedCell) -> Figure) -> Fraction {
  var total = Figure.of(0), weights = Figure.of(0)
  for cell in cells {
    total = total.add(figure_of(cell).mul(cell.weight))
    weights = weights.add(cell.weight)
  }

  mean = total.div(weights) else panic("the cells have some weight")
  (some(top), some(bottom)) =
    (mean.numerator.to_int(), mean.denominator.to_int()) else panic("a model's numbers are small")
  Fraction { top, bottom }
}

// Works out each cell that would be printed at the extrapolated values. The notes on any cell that
// it comes from have to change it as the reading did. This doesn't rely on the rule for refusing.
fn Sample.expect_notes_carry_over(self, point: Map<Text, Int>, reading: Reading) {
  inside = List.filled_by(@model.rulers.size, axis => axis).filter(axis => {
    ruler = @model.rulers[axis]
    not ruler.is_past_an_end(point[ruler.name])
  })

  for _, cells in reading.cells.group_by(cell => inside.map(axis => cell.headings[axis])) {
    printed = weighted_mean(cells, cell => cell.printed)
    noted = weighted_mean(cells, cell => cell.figure)
    for cell in cells {
      rules = @model.rules.filter(rule => cell.notes.any(note => note.mark == rule.mark))
      expect follow(rules, printed, point, []).0 == noted
    }
  }
}

// Asks for the cell itself in place of interpolating. This doesn't rely on the model's answers.
fn Sample.is_forbidden(self, chart: Chart, pairs: [(Text, Text)], headings: [Text]) -> Bool {
  var moved = Map.of_pairs(pairs)
  for at, ruler in @model.rulers {
    if ruler.policy == :interpolated { moved[ruler.name] = headings[at] }
  }

  _ = chart.read(moved.map((name, value) => (name, value))) catch refusal {
    return refusal is :forbidden(_, _, cell) and cell == headings
  }

  false
}

fn refusal_at(chart: Chart, pairs: [(Text, Text)]) -> Refusal {
  reading = chart.read(pairs) catch refusal { return refusal }
  panic("{pairs} should be refused, but reads as {reading}")
}

fn Sample.pairs_for(self, edit rng: Rng, point: Map<Text, Int>) -> List<(Text, Text)> {
  var pairs = point.map((name, value) => (name, @scales[name].random_text(edit rng, value)))
  rng.shuffle(edit pairs)
  pairs
}

// Returns the reading, or none if both refused for the same reason.
fn Sample.compare_at(self, edit rng: Rng, chart: Chart, point: Map<Text, Int>) -> Reading? {
  pairs = @pairs_for(edit rng, point)
  answer = @model.answer(point) catch refused {
    allowed = @refusals_for(refused, point)
    expect allowed.has(refusal_at(chart, pairs))
    return none
  }

  reading = chart.read(pairs)
  expect reading.figure == figure_for(answer.figure)
  expect reading.notes == answer.steps.map(note_for)
  expect reading.cells.size == answer.sources.size
  for at, source in answer.sources {
    cell = reading.cells[at]
    expect cell.headings == @headings_for(source.headings)
    expect cell.printed == figure_for(source.printed)
    expect cell.merged == source.merged
    expect cell.notes == source.steps.map(note_for)
  }

  expect_working_adds_up(reading)
  @expect_notes_carry_over(point, reading)
  expect not reading.cells.any(cell => @is_forbidden(chart, pairs, cell.headings))
  _ = chart.read(@pairs_for(edit rng, @model.aligned(point))) catch refusal {
    expect refusal is not :forbidden(_, _, _)
  }

  reading
}

fn compare_chart(seed: u64) -> List<Reading> {
  var rng = random.new(seed)
  var sample = random_sample(edit rng)
  chart = sample.chart(edit rng)
  sample.model.rules = sample.model.rules.filter(rule => sample.can_apply(rule))
  points = List.filled_by(25, _ => sample.random_point(edit rng))
  points.filter_map(point => sample.compare_at(edit rng, chart, point))
}

test "a random chart reads as the model says" (seed: u64) { _ = compare_chart(seed) }

test "the random charts reach four-way interpolation, stacked notes and counts" {
  set_time_limit(120s)
  readings = List.filled_by(2000, seed => u64(seed)).flat_map(compare_chart)
  expect readings.size > 14_000
  expect readings.any(reading => reading.cells.size == 8)
  expect readings.any(reading => reading.cells.size == 16)
  expect readings.any(reading => reading.cells.any(cell => cell.notes.size > 2))
  expect readings.any(reading => reading.notes.size > 2)
  expect readings.any(reading => reading.cells.any(cell => cell.weight.numerator.negative))
  inner = readings.flat_map(reading => reading.cells).filter(cell => cell.weight.numerator.negative)
  expect inner.count(cell => cell.figure != cell.printed) > 100
  notes = readings.flat_map(reading => reading.cells.flat_map(cell => cell.notes) + reading.notes)
  counts = notes.filter_map(note => note.tally?.count)
  expect counts.count(count => count == Figure.of(0)) > 200
  expect counts.count(count => count.compare(Figure.of(1)) > 0) > 200
  expect counts.count(count => "{count}".contains("/")) > 20
}

test "the random points are often near misses, under every policy and past the ends" {
  var rng = random.new(0), inside = List<Policy>(), outside = 0
  for _ in 0..2000 {
    sample = random_sample(edit rng)
    point = sample.random_point(edit rng)
    for ruler in sample.model.rulers {
      value = point[ruler.name]
      if ruler.headings.has(value) or ruler.near_headings(value).is_empty() { continue }
      lower = ruler.headings.count(heading => heading < value)
      if 0 < lower < ruler.headings.size { inside.push(ruler.policy) } else { outside += 1 }
    }
  }

  for policy in Policy.all { expect inside.count(other => other == policy) >= 5 }
  expect outside > 50
}

test "near misses read as the model says, on random charts whose notes forbid at headings" {
  var rng = random.new(0), refused_at_headings = 0
  for _ in 0..1000 {
    var sample = random_sample(edit rng)
    bans = List.filled_by(3, at => sample.random_ban(edit rng, "note {at}"))
    sample.model.rules = bans.filter(rule => sample.can_apply(rule))
    chart = sample.chart(edit rng)
    for _ in 0..25 {
      point = sample.random_point(edit rng)
      if sample.model.aligned(point) == point { continue }
      reading = sample.compare_at(edit rng, chart, point)
      _ = sample.model.answer_as_given(point) catch _ { continue }
      if reading is none { refused_at_headings += 1 }
    }
  }

  expect refused_at_headings > 100
}
