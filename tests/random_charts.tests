// Enters random charts in both the package and the model, and compares what they answer.
import random { Rng }
import smallprint { Axis, Beyond, Chart, Condition, Draft, Effect, Fact, Figure, Footnote, Place }
import smallprint { Policy, Reading, Refusal, Span, UsedNote }
import ./helpers { figure }
import ./model { Action, Block, Comparison, End, Fraction, Model, Refused, Relation, Rule, Ruler }
import ./model { Step }

const facts: List<Text> = ["wind", "heat", "soil"]

fn one_of<T: Copy + Owned>(edit rng: Rng, choices: [T]) -> T { choices[rng.below(choices.size)] }

fn random_ruler(edit rng: Rng, name: Str) -> Ruler {
  policy = one_of(edit rng, Policy.all[..] + [Policy.interpolated, :interpolated])
  var headings: List<Int> = [rng.below(4) - 3]
  for at in 0..rng.below(4) { headings.push(headings[at] + 1 + rng.below(4)) }
  can_extrapolate = policy == :interpolated and headings.size > 1
  below = random_end(edit rng, can_extrapolate, headings[0] - 1)
  above = random_end(edit rng, can_extrapolate, headings[headings.size - 1] + 1)
  if rng.below(2) == 0 { headings.reverse() }
  Ruler { name, policy, headings, below, above }
}

fn random_end(edit rng: Rng, can_extrapolate: Bool, limit: Int) -> End? {
  if rng.below(3) == 0 { return none }
  beyond = if can_extrapolate { one_of(edit rng, Beyond.all) } else { :end_heading }
  End { beyond, limit: if rng.below(2) == 0 { limit } else { none } }
}

fn spans_of(covers: [List<Int>]) -> List<Span> {
  covers.map(run => Span.through("{run[0]}", "{run[run.size - 1]}"))
}

fn random_block(edit rng: Rng, covers: [List<Int>]) -> Block {
  number = if rng.below(10) == 0 { none } else { rng.below(120) - 20 }
  Block { covers, number, reason: "reason {rng.below(100)}", merged: spans_of(covers) }
}

// Cuts a block in two at random, until the pieces are single cells or are left merged.
fn random_blocks(edit rng: Rng, covers: [List<Int>]) -> List<Block> {
  wide = List.filled_by(covers.size, axis => axis).filter(axis => covers[axis].size > 1)
  if wide.is_empty() or rng.below(8) == 0 { return [random_block(edit rng, covers)] }
  axis = one_of(edit rng, wide)
  var first = copy covers, second = copy covers
  second[axis] = first[axis].split_off(1 + rng.below(covers[axis].size - 1))
  random_blocks(edit rng, first) + random_blocks(edit rng, second)
}

fn random_comparisons(edit rng: Rng, rulers: [Ruler]) -> List<Comparison> {
  names = rulers.map(ruler => ruler.name) + facts
  List.filled_by(one_of(edit rng, [0, 0, 0, 1, 1, 2, 3, 4]), _ => Comparison {
    name: one_of(edit rng, names),
    relation: one_of(edit rng, Relation.all),
    number: rng.below(5) - 1,
    others: List.filled_by(rng.below(5), _ => rng.below(5) - 1),
  })
}

fn random_rule(edit rng: Rng, mark: Str, rulers: [Ruler], blocks: [Block]) -> Rule {
  is_general = rng.below(3) == 0
  axis = rng.below(rulers.size)
  heading = one_of(edit rng, rulers[axis].headings)
  Rule {
    mark,
    text: "the text of {mark}",
    action: one_of(edit rng, Action.all),
    number: rng.below(60) - 5,
    all: random_comparisons(edit rng, rulers),
    any: random_comparisons(edit rng, rulers),
    blocks: blocks.filter(
      block => not is_general and block.number is not none and rng.below(3) == 0
    ),
    headings: if is_general or rng.below(2) == 0 { [] } else { [(axis, heading)] },
  }
}

fn random_model(edit rng: Rng) -> Model {
  rulers = List.filled_by(1 + rng.below(3), at => random_ruler(edit rng, "axis {at}"))
  blocks = random_blocks(edit rng, rulers.map(ruler => ruler.headings))
  rules = List.filled_by(rng.below(9), at => random_rule(edit rng, "note {at}", rulers, blocks))
  Model { rulers, blocks, rules }
}

fn random_point(edit rng: Rng, model: Model) -> Map<Text, Int> {
  var point = Map.of(model.rulers, ruler => {
    (ruler.name, one_of(edit rng, ruler.headings) + one_of(edit rng, [-2, -1, 0, 0, 1, 2]))
  })

  for fact in facts {
    if rng.below(5) > 0 { point[fact] = rng.below(5) - 1 }
  }

  point
}

fn axis_for(ruler: Ruler) -> Axis {
  headings = ruler.headings.map(heading => "{heading}")
  var axis = Axis.numbered(ruler.name, ruler.policy, headings)
  if ruler.below is some(end) {
    axis = axis.allow_below(end.beyond, end.limit.map(n => "{n}"))
  }

  if ruler.above is some(end) {
    axis = axis.allow_above(end.beyond, end.limit.map(n => "{n}"))
  }

  axis
}

fn condition_for(comparison: Comparison) -> Condition {
  (name, number) = (comparison.name, "{comparison.number}")
  match comparison.relation {
    :equal => :equals(name, number)
    :among => :one_of(name, [number] + comparison.others.map(other => "{other}"))
    :unequal => :other_than(name, number)
    :less => :below(name, number)
    :at_most => :at_most(name, number)
    :more => :above(name, number)
    :at_least => :at_least(name, number)
  }
}

fn footnote_for(rule: Rule) -> Footnote {
  effect: Effect = match rule.action {
    :add => :add("{rule.number}")
    :multiply => :multiply("{rule.number}")
    :replace => :replace("{rule.number}")
    :raise_to => :raise_to("{rule.number}")
    :cap_at => :cap_at("{rule.number}")
    :forbid => :forbid
    :remark => :remark
  }

  when = rule.all.map(condition_for)
  Footnote { mark: rule.mark, text: rule.text, effect, when, when_any: rule.any.map(condition_for) }
}

fn chart_for(model: Model) -> Chart {
  var draft = Draft(model.rulers.map(axis_for), facts.map(name => Fact.number(name)))
  for block in model.blocks {
    spans = spans_of(block.covers)
    if block.number is some(number) {
      draft.merge(spans, "{number}")
    } else {
      draft.blank(spans, block.reason)
    }
  }

  for rule in model.rules {
    places = rule.blocks.map(block => Place.cell(block.covers.map(run => "{run[0]}")))
      + rule.headings.map(((axis, heading)) => Place.heading("axis {axis}", "{heading}"))
    footnote = footnote_for(rule)
    if rule.is_general() { draft.general_note(footnote) } else { draft.footnote(places, footnote) }
  }

  Chart(draft)
}

fn figure_for(fraction: Fraction) -> Figure { figure("{fraction.top}/{fraction.bottom}") }
fn headings_for(headings: [Int]) -> List<Text> { headings.map(heading => "{heading}") }

fn note_for(step: Step) -> UsedNote {
  (before, after) = (figure_for(step.before), figure_for(step.after))
  UsedNote { mark: step.mark, text: step.text, before, after }
}

// There's just one, unless several missing facts could each decide a note.
fn refusals_for(refused: Refused, point: Map<Text, Int>) -> List<Refusal> {
  match refused {
    :too_low(axis, lowest) => [:too_low(axis, Figure.of(point[axis]), Figure.of(lowest))]
    :too_high(axis, highest) => [:too_high(axis, Figure.of(point[axis]), Figure.of(highest))]
    :between(axis, lower, higher) => [
      :between_headings(axis, Figure.of(point[axis]), Figure.of(lower), Figure.of(higher)),
    ]
    :blank(headings, reason) => [:blank(headings_for(headings), reason)]
    :needs_one_of(names, mark) => names.map(name => Refusal.missing_fact(name, mark))
    :forbidden(mark, text, headings) => [:forbidden(mark, text, headings_for(headings))]
  }
}

fn after_notes(start: Figure, notes: [UsedNote]) -> Figure {
  var running = start
  for note in notes {
    expect note.before == running
    running = note.after
  }

  running
}

fn expect_working_adds_up(reading: Reading) {
  var total = Figure.of(0), weights = Figure.of(0)
  for cell in reading.cells {
    expect cell.weight != Figure.of(0)
    expect cell.figure == after_notes(cell.printed, cell.notes)
    total = total.add(cell.figure.mul(cell.weight))
    weights = weights.add(cell.weight)
  }

  expect weights == Figure.of(1)
  expect reading.figure == after_notes(total, reading.notes)
}

fn refusal_at(chart: Chart, pairs: [(Text, Text)]) -> Refusal {
  reading = chart.read(pairs) catch refusal { return refusal }
  panic("{pairs} should be refused, but reads as {reading}")
}

// Returns the reading, or none if both refused for the same reason.
fn compare_at(chart: Chart, model: Model, point: Map<Text, Int>) -> Reading? {
  pairs = point.map((name, value) => (name, "{value}"))
  answer = model.answer(point) catch refused {
    allowed = refusals_for(refused, point)
    expect allowed.has(refusal_at(chart, pairs))
    return none
  }

  reading = chart.read(pairs)
  expect reading.figure == figure_for(answer.figure)
  expect reading.notes == answer.steps.map(note_for)
  expect reading.cells.size == answer.sources.size
  for at, source in answer.sources {
    cell = reading.cells[at]
    expect cell.headings == headings_for(source.headings)
    expect cell.printed == figure_for(source.printed)
    expect cell.merged == source.merged
    expect cell.notes == source.steps.map(note_for)
  }

  expect_working_adds_up(reading)
  reading
}

fn compare_chart(seed: u64) -> List<Reading> {
  var rng = random.new(seed)
  model = random_model(edit rng)
  chart = chart_for(model)
  List
    .filled_by(25, _ => random_point(edit rng, model))
    .filter_map(point => { compare_at(chart, model, point) })
}

test "a random chart reads as the model says" (seed: u64) { _ = compare_chart(seed) }

test "the random charts reach three-way interpolation and stacked notes" {
  readings = List.filled_by(300, seed => u64(seed)).flat_map(compare_chart)
  expect readings.size > 2000
  expect readings.any(reading => reading.cells.size == 8)
  expect readings.any(reading => reading.cells.any(cell => cell.notes.size > 2))
  expect readings.any(reading => reading.notes.size > 2)
  expect readings.any(reading => reading.cells.any(cell => cell.weight.numerator.negative))
}
