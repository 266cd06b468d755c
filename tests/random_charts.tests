// Enters random charts in both the package and the model, and compares what they answer.
import random { Rng }
import smallprint { Axis, Beyond, Chart, Condition, Draft, Effect, Fact, Figure, Footnote, Place }
import smallprint { Policy, Reading, Refusal, Span, UsedNote }
import ./helpers { figure }
import ./model { Action, Block, Comparison, End, Model, Refused, Relation, Rule, Ruler }

fn one_of<T: Copy + Owned>(edit rng: Rng, choices: [T]) -> T { choices[rng.below(choices.size)] }

fn random_ruler(edit rng: Rng, name: Str) -> Ruler {
  policy = one_of(edit rng, Policy.all[..] + [Policy.interpolated, :interpolated])
  var headings: List<Int> = [rng.below(4) - 3]
  for at in 0..rng.below(4) { headings.push(headings[at] + 1 + rng.below(4)) }
  can_extrapolate = policy == :interpolated and headings.size > 1
  below = random_end(edit rng, can_extrapolate, headings[0] - 1)
  above = random_end(edit rng, can_extrapolate, headings[headings.size - 1] + 1)
  if rng.below(2) == 0 { headings.reverse() }
  Ruler { name, policy, headings, below, above }
}

fn random_end(edit rng: Rng, can_extrapolate: Bool, limit: Int) -> End? {
  if rng.below(3) == 0 { return none }
  beyond = if can_extrapolate { one_of(edit rng, Beyond.all) } else { :end_heading }
  End { beyond, limit: if rng.below(2) == 0 { limit } else { none } }
}

// Cuts a block in two at random, until the pieces are single cells or are left merged.
fn random_blocks(edit rng: Rng, covers: [List<Int>]) -> List<Block> {
  wide = List.filled_by(covers.size, axis => axis).filter(axis => covers[axis].size > 1)
  if wide.is_empty() or rng.below(8) == 0 {
    return [Block { covers, number: if rng.below(10) == 0 { none } else { rng.below(120) - 20 } }]
  }

  axis = one_of(edit rng, wide)
  var first = copy covers, second = copy covers
  second[axis] = first[axis].split_off(1 + rng.below(covers[axis].size - 1))
  random_blocks(edit rng, first) + random_blocks(edit rng, second)
}

fn random_comparisons(edit rng: Rng, rulers: [Ruler]) -> List<Comparison> {
  names = rulers.map(ruler => ruler.name) + ["fact"]
  List.filled_by(rng.below(3), _ => Comparison {
    name: one_of(edit rng, names),
    relation: one_of(edit rng, Relation.all),
    number: rng.below(5) - 1,
  })
}

fn random_rule(edit rng: Rng, mark: Str, rulers: [Ruler], blocks: [Block]) -> Rule {
  is_general = rng.below(3) == 0
  axis = rng.below(rulers.size)
  heading = one_of(edit rng, rulers[axis].headings)
  Rule {
    mark,
    action: one_of(edit rng, Action.all),
    number: rng.below(60) - 5,
    all: random_comparisons(edit rng, rulers),
    any: random_comparisons(edit rng, rulers),
    blocks: blocks.filter(
      block => not is_general and block.number is not none and rng.below(3) == 0
    ),
    headings: if is_general or rng.below(2) == 0 { [] } else { [(axis, heading)] },
  }
}

fn random_model(edit rng: Rng) -> Model {
  rulers = List.filled_by(1 + rng.below(3), at => random_ruler(edit rng, "axis {at}"))
  blocks = random_blocks(edit rng, rulers.map(ruler => ruler.headings))
  rules = List.filled_by(rng.below(5), at => random_rule(edit rng, "note {at}", rulers, blocks))
  Model { rulers, blocks, rules }
}

fn random_point(edit rng: Rng, model: Model) -> Map<Text, Int> {
  var point = Map.of(model.rulers, ruler => {
    (ruler.name, one_of(edit rng, ruler.headings) + one_of(edit rng, [-2, -1, 0, 0, 1, 2]))
  })

  if rng.below(4) > 0 { point["fact"] = rng.below(5) - 1 }
  point
}

fn axis_for(ruler: Ruler) -> Axis {
  headings = ruler.headings.map(heading => "{heading}")
  var axis = Axis.numbered(ruler.name, ruler.policy, headings)
  if ruler.below is some(end) {
    axis = axis.allow_below(end.beyond, end.limit.map(n => "{n}"))
  }

  if ruler.above is some(end) {
    axis = axis.allow_above(end.beyond, end.limit.map(n => "{n}"))
  }

  axis
}

fn condition_for(comparison: Comparison) -> Condition {
  (name, number) = (comparison.name, "{comparison.number}")
  match comparison.relation {
    :equal => :equals(name, number)
    :unequal => :other_than(name, number)
    :less => :below(name, number)
    :at_most => :at_most(name, number)
    :more => :above(name, number)
    :at_least => :at_least(name, number)
  }
}

fn footnote_for(rule: Rule) -> Footnote {
  effect: Effect = match rule.action {
    :add => :add("{rule.number}")
    :multiply => :multiply("{rule.number}")
    :replace => :replace("{rule.number}")
    :raise_to => :raise_to("{rule.number}")
    :cap_at => :cap_at("{rule.number}")
    :forbid => :forbid
    :remark => :remark
  }

  when = rule.all.map(condition_for)
  Footnote { mark: rule.mark, text: "", effect, when, when_any: rule.any.map(condition_for) }
}

fn chart_for(model: Model) -> Chart {
  var draft = Draft(model.rulers.map(axis_for), [Fact.number("fact")])
  for block in model.blocks {
    spans = block.covers.map(run => Span.through("{run[0]}", "{run[run.size - 1]}"))
    if block.number is some(number) {
      draft.merge(spans, "{number}")
    } else {
      draft.blank(spans, "")
    }
  }

  for rule in model.rules {
    places = rule.blocks.map(block => Place.cell(block.covers.map(run => "{run[0]}")))
      + rule.headings.map(((axis, heading)) => Place.heading("axis {axis}", "{heading}"))
    footnote = footnote_for(rule)
    if rule.is_general() { draft.general_note(footnote) } else { draft.footnote(places, footnote) }
  }

  Chart(draft)
}

fn in_model_words(refusal: Refusal) -> Text {
  match refusal {
    :too_low(axis, _, _) => "{axis} too low"
    :too_high(axis, _, _) => "{axis} too high"
    :between_headings(axis, _, lower, higher) => "{axis} between {lower} and {higher}"
    :blank(headings, _) => "blank {headings.join(" ")}"
    :missing_fact(_, mark) => "{mark} needs a fact"
    :forbidden(mark, _, _) => "{mark} forbids"
    else => "{refusal}"
  }
}

fn after_notes(start: Figure, notes: [UsedNote]) -> Figure {
  var running = start
  for note in notes {
    expect note.before == running
    running = note.after
  }

  running
}

fn expect_working_adds_up(reading: Reading) {
  var total = Figure.of(0), weights = Figure.of(0)
  for cell in reading.cells {
    expect cell.weight != Figure.of(0)
    expect cell.figure == after_notes(cell.printed, cell.notes)
    total = total.add(cell.figure.mul(cell.weight))
    weights = weights.add(cell.weight)
  }

  expect weights == Figure.of(1)
  expect reading.figure == after_notes(total, reading.notes)
}

// Returns the reading, or none if both refused for the same reason.
fn compare_at(chart: Chart, model: Model, point: Map<Text, Int>) -> Reading? {
  pairs = point.map((name, value) => (name, "{value}"))
  reading = chart.read(pairs) catch refusal {
    expect model.answer(point) fails Refused { why: in_model_words(refusal) }
    return none
  }

  answer = model.answer(point)
  used =
    reading.cells.flat_map(cell => [cell.headings.join(" ")] + cell.notes.map(note => note.mark))
  expect reading.figure == figure("{answer.figure.top}/{answer.figure.bottom}")
  expect used + reading.notes.map(note => note.mark) == answer.used
  expect_working_adds_up(reading)
  reading
}

fn compare_chart(seed: u64) -> List<Reading> {
  var rng = random.new(seed)
  model = random_model(edit rng)
  chart = chart_for(model)
  List
    .filled_by(25, _ => random_point(edit rng, model))
    .filter_map(point => { compare_at(chart, model, point) })
}

test "a random chart reads as the model says" (seed: u64) { _ = compare_chart(seed) }

test "the random charts reach three-way interpolation and stacked notes" {
  readings = List.filled_by(300, seed => u64(seed)).flat_map(compare_chart)
  expect readings.size > 2000
  expect readings.any(reading => reading.cells.size == 8)
  expect readings.any(reading => reading.cells.any(cell => cell.notes.size > 1))
  expect readings.any(reading => reading.cells.any(cell => cell.weight.numerator.negative))
}
