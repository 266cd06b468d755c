// Makes up charts and points for the model.
import random { Rng }
import smallprint { Beyond, PartStep, Policy, Span }
import ./model { Action, Block, Comparison, End, Fraction, Meter, Model, Relation, Rule, Ruler }
import ./model { fraction }
import ./scales { Scale, one_of, random_parts, random_scale }

pub const facts: List<Text> = ["wind", "heat", "soil"]

// A model, with the scale of each of its axes and facts.
pub data Sample { model: Model, scales: Map<Text, Scale> }

pub fn random_sample(edit rng: Rng) -> Sample {
  names = List.filled_by(1 + rng.below(4), at => "axis {at}")
  scales = Map.of(names + facts, name => (name, random_scale(edit rng)))

  // Chance alone would seldom let all four axes interpolate.
  policies: List<Policy> = if rng.below(2) == 0 { [:interpolated] } else { Policy.all[..] }
  rulers = names.map(name => random_ruler(edit rng, name, scales[name], policies))
  var sample = Sample { model: Model { rulers, blocks: [], rules: [] }, scales }
  sample.model.blocks = sample.random_blocks(edit rng, rulers.map(ruler => ruler.headings))
  sample.model.rules = List.filled_by(rng.below(9), at => sample.random_rule(edit rng, "note {at}"))
  sample
}

fn random_ruler(edit rng: Rng, name: Str, scale: Scale, policies: [Policy]) -> Ruler {
  if scale is :labels(labels) {
    places = List.filled_by(labels.size, at => Int(at))
    return Ruler { name, policy: :exact, headings: places, below: none, above: none }
  }

  policy = one_of(edit rng, policies)

  // A tolerance is a number of halves, and every gap is made wider than twice that.
  halves: Int? = if rng.below(3) == 0 { rng.below(6) } else { none }
  var headings: List<Int> = [rng.below(4) - 3]
  for at in 0..one_of(edit rng, [0, 1, 1, 2, 2, 3, 4, 6]) {
    headings.push(headings[at] + (halves else 0) + 1 + rng.below(4))
  }

  can_extrapolate = policy == :interpolated and headings.size > 1
  below = random_end(edit rng, can_extrapolate, headings[0] - 1)
  above = random_end(edit rng, can_extrapolate, headings[headings.size - 1] + 1)
  if rng.below(2) == 0 { headings.reverse() }
  Ruler { name, policy, headings, below, above, tolerance: halves.map(top => fraction(top, 2)) }
}

fn random_end(edit rng: Rng, can_extrapolate: Bool, limit: Int) -> End? {
  if rng.below(3) == 0 { return none }
  beyond = if can_extrapolate { one_of(edit rng, Beyond.all) } else { :end_heading }
  End { beyond, limit: if rng.below(2) == 0 { limit } else { none } }
}

fn random_number(edit rng: Rng) -> Fraction {
  fraction(rng.below(120) - 20, random_parts(edit rng))
}

// Cuts a block in two at random, until the pieces are single cells or are left merged.
fn Sample.random_blocks(self, edit rng: Rng, covers: [List<Int>]) -> List<Block> {
  wide = List.filled_by(covers.size, axis => axis).filter(axis => covers[axis].size > 1)
  if wide.is_empty() or rng.below(8) == 0 { return [@random_block(edit rng, covers)] }
  axis = one_of(edit rng, wide)
  var first = copy covers, second = copy covers
  second[axis] = first[axis].split_off(1 + rng.below(covers[axis].size - 1))
  @random_blocks(edit rng, first) + @random_blocks(edit rng, second)
}

// Most single cells have no spans, and are entered by `row` or `cell`.
fn Sample.random_block(self, edit rng: Rng, covers: [List<Int>]) -> Block {
  number = if rng.below(16) == 0 { none } else { random_number(edit rng) }
  if covers.all(run => run.size == 1) and rng.below(8) > 0 {
    return Block { covers, number, reason: "", merged: none }
  }

  spans = List.filled_by(covers.size, axis => @random_span(edit rng, axis, covers[axis]))
  Block { covers, number, reason: "reason {rng.below(100)}", merged: spans }
}

fn Sample.random_span(self, edit rng: Rng, axis: Int, run: [Int]) -> Span {
  first = @scale_of(axis).random_text(edit rng, run[0])
  last = @scale_of(axis).random_text(edit rng, run[run.size - 1])
  var spans: List<Span> = [:through(first, last), :through(last, first)]
  if run.size == 1 { spans.push(:at(first)) }
  if run == @model.rulers[axis].headings { spans.push(:all) }
  one_of(edit rng, spans)
}

pub fn Sample.scale_of(self, axis: Int) -> Scale { @scales[@model.rulers[axis].name] }

fn Sample.random_comparison(self, edit rng: Rng) -> Comparison {
  name = one_of(edit rng, @scales.keys())
  scale = @scales[name]
  relations: List<Relation> = if scale is :labels(_) {
    [:equal, :among, :unequal]
  } else {
    Relation.all[..]
  }

  Comparison {
    name,
    relation: one_of(edit rng, relations),
    number: scale.random_value(edit rng),
    others: List.filled_by(rng.below(5), _ => scale.random_value(edit rng)),
  }
}

fn Sample.random_comparisons(self, edit rng: Rng) -> List<Comparison> {
  List.filled_by(one_of(edit rng, [0, 0, 0, 1, 1, 2, 3, 4]), _ => @random_comparison(edit rng))
}

// Only an action that has an amount can count it, and only from a number.
fn Sample.random_meter(self, edit rng: Rng, action: Action) -> Meter? {
  name = one_of(edit rng, @scales.keys())
  if action is :forbid | :remark or @scales[name] is :labels(_) or rng.below(2) == 0 { return none }
  direction = one_of(edit rng, [1, -1])
  threshold = @scales[name].random_value(edit rng)
  Meter {
    name,
    direction,
    threshold,
    end: if rng.below(2) == 0 { threshold + direction * (1 + rng.below(4)) } else { none },
    step: fraction(1 + rng.below(3), 1 + rng.below(2)),
    part: one_of(edit rng, PartStep.all),
    rate: fraction(rng.below(7) - 3, 1 + rng.below(2)),
  }
}

fn Sample.random_rule(self, edit rng: Rng, mark: Str) -> Rule {
  is_general = rng.below(3) == 0
  headings = List.filled_by(if is_general { 0 } else { rng.below(4) }, _ => {
    axis = rng.below(@model.rulers.size)
    (Int(axis), one_of(edit rng, @model.rulers[axis].headings))
  })

  action = one_of(edit rng, Action.all)
  Rule {
    mark,
    text: "the text of {mark}",
    action,
    number: random_number(edit rng),
    meter: @random_meter(edit rng, action),
    all: @random_comparisons(edit rng),
    any: @random_comparisons(edit rng),
    blocks: @model.blocks.filter(
      block => not is_general and block.number is not none and rng.below(3) == 0
    ),
    headings,
  }
}

// A rule that forbids at a heading or two, which is where a near miss could get round it.
pub fn Sample.random_ban(self, edit rng: Rng, mark: Str) -> Rule {
  all = List.filled_by(1 + rng.below(2), _ => {
    ruler = one_of(edit rng, @model.rulers)
    relations: List<Relation> = [:equal, :at_least, :at_most]
    relation = if @scales[ruler.name] is :labels(_) { :equal } else { one_of(edit rng, relations) }
    Comparison { name: ruler.name, relation, number: one_of(edit rng, ruler.headings), others: [] }
  })

  Rule { ..@random_rule(edit rng, mark), action: :forbid, meter: none, all }
}

// The model has only whole numbers, so a rule's are doubled to leave one in each gap.
pub fn Sample.can_apply(self, rule: Rule) -> Bool {
  var names = List<Text>()
  for comparison in rule.all + rule.any { names.push_unique(comparison.name) }
  values = names.map(name => (name, @scales[name].doubled_values()))
  Rule { ..rule, all: rule.all.map(doubled), any: rule.any.map(doubled) }.holds_somewhere(
    values,
    Map(),
  )
}

fn doubled(comparison: Comparison) -> Comparison {
  Comparison {
    ..comparison,
    number: 2 * comparison.number,
    others: comparison.others.map(other => 2 * other),
  }
}

pub fn Sample.random_point(self, edit rng: Rng) -> Map<Text, Int> {
  var point = Map.of(@model.rulers, ruler => {
    is_labeled = @scales[ruler.name] is :labels(_)
    var offsets: List<Int> = [-2, -1, 0, 0, 1, 2]
    if ruler.tolerance is not none { offsets.extend([-3, 3]) }
    offset = if is_labeled { 0 } else { one_of(edit rng, offsets) }
    (ruler.name, one_of(edit rng, ruler.headings) + offset)
  })

  for fact in facts {
    if rng.below(5) > 0 { point[fact] = @scales[fact].random_value(edit rng) }
  }

  point
}
