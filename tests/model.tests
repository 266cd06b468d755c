// A slow, plain reader of charts, written from SPEC.md, README.md and NOTES.md. It has its own
// fractions, and calls nothing of the package's. It interpolates one axis at a time, and has no
// weights.
import smallprint { Beyond, PartStep, Policy, Span }

pub data Fraction { top: Int, bottom: Int = 1 }

pub fn fraction(top: Int, bottom: Int) -> Fraction {
  common = top.gcd(bottom) * bottom.sign()
  Fraction { top: top / common, bottom: bottom / common }
}

fn Fraction.plus(self, other: Fraction) -> Fraction {
  bottom = @bottom / @bottom.gcd(other.bottom) * other.bottom
  fraction(@top * (bottom / @bottom) + other.top * (bottom / other.bottom), bottom)
}

fn Fraction.times(self, top: Int, bottom: Int) -> Fraction {
  fraction(@top * top, @bottom * bottom)
}

pub data End { beyond: Beyond, limit: Int? }

// The headings are in printed order.
pub data Ruler {
  name: Text,
  policy: Policy,
  headings: List<Int>,
  below: End?,
  above: End?,
  tolerance: Fraction? = none,
}

// A cell or a merged cell, with the headings that it covers on each axis. A blank has no number.
pub data Block { covers: List<List<Int>>, number: Fraction?, reason: Text, merged: List<Span>? }

// Only `among` looks at the `others`.
pub type Relation = equal | among | unequal | less | at_most | more | at_least
pub data Comparison { name: Text, relation: Relation, number: Int, others: List<Int> }

pub type Action = add | multiply | replace | raise_to | cap_at | forbid | remark

// `direction` is 1 to count over the threshold, and -1 to count under it.
pub data Meter {
  name: Text,
  direction: Int,
  threshold: Int,
  end: Int?,
  step: Fraction,
  part: PartStep,
  rate: Fraction,
}

// A general note is on no blocks and no headings. With a meter, `number` is the amount's start.
pub data Rule {
  mark: Text,
  text: Text,
  action: Action,
  number: Fraction,
  meter: Meter?,
  all: List<Comparison>,
  any: List<Comparison>,
  blocks: List<Block>,
  headings: List<(Int, Int)>,
}

pub fn Rule.is_general(self) -> Bool { @blocks.is_empty() and @headings.is_empty() }

pub data Model { rulers: List<Ruler>, blocks: List<Block>, rules: List<Rule> }

pub data Metered { count: Fraction, amount: Fraction }
pub data Step { mark: Text, text: Text, before: Fraction, after: Fraction, metered: Metered? }
pub data Source { headings: List<Int>, printed: Fraction, merged: List<Span>?, steps: List<Step> }
pub data Answer { figure: Fraction, sources: List<Source>, steps: List<Step> = [] }

pub type Refused =
  | too_low(axis: Text, lowest: Int)
  | too_high(axis: Text, highest: Int)
  | between(axis: Text, lower: Int, higher: Int)
  | blank(headings: List<Int>, reason: Text)
  | needs_one_of(facts: List<Text>, mark: Text)
  | forbidden(mark: Text, text: Text, headings: List<Int>)
  | extrapolated(axis: Text, mark: Text, text: Text)

pub fn Model.answer(self, point: Map<Text, Int>) -> Answer fails Refused {
  answer = @answer_as_given(point)
  forbidding = Model { ..self, rules: @rules.filter(rule => rule.action == :forbid) }
  _ = forbidding.answer_as_given(@aligned(point))
  for axis, ruler in @rulers {
    if ruler.is_past_an_end(point[ruler.name]) { @check_pairs(axis, answer.sources) }
  }

  answer
}

pub fn Ruler.is_past_an_end(self, value: Int) -> Bool {
  @headings.all(heading => heading < value) or @headings.all(heading => heading > value)
}

// Looks at each two sources that differ only on this axis.
fn Model.check_pairs(self, axis: Size, sources: [Source]) fails Refused {
  pairs = sources.group_by(source => source.headings[..axis] + source.headings[axis + 1..])
  for rule in @rules {
    for _, pair in pairs {
      if pair.size == 1 { continue }
      changed = pair.count(source => source.steps.any(step => step.mark == rule.mark))
      is_refused = match rule.action {
        :add | :multiply | :replace => changed == 1
        :raise_to | :cap_at => changed > 0
        :forbid | :remark => false
      }

      if is_refused { fail :extrapolated(@rulers[axis].name, rule.mark, rule.text) }
    }
  }
}

// Puts all of a point's near misses on their headings.
pub fn Model.aligned(self, point: Map<Text, Int>) -> Map<Text, Int> {
  var aligned = copy point
  for ruler in @rulers {
    for heading in ruler.near_headings(point[ruler.name]) { aligned[ruler.name] = heading }
  }

  aligned
}

pub fn Model.answer_as_given(self, point: Map<Text, Int>) -> Answer fails Refused {
  picks = @rulers.map(ruler => ruler.pick(point[ruler.name]))
  answer = @answer_under([], picks, point)
  (figure, steps) = follow(@rules.filter(rule => rule.is_general()), answer.figure, point, [])
  Answer { ..answer, figure, steps }
}

// Returns the one heading that a value is read at, or the two that it's interpolated from.
// A tolerance overrules the policy, but not an end.
fn Ruler.pick(self, value: Int) -> List<Int> fails Refused {
  near = @near_headings(value)
  if near.is_empty() { return @pick_by_policy(value) }
  _ = @pick_by_policy(value) catch :between(_, _, _) { return near }
  near
}

pub fn Ruler.near_headings(self, value: Int) -> List<Int> {
  tolerance = @tolerance else return []
  @headings.filter(heading => (heading - value).abs() * tolerance.bottom <= tolerance.top)
}

fn Ruler.pick_by_policy(self, value: Int) -> List<Int> fails Refused {
  if @headings.has(value) { return [value] }
  lower = @headings.filter(heading => heading < value).sorted().reversed()
  higher = @headings.filter(heading => heading > value).sorted()
  if lower.is_empty() {
    end = @below else fail :too_low(@name, higher[0])
    if end.limit is some(limit) and value < limit { fail :too_low(@name, limit) }
    return if end.beyond == :extrapolated { [higher[0], higher[1]] } else { [higher[0]] }
  }

  if higher.is_empty() {
    end = @above else fail :too_high(@name, lower[0])
    if end.limit is some(limit) and value > limit { fail :too_high(@name, limit) }
    return if end.beyond == :extrapolated { [lower[1], lower[0]] } else { [lower[0]] }
  }

  match @policy {
    :exact => fail :between(@name, lower[0], higher[0])
    :next_higher => [higher[0]]
    :next_lower => [lower[0]]
    :interpolated => [lower[0], higher[0]]
  }
}

fn Model.answer_under(self, chosen: [Int], picks: [List<Int>], point: Map<Text, Int>) -> Answer
    fails Refused {
  if chosen.size == picks.size { return @cell_answer(chosen, point) }
  pick = picks[chosen.size]
  first = @answer_under(chosen + [pick[0]], picks, point)
  if pick.size == 1 { return first }
  second = @answer_under(chosen + [pick[1]], picks, point)
  value = point[@rulers[chosen.size].name]
  rise = second.figure.plus(first.figure.times(-1, 1))
  figure = first.figure.plus(rise.times(value - pick[0], pick[1] - pick[0]))
  Answer { figure, sources: first.sources + second.sources }
}

pub fn Block.holds(self, headings: [Int]) -> Bool {
  for axis, heading in headings {
    if not @covers[axis].has(heading) { return false }
  }

  true
}

fn Model.cell_answer(self, headings: [Int], point: Map<Text, Int>) -> Answer fails Refused {
  block = @blocks.first_where(each => each.holds(headings)) else panic("blocks cover the chart")
  printed = block.number else fail :blank(headings, block.reason)
  rules = @rules.filter(rule => {
    rule.blocks.has(block) or rule.headings.any(((axis, heading)) => headings[axis] == heading)
  })

  (figure, steps) = follow(rules, printed, point, headings)
  var on_cell = copy point
  for axis, ruler in @rulers {
    if ruler.policy == :interpolated { on_cell[ruler.name] = headings[axis] }
  }

  _ = follow(rules.filter(rule => rule.action == :forbid), printed, on_cell, headings)
  Answer { figure, sources: [Source { headings, printed, merged: block.merged, steps }] }
}

// A comparison with a missing fact counts as `if_unknown`.
fn Rule.holds(self, point: Map<Text, Int>, if_unknown: Bool) -> Bool {
  @all.all(comparison => comparison.holds(point) else if_unknown)
    and (@any.is_empty() or @any.any(comparison => comparison.holds(point) else if_unknown))
}

// Tries every way to give each name one of its values.
pub fn Rule.holds_somewhere(self, values: [(Text, List<Int>)], point: Map<Text, Int>) -> Bool {
  if not @holds(point, true) { return false }
  (name, choices) = values.first() else return true
  choices.any(value => {
    var next = copy point
    next[name] = value
    @holds_somewhere(values[1..], next)
  })
}

fn Comparison.holds(self, point: Map<Text, Int>) -> Bool? {
  value = try point.get(@name)
  match @relation {
    :equal => value == @number
    :among => value == @number or @others.has(value)
    :unequal => value != @number
    :less => value < @number
    :at_most => value <= @number
    :more => value > @number
    :at_least => value >= @number
  }
}

// Returns the missing facts that could still change whether a rule in doubt holds.
fn Rule.open_facts(self, point: Map<Text, Int>) -> List<Text> {
  is_any_settled = @any.any(comparison => comparison.holds(point) == true)
  open = if is_any_settled { @all } else { @all + @any }
  open.map(comparison => comparison.name).filter(name => not point.has(name))
}

// Walks from the threshold to the value or the end, and then takes off one step at a time.
fn Meter.count(self, value: Int) -> Fraction {
  var at = @threshold, left = Fraction { top: 0 }, steps = 0
  while (value - at) * @direction > 0 and @end != at {
    at += @direction
    left = left.plus(Fraction { top: 1 })
  }

  while left.top * @step.bottom >= @step.top * left.bottom {
    left = left.plus(@step.times(-1, 1))
    steps += 1
  }

  Fraction { top: steps }.plus(match @part {
    :whole_step => Fraction { top: left.top.sign() }
    :nothing => Fraction { top: 0 }
    :in_proportion => left.times(@step.bottom, @step.top)
  })
}

fn Rule.metered(self, point: Map<Text, Int>) -> Metered? fails Refused {
  meter = try @meter
  count = meter.count(point.get(meter.name) else fail :needs_one_of([meter.name], @mark))
  Metered { count, amount: @number.plus(meter.rate.times(count.top, count.bottom)) }
}

pub fn follow(
  rules: [Rule],
  start: Fraction,
  point: Map<Text, Int>,
  headings: [Int],
) -> (Fraction, List<Step>) fails Refused {
  var figure = start, steps = List<Step>()
  for rule in rules {
    if not rule.holds(point, true) { continue }
    if not rule.holds(point, false) { fail :needs_one_of(rule.open_facts(point), rule.mark) }
    metered = rule.metered(point)
    own = metered?.amount else rule.number
    is_less = figure.top * own.bottom < own.top * figure.bottom
    after = match rule.action {
      :add => figure.plus(own)
      :multiply => figure.times(own.top, own.bottom)
      :replace => own
      :raise_to => if is_less { own } else { figure }
      :cap_at => if is_less { figure } else { own }
      :forbid => fail :forbidden(rule.mark, rule.text, headings)
      :remark => figure
    }

    steps.push(Step { mark: rule.mark, text: rule.text, before: figure, after, metered })
    figure = after
  }

  (figure, steps)
}
