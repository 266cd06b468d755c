// A slow, plain reader of charts, written from SPEC.md and NOTES.md. It has its own fractions, and
// calls nothing of the package's. It interpolates one axis at a time, and has no weights.
import smallprint { Beyond, Policy }

pub data Fraction { top: Int, bottom: Int = 1 }

pub fn fraction(top: Int, bottom: Int) -> Fraction {
  common = top.gcd(bottom) * bottom.sign()
  Fraction { top: top / common, bottom: bottom / common }
}

fn Fraction.plus(self, other: Fraction) -> Fraction {
  fraction(@top * other.bottom + other.top * @bottom, @bottom * other.bottom)
}

fn Fraction.times(self, top: Int, bottom: Int) -> Fraction {
  fraction(@top * top, @bottom * bottom)
}

pub data End { beyond: Beyond, limit: Int? }

// The headings are in printed order.
pub data Ruler { name: Text, policy: Policy, headings: List<Int>, below: End?, above: End? }

// A cell or a merged cell, with the headings that it covers on each axis. A blank has no number.
pub data Block { covers: List<List<Int>>, number: Int? }

pub type Relation = equal | unequal | less | at_most | more | at_least
pub data Comparison { name: Text, relation: Relation, number: Int }
pub type Action = add | multiply | replace | raise_to | cap_at | forbid | remark

// A general note is on no blocks and no headings.
pub data Rule {
  mark: Text,
  action: Action,
  number: Int,
  all: List<Comparison>,
  any: List<Comparison>,
  blocks: List<Block>,
  headings: List<(Int, Int)>,
}

pub fn Rule.is_general(self) -> Bool { @blocks.is_empty() and @headings.is_empty() }

pub data Model { rulers: List<Ruler>, blocks: List<Block>, rules: List<Rule> }

// `used` has each cell's headings and then its marks, and at the end the general marks.
pub data Answer { figure: Fraction, used: List<Text> }
pub data Refused { why: Text }

pub fn Model.answer(self, point: Map<Text, Int>) -> Answer fails Refused {
  picks = @rulers.map(ruler => ruler.pick(point[ruler.name]))
  var answer = @answer_under([], picks, point)
  for rule in @rules {
    if rule.is_general() { rule.apply(edit answer, point) }
  }

  answer
}

// Returns the one heading that a value is read at, or the two that it's interpolated from.
fn Ruler.pick(self, value: Int) -> List<Int> fails Refused {
  if @headings.has(value) { return [value] }
  lower = @headings.filter(heading => heading < value).sorted().reversed()
  higher = @headings.filter(heading => heading > value).sorted()
  if lower.is_empty() {
    end = @below else fail Refused { why: "{@name} too low" }
    if end.limit is some(limit) and value < limit { fail Refused { why: "{@name} too low" } }
    return if end.beyond == :extrapolated { [higher[0], higher[1]] } else { [higher[0]] }
  }

  if higher.is_empty() {
    end = @above else fail Refused { why: "{@name} too high" }
    if end.limit is some(limit) and value > limit { fail Refused { why: "{@name} too high" } }
    return if end.beyond == :extrapolated { [lower[1], lower[0]] } else { [lower[0]] }
  }

  match @policy {
    :exact => fail Refused { why: "{@name} between {lower[0]} and {higher[0]}" }
    :next_higher => [higher[0]]
    :next_lower => [lower[0]]
    :interpolated => [lower[0], higher[0]]
  }
}

fn Model.answer_under(self, chosen: [Int], picks: [List<Int>], point: Map<Text, Int>) -> Answer
    fails Refused {
  if chosen.size == picks.size { return @cell_answer(chosen, point) }
  pick = picks[chosen.size]
  first = @answer_under(chosen + [pick[0]], picks, point)
  if pick.size == 1 { return first }
  second = @answer_under(chosen + [pick[1]], picks, point)
  value = point[@rulers[chosen.size].name]
  rise = second.figure.plus(first.figure.times(-1, 1))
  figure = first.figure.plus(rise.times(value - pick[0], pick[1] - pick[0]))
  Answer { figure, used: first.used + second.used }
}

pub fn Block.holds(self, headings: [Int]) -> Bool {
  for axis, heading in headings {
    if not @covers[axis].has(heading) { return false }
  }

  true
}

fn Model.cell_answer(self, headings: [Int], point: Map<Text, Int>) -> Answer fails Refused {
  name = headings.map(heading => "{heading}").join(" ")
  block = @blocks.first_where(each => each.holds(headings)) else panic("blocks cover the chart")
  number = block.number else fail Refused { why: "blank {name}" }
  var answer = Answer { figure: Fraction { top: number }, used: [name] }
  for rule in @rules {
    is_under_heading = rule.headings.any(((axis, heading)) => headings[axis] == heading)
    if rule.blocks.has(block) or is_under_heading { rule.apply(edit answer, point) }
  }

  answer
}

// A comparison with a missing fact counts as `if_unknown`.
fn Rule.holds(self, point: Map<Text, Int>, if_unknown: Bool) -> Bool {
  @all.all(comparison => comparison.holds(point) else if_unknown)
    and (@any.is_empty() or @any.any(comparison => comparison.holds(point) else if_unknown))
}

fn Comparison.holds(self, point: Map<Text, Int>) -> Bool? {
  value = try point.get(@name)
  match @relation {
    :equal => value == @number
    :unequal => value != @number
    :less => value < @number
    :at_most => value <= @number
    :more => value > @number
    :at_least => value >= @number
  }
}

fn Rule.apply(self, edit answer: Answer, point: Map<Text, Int>) fails Refused {
  if @holds(point, true) != @holds(point, false) { fail Refused { why: "{@mark} needs a fact" } }
  if not @holds(point, true) { return }
  figure = answer.figure
  own = Fraction { top: @number }
  is_less = figure.top < @number * figure.bottom
  answer.used.push(@mark)
  answer.figure = match @action {
    :add => figure.plus(own)
    :multiply => figure.times(@number, 1)
    :replace => own
    :raise_to => if is_less { own } else { figure }
    :cap_at => if is_less { figure } else { own }
    :forbid => fail Refused { why: "{@mark} forbids" }
    :remark => figure
  }
}
