// Amounts that are counted from the point, such as "1.20 for each kg or part over 30".
part proofs/counter

import ./figure { Figure }
import ./input { Input }
import ./problems { Mistake, entered_number }
import ./ratio { Ratio, equals_chain, exact, same_product, same_quotient, same_sum, whole }
import ./ratio { same_order }

// Where counting begins, and which way it goes from there.
pub type Threshold = over(Text) | under(Text)

// What part of a step is worth.
pub type PartStep = whole_step | nothing | in_proportion

// The amount is start + rate × count, and the count is how many steps a value is past the
// threshold.
pub data CountedAmount {
  start: Text,
  rate: Text,
  counting: Text,  // the name of a numbered axis or a number fact
  threshold: Threshold,
  step: Text,
  part: PartStep,
  end: Text? = none,  // the value at which counting stops
}

// What a counted amount came to at a point.
pub data Tally { count: Figure, amount: Figure }

type Side = over | under

// A counted amount whose name and numbers have been checked.
pub type Counter {
  internal readonly name: Text,
  side: Side,
  threshold: Figure,
  step: Figure,
  part: PartStep,
  end: Figure?,
  start: Figure,
  rate: Figure,
}
  claim @step.top() > 0
  claim if @end is some(end) { @side.is_past(end, @threshold) }

// `mark` names the note in a mistake.
internal fn Counter.new(entered: CountedAmount, mark: Str, inputs: Map<Text, Input>) -> Counter
    fails Mistake {
  claim if succeeds { result.is_entered_as(entered, inputs) }
  claim if fails mistake { mistake is not :never_applies(_) }

  name = entered.counting
  input = inputs.get(name) else fail :undeclared_name(name)
  if not input.is_number() { fail :not_numbered(name) }
  (side, threshold) = match entered.threshold {
    :over(text) => (Side.over, entered_number(text))
    :under(text) => (Side.under, entered_number(text))
  }

  step = entered_number(entered.step)
  start = entered_number(entered.start)
  rate = entered_number(entered.rate)
  end = if entered.end is some(text) { entered_number(text) } else { none }
  if step.compare(Figure.of(0)) <= 0 { fail :step_not_above_zero(mark) }
  if end is some(last) and not side.passes(last, threshold) { fail :end_not_past_threshold(mark) }
  Counter { name, side, threshold, step, part: entered.part, end, start, rate }
}

internal fn Counter.tally(self, value: Figure) -> Tally {
  claim @gives(result, value)

  count = @count(value)
  extra = @rate.mul(count)
  amount = @start.add(extra)
  spec (start, product) = (exact(@start), exact(@rate).times(exact(count)))
  proof same_sum(start, exact(extra), start, product)
  proof equals_chain(exact(amount), start.plus(exact(extra)), start.plus(product))
  Tally { count, amount }
}

fn Counter.count(self, value: Figure) -> Figure {
  claim exact(result).equals(@count_of(value))

  distance = @distance(value)
  steps = distance.div(@step) else panic("a step is above 0")
  count = @part.applied_to(steps)
  proof @counts_from(value, distance, steps, count)
  count
}

fn PartStep.applied_to(self, steps: Figure) -> Figure {
  claim exact(result).equals(@worth_of(exact(steps)))

  match self {
    :whole_step => steps.ceiling()
    :nothing => steps.floor()
    :in_proportion => steps
  }
}

fn Counter.distance(self, value: Figure) -> Figure {
  claim exact(result).equals(@distance_of(value))

  if not @side.passes(value, @threshold) { return Figure.of(0) }
  last = if @end is some(end) and @side.passes(value, end) { end } else { value }
  match @side {
    :over => last.sub(@threshold)
    :under => @threshold.sub(last)
  }
}

fn Side.passes(self, value: Figure, bound: Figure) -> Bool {
  match self {
    :over => value.compare(bound) > 0
    :under => value.compare(bound) < 0
  }
}

// The tally has the count of this value, and the start plus the rate times that count.
internal spec fn Counter.gives(self, tally: Tally, value: Figure) -> Bool {
  opaque

  exact(tally.count).equals(@count_of(value))
    and exact(tally.amount).equals(exact(@start).plus(exact(@rate).times(exact(tally.count))))
}

spec fn Counter.count_of(self, value: Figure) -> Ratio { @part.worth_of(@steps_of(value)) }

spec fn Counter.steps_of(self, value: Figure) -> Ratio { @distance_of(value).over(exact(@step)) }

spec fn PartStep.worth_of(self, steps: Ratio) -> Ratio {
  if steps.bottom <= 0 { return steps }
  match self {
    :whole_step => whole(steps.top.ceil_div(steps.bottom))
    :nothing => whole(steps.top.floor_div(steps.bottom))
    :in_proportion => steps
  }
}

// How far the value is past the threshold, but at least 0, and no further than the end is.
spec fn Counter.distance_of(self, value: Figure) -> Ratio {
  own = @side.excess(value, @threshold)
  if own.top <= 0 { return whole(0) }
  if @end is some(end) and @side.is_past(value, end) { @side.excess(end, @threshold) } else { own }
}

spec fn Side.excess(self, value: Figure, bound: Figure) -> Ratio {
  if self is :over { exact(value).minus(exact(bound)) } else { exact(bound).minus(exact(value)) }
}

spec fn Side.is_past(self, value: Figure, bound: Figure) -> Bool { @excess(value, bound).top > 0 }

internal spec fn Counter.is_entered_as(
  self,
  entered: CountedAmount,
  inputs: Map<Text, Input>,
) -> Bool {
  opaque

  has_threshold = match entered.threshold {
    :over(text) => @side is :over and Figure.read(text) == @threshold
    :under(text) => @side is :under and Figure.read(text) == @threshold
  }

  has_end = if entered.end is some(text) {
    @end is some(end) and Figure.read(text) == end
  } else {
    @end is none
  }

  @name == entered.counting
    and inputs.get(@name) is some(input)
    and input.labels.is_empty()
    and has_threshold
    and Figure.read(entered.step) == @step
    and @part == entered.part
    and has_end
    and Figure.read(entered.start) == @start
    and Figure.read(entered.rate) == @rate
}

// These hold of every tally in a reading, since the claims on a reading say that `gives` does.

pub proof fn Counter.never_counts_below_zero(self, value: Figure, tally: Tally) {
  require @gives(tally, value)
  claim tally.count.top() >= 0
}

pub proof fn Counter.never_falls(self, nearer: Figure, near: Tally, further: Figure, far: Tally) {
  require @gives(near, nearer), @gives(far, further)
  require if @side is :over { not further.is_below(nearer) } else { not nearer.is_below(further) }
  claim not far.count.is_below(near.count)

  @distance_keeps_order(nearer, further)
  dividing_keeps_order(@distance_of(nearer), @distance_of(further), exact(@step))
  @part.keeps_order(@steps_of(nearer), @steps_of(further))
  same_order(exact(near.count), exact(far.count), @count_of(nearer), @count_of(further))
}

pub proof fn Counter.counts_whole_steps(self, value: Figure, tally: Tally, steps: Int) {
  require @gives(tally, value), @distance_of(value).equals(whole(steps).times(exact(@step)))
  claim tally.count.is_ratio(steps, 1)

  @part.same_worth(@steps_of(value), whole(steps))
  equals_chain(exact(tally.count), @count_of(value), whole(steps))
}
