// Amounts that are counted from the point, such as "1.20 for each kg or part over 30".
import ./figure { Figure }
import ./input { Input }
import ./problems { Mistake, entered_number }

// Where counting begins, and which way it goes from there.
pub type Threshold = over(Text) | under(Text)

// What part of a step is worth.
pub type PartStep = whole_step | nothing | in_proportion

// The amount is start + rate × count, and the count is how many steps a value is past the
// threshold.
pub data CountedAmount {
  start: Text,
  rate: Text,
  counting: Text,  // the name of a numbered axis or a number fact
  threshold: Threshold,
  step: Text,
  part: PartStep,
  end: Text? = none,  // the value at which counting stops
}

// What a counted amount came to at a point.
pub data Tally { count: Figure, amount: Figure }

type Side = over | under

// A counted amount whose name and numbers have been checked.
pub type Counter {
  internal readonly name: Text,
  side: Side,
  threshold: Figure,
  step: Figure,
  part: PartStep,
  end: Figure?,
  start: Figure,
  rate: Figure,
}

// `mark` names the note in a mistake.
internal fn Counter.new(entered: CountedAmount, mark: Str, inputs: Map<Text, Input>) -> Counter
    fails Mistake {
  name = entered.counting
  input = inputs.get(name) else fail :undeclared_name(name)
  if not input.is_number() { fail :not_numbered(name) }
  (side, threshold) = match entered.threshold {
    :over(text) => (Side.over, entered_number(text))
    :under(text) => (Side.under, entered_number(text))
  }

  step = entered_number(entered.step)
  start = entered_number(entered.start)
  rate = entered_number(entered.rate)
  end = if entered.end is some(text) { entered_number(text) } else { none }
  if step.compare(Figure.of(0)) <= 0 { fail :step_not_above_zero(mark) }
  if end is some(last) and not side.passes(last, threshold) { fail :end_not_past_threshold(mark) }
  Counter { name, side, threshold, step, part: entered.part, end, start, rate }
}

internal fn Counter.tally(self, value: Figure) -> Tally {
  count = @count(value)
  Tally { count, amount: @start.add(@rate.mul(count)) }
}

fn Counter.count(self, value: Figure) -> Figure {
  steps = @distance(value).div(@step) else panic("a step is above 0")
  match @part {
    :whole_step => steps.ceiling()
    :nothing => steps.floor()
    :in_proportion => steps
  }
}

fn Counter.distance(self, value: Figure) -> Figure {
  if not @side.passes(value, @threshold) { return Figure.of(0) }
  last = if @end is some(end) and @side.passes(value, end) { end } else { value }
  match @side {
    :over => last.sub(@threshold)
    :under => @threshold.sub(last)
  }
}

fn Side.passes(self, value: Figure, bound: Figure) -> Bool {
  match self {
    :over => value.compare(bound) > 0
    :under => value.compare(bound) < 0
  }
}
