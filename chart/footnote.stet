// Footnotes, and what they do to a figure.
import ./condition { Check, Condition, Trigger, are_entered_as }
import ./counter { CountedAmount, Counter, Tally }
import ./figure { Figure }
import ./input { Input, Point }
import ./problems { Mistake, Refusal, entered_number }

// A remark changes nothing, and is only listed in the reading.
pub type Effect =
  | add(Text)
  | multiply(Text)
  | replace(Text)
  | raise_to(Text)
  | cap_at(Text)
  | counted(Operation, CountedAmount)
  | forbid
  | remark

// What a note does with its amount.
pub type Operation = add | multiply | replace | raise_to | cap_at

// It applies if all of `when` hold, and one of `when_any` too, unless that's empty.
pub data Footnote {
  mark: Text,
  text: Text,
  effect: Effect,
  when: List<Condition> = [],
  when_any: List<Condition> = [],
}

// A footnote that applied, with the figure that it was given and the one that it left. Only a note
// with a counted amount has a tally, which is kept behind a pointer so that other notes stay small.
pub data UsedNote {
  mark: Text,
  text: Text,
  before: Figure,
  after: Figure,
  tally: Frozen<Tally>? = none,
}

// A Counter is kept behind a pointer, or its size would slow the entering of every fixed note.
pub type Change = fixed(Operation, Figure) | counted(Operation, Frozen<Counter>) | forbid | remark

// A footnote whose numbers and conditions have been checked.
pub data Note { mark: Text, text: Text, change: Change, trigger: Trigger }

pub fn Note.new(footnote: Footnote, inputs: Map<Text, Input>) -> Note fails Mistake {
  claim if succeeds {
    result.is_entered_as(footnote, inputs) and result.trigger.fits(inputs)
  }

  claim if fails mistake { mistake is not :never_applies(_) }

  change = Change(footnote.effect, footnote.mark, inputs)
  trigger = Trigger {
    all: footnote.when.map(condition => Check(condition, inputs)),
    any: footnote.when_any.map(condition => Check(condition, inputs)),
  }

  Note { mark: footnote.mark, text: footnote.text, change, trigger }
}

fn Change.new(effect: Effect, mark: Str, inputs: Map<Text, Input>) -> Change fails Mistake {
  claim if succeeds { result.is_entered_as(effect, inputs) }
  claim if fails mistake { mistake is not :never_applies(_) }

  match effect {
    :add(text) => :fixed(:add, entered_number(text))
    :multiply(text) => :fixed(:multiply, entered_number(text))
    :replace(text) => :fixed(:replace, entered_number(text))
    :raise_to(text) => :fixed(:raise_to, entered_number(text))
    :cap_at(text) => :fixed(:cap_at, entered_number(text))
    :counted(operation, amount) => :counted(operation, Frozen.of(Counter(amount, mark, inputs)))
    :forbid => :forbid
    :remark => :remark
  }
}

// Applies the notes in order, and returns the figure with those that applied. `headings` names the
// cell in a refusal, and is empty for general notes. A note that forbids refuses here, and
// forbidding.stet tries it at other points too.
pub fn apply_notes(
  notes: [Frozen<Note>],
  start: Figure,
  point: Point,
  headings: [Text],
) -> (Figure, List<UsedNote>) fails Refusal {
  claim succeeds == every note in notes { note.lets_through(point) }
  claim if succeeds {
    is_working(result.1, applying(notes, point), point, start, result.0)
  }

  // No figure is given without a note that applies, for want of what it counts.
  claim every note in notes {
    if note.trigger.is_met(point)
        and note.change is :counted(_, counter)
        and not point.has(counter.name) {
      fails
    }
  }

  claim if fails refusal {
    any note in notes { note.explains(refusal, point, headings) }
  }

  var figure = start, used = List<UsedNote>()
  for at, note in notes {
    invariant is_working(used, applying(notes[..at], point), point, start, figure)

    match note.trigger.verdict(point) {
      :does_not_apply => {}
      :depends_on(fact) => fail :missing_fact(fact, note.mark)
      :applies => {
        step = note.applied_to(figure, point, headings)
        figure = step.after
        used.push(step)
      }
    }
  }

  (figure, used)
}

fn Note.applied_to(self, before: Figure, point: Point, headings: [Text]) -> UsedNote fails Refusal {
  var tally: Frozen<Tally>? = none
  after = match @change {
    :fixed(operation, amount) => operation.applied_to(before, amount)
    :counted(operation, counter) => {
      value = point.get(counter.name) else fail :missing_fact(counter.name, @mark)
      counted = Frozen.of(counter.tally(value))
      tally = counted
      operation.applied_to(before, counted.amount)
    }
    :forbid => fail :forbidden(@mark, @text, headings)
    :remark => before
  }

  UsedNote { mark: @mark, text: @text, before, after, tally }
}

fn Operation.applied_to(self, figure: Figure, amount: Figure) -> Figure {
  claim @turns(figure, amount, result)

  match self {
    :add => figure.add(amount)
    :multiply => figure.mul(amount)
    :replace => amount
    :raise_to => if figure.compare(amount) < 0 { amount } else { figure }
    :cap_at => if figure.compare(amount) > 0 { amount } else { figure }
  }
}

// The point settles whether the note applies, and if it does, it isn't one that forbids, and
// the point has anything that it counts.
pub spec fn Note.lets_through(self, point: Point) -> Bool {
  @trigger.is_ruled_out(point)
    or (@trigger.is_met(point) and @change is not :forbid and @change.lacks(point) is none)
}

// The name that's counted, if the point has no value for it.
spec fn Change.lacks(self, point: Point) -> Text? {
  if self is :counted(_, counter) and not point.has(counter.name) { counter.name } else { none }
}

// The refusal names this note, and says truly why it stops a reading.
pub spec fn Note.explains(self, refusal: Refusal, point: Point, headings: [Text]) -> Bool {
  match refusal {
    :missing_fact(fact, mark) => mark == @mark
      and (@trigger.waits_for(fact, point)
        or (@trigger.is_met(point) and @change.lacks(point) == fact))
    :forbidden(mark, text, cell) => mark == @mark
      and text == @text
      and cell == headings
      and @trigger.is_met(point)
      and @change is :forbid
    else => false
  }
}

pub spec fn applying(notes: [Frozen<Note>], point: Point) -> [Frozen<Note>] {
  notes.filter(note => note.trigger.is_met(point))
}

// `used` lists just these notes, and they lead from `start` to `end`, one after another.
pub spec fn is_working(
  used: [UsedNote],
  notes: [Frozen<Note>],
  point: Point,
  start: Figure,
  end: Figure,
) -> Bool {
  used.size == notes.size
    and end == (if used.size == 0 { start } else { used[used.size - 1].after })
    and every at, step in used {
      step.mark == notes[at].mark
        and step.text == notes[at].text
        and step.before == (if at == 0 { start } else { used[at - 1].after })
        and notes[at].change.is_shown_by(step, point)
    }
}

spec fn Change.is_shown_by(self, step: UsedNote, point: Point) -> Bool {
  match self {
    :fixed(operation, amount) =>
      step.tally is none and operation.turns(step.before, amount, step.after)
    :counted(operation, counter) => point.get(counter.name) is some(value)
      and step.tally is some(tally)
      and counter.gives(tally, value)
      and operation.turns(step.before, tally.amount, step.after)
    :forbid => false
    :remark => step.tally is none and step.after == step.before
  }
}

spec fn Operation.turns(self, before: Figure, amount: Figure, after: Figure) -> Bool {
  match self {
    :add => after.is_sum(before, amount)
    :multiply => after.is_product(before, amount)
    :replace => after == amount
    :raise_to => after == if before.is_below(amount) { amount } else { before }
    :cap_at => after == if amount.is_below(before) { amount } else { before }
  }
}

pub spec fn Note.is_entered_as(self, footnote: Footnote, inputs: Map<Text, Input>) -> Bool {
  @mark == footnote.mark
    and @text == footnote.text
    and @change.is_entered_as(footnote.effect, inputs)
    and are_entered_as(@trigger.all, footnote.when, inputs)
    and are_entered_as(@trigger.any, footnote.when_any, inputs)
}

spec fn Change.is_entered_as(self, effect: Effect, inputs: Map<Text, Input>) -> Bool {
  match (effect, self) {
    (:add(text), :fixed(:add, number))
      | (:multiply(text), :fixed(:multiply, number))
      | (:replace(text), :fixed(:replace, number))
      | (:raise_to(text), :fixed(:raise_to, number))
      | (:cap_at(text), :fixed(:cap_at, number)) => Figure.read(text) == number
    (:counted(asked, amount), :counted(operation, counter)) =>
      operation == asked and counter.is_entered_as(amount, inputs)
    (:forbid, :forbid) | (:remark, :remark) => true
    else => false
  }
}
