// Enters a model in the package, by every call and with its numbers in any spelling.
import random { Rng }
import smallprint { Axis, Chart, Condition, CountedAmount, Draft, Effect, Fact, Footnote }
import smallprint { Operation, Place }
import ./model { Comparison, Fraction, Meter, Rule, Ruler }
import ./random_models { Sample, facts }
import ./scales { Scale, Style, one_of, spelled }

fn number_for(edit rng: Rng, number: Fraction) -> Text {
  spelled(number.top, number.bottom, one_of(edit rng, Style.all))
}

fn axis_for(edit rng: Rng, ruler: Ruler, scale: Scale) -> Axis {
  headings = ruler.headings.map(heading => scale.text(heading))
  :parts(parts) = scale else return Axis.labeled(ruler.name, headings)
  var axis = Axis.numbered(ruler.name, ruler.policy, headings)
  is_tolerance_first = rng.below(2) == 0
  if is_tolerance_first { give_tolerance(edit rng, edit axis, ruler, parts) }
  if ruler.below is some(end) {
    axis = axis.allow_below(end.beyond, end.limit.map(n => scale.random_text(edit rng, n)))
  }

  if ruler.above is some(end) {
    axis = axis.allow_above(end.beyond, end.limit.map(n => scale.random_text(edit rng, n)))
  }

  if not is_tolerance_first { give_tolerance(edit rng, edit axis, ruler, parts) }
  axis
}

fn give_tolerance(edit rng: Rng, edit axis: Axis, ruler: Ruler, parts: Int) {
  tolerance = ruler.tolerance else return
  in_units = Fraction { ..tolerance, bottom: tolerance.bottom * parts }
  axis = axis.with_tolerance(number_for(edit rng, in_units))
}

fn fact_for(name: Str, scale: Scale) -> Fact {
  if scale is :labels(labels) { Fact.choice(name, labels) } else { Fact.number(name) }
}

fn Sample.condition_for(self, edit rng: Rng, comparison: Comparison) -> Condition {
  name = comparison.name
  number = @scales[name].random_text(edit rng, comparison.number)
  others = comparison.others.map(other => @scales[name].random_text(edit rng, other))
  match comparison.relation {
    :equal => :equals(name, number)
    :among => :one_of(name, [number] + others)
    :unequal => :other_than(name, number)
    :less => :below(name, number)
    :at_most => :at_most(name, number)
    :more => :above(name, number)
    :at_least => :at_least(name, number)
  }
}

fn Sample.amount_for(self, edit rng: Rng, start: Str, meter: Meter) -> CountedAmount {
  scale = @scales[meter.name]
  :parts(parts) = scale else panic("only a number is counted")
  threshold = scale.random_text(edit rng, meter.threshold)
  CountedAmount {
    start,
    rate: number_for(edit rng, meter.rate),
    counting: meter.name,
    threshold: if meter.direction > 0 { :over(threshold) } else { :under(threshold) },
    step: number_for(edit rng, Fraction { ..meter.step, bottom: meter.step.bottom * parts }),
    part: meter.part,
    end: meter.end.map(end => scale.random_text(edit rng, end)),
  }
}

fn Sample.footnote_for(self, edit rng: Rng, rule: Rule) -> Footnote {
  number = number_for(edit rng, rule.number)
  effect: Effect = match rule.action {
    _ if rule.meter is some(meter) => {
      operation = Operation.from_name(rule.action.name) else panic("a metered action has an amount")
      :counted(operation, @amount_for(edit rng, number, meter))
    }
    :add => :add(number)
    :multiply => :multiply(number)
    :replace => :replace(number)
    :raise_to => :raise_to(number)
    :cap_at => :cap_at(number)
    :forbid => :forbid
    :remark => :remark
  }

  when = rule.all.map(comparison => @condition_for(edit rng, comparison))
  when_any = rule.any.map(comparison => @condition_for(edit rng, comparison))
  Footnote { mark: rule.mark, text: rule.text, effect, when, when_any }
}

// Names any one cell of a block, with its headings in any spelling.
fn Sample.random_name(self, edit rng: Rng, covers: [List<Int>]) -> List<Text> {
  List.filled_by(covers.size, axis => {
    heading = one_of(edit rng, covers[axis])
    @scale_of(axis).random_text(edit rng, heading)
  })
}

fn Sample.enter_rule(self, edit rng: Rng, edit draft: Draft, rule: Rule) {
  var places = rule.blocks.map(block => Place.cell(@random_name(edit rng, block.covers)))
  for (axis, heading) in rule.headings {
    places.push(:heading(@model.rulers[axis].name, @scale_of(axis).random_text(edit rng, heading)))
  }

  footnote = @footnote_for(edit rng, rule)
  if rule.is_general() { draft.general_note(footnote) } else { draft.footnote(places, footnote) }
}

fn Sample.enter_blocks(self, edit rng: Rng, edit draft: Draft) {
  last = @model.rulers.size - 1
  columns = @model.rulers[last].headings
  var blocks = copy @model.blocks, rows = Map<List<List<Int>>, List<Text>>()
  rng.shuffle(edit blocks)
  for block in blocks {
    printed = block.number.map(number => number_for(edit rng, number))
      else Text(one_of(edit rng, ["-", " – ", "—"]))
    if block.merged is some(spans) {
      if block.number is none {
        draft.blank(spans, block.reason)
      } else {
        draft.merge(spans, printed)
      }
    } else if rng.below(4) == 0 {
      draft.cell(@random_name(edit rng, block.covers), printed)
    } else {
      edit row = rows.get_or_insert(block.covers[..last], columns.map(_ => Text("_")))
      row[columns.find(block.covers[last][0]) else panic("a cell is in a column")] = printed
    }
  }

  for covers, row in rows { draft.row(@random_name(edit rng, covers), row) }
}

pub fn chart_for(edit rng: Rng, sample: Sample) -> Chart {
  axes = sample.model.rulers.map(ruler => axis_for(edit rng, ruler, sample.scales[ruler.name]))
  var draft = Draft(axes, facts.map(name => fact_for(name, sample.scales[name])))
  sample.enter_blocks(edit rng, edit draft)
  for rule in sample.model.rules {
    if sample.can_apply(rule) {
      sample.enter_rule(edit rng, edit draft, rule)
    } else {
      expect sample.enter_rule(edit rng, edit draft, rule) fails :never_applies(mark)
        and mark == rule.mark
    }
  }

  Chart(draft)
}
