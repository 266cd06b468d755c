// A near miss doesn't get round a note that forbids its heading.
import smallprint { Axis, Chart, Condition, Draft, Fact, Footnote, Policy }
import ./helpers { figure_at }
import ./sample_charts { dry, joists, load_axis, loaded_joists, tolerant_spacing, wet }
import ./sample_charts { span_axis, spans }

fn forbidding(text: Text, when: [Condition]) -> Footnote {
  Footnote { mark: "a", text, effect: :forbid, when }
}

fn not_wet_at_610() -> Footnote {
  forbidding("Not at 610 in wet service.", [:equals("spacing", "610"), :equals("service", "wet")])
}

test "a marked note forbids a near miss of its heading, under every policy" {
  policy = each(Policy.all)
  var draft = joists(tolerant_spacing(policy))
  draft.footnote([:cell(["610"])], not_wet_at_610())
  expect figure_at(draft, "spacing", each("610", "609.6", "609.5"), wet)
    == "note a forbids the cell [610]: Not at 610 in wet service."
  expect figure_at(draft, "spacing", "609.6", dry) == "4.2"
  expect figure_at(draft, "spacing", "609.6") == "note a depends on service, which isn't given"
  if policy == :next_higher { expect figure_at(draft, "spacing", "609.4", wet) == "4.2" }
}

test "every axis asks whether a near miss's cell is forbidden at its own heading" {
  var draft = joists(tolerant_spacing(each(Policy.all)))
  draft.footnote([:cell(["406"])], forbidding("Not at 406.", [:equals("spacing", "406")]))
  expect figure_at(draft, "spacing", "406.4") == "note a forbids the cell [406]: Not at 406."
}

test "a general note forbids a near miss of its heading, under every policy" {
  var draft = joists(tolerant_spacing(each(Policy.all)))
  draft.general_note(not_wet_at_610())
  expect figure_at(draft, "spacing", "609.6", wet)
    == "note a forbids this: Not at 610 in wet service."
  expect figure_at(draft, "spacing", "609.6", dry) == "4.2"
  expect figure_at(draft, "spacing", "609.6") == "note a depends on service, which isn't given"
}

test "a note still forbids the value that was given" {
  var draft = joists(tolerant_spacing(:exact))
  draft.general_note(forbidding("Not above 406.", [:above("spacing", "406")]))
  expect figure_at(draft, "spacing", "406.4") == "note a forbids this: Not above 406."
  expect figure_at(draft, "spacing", "405.6") == "4.9"
}

test "a note that doesn't forbid isn't tried at the heading, even for a missing fact" {
  var draft = joists(tolerant_spacing(:exact))
  draft.footnote([:cell(["488"])], Footnote {
    mark: "a",
    text: "Halve it at 488.",
    effect: :multiply("0.5"),
    when: [:equals("spacing", "488")],
    when_any: if each(false, true) { [:equals("service", "wet")] } else { [] },
  })

  expect figure_at(draft, "spacing", "488", wet) == "2.3"
  expect figure_at(draft, "spacing", "488.2", wet) == "4.6"
  expect figure_at(draft, "spacing", "488.2") == "4.6"
}

test "past an open end, only a value within the tolerance is a near miss" {
  var draft = joists(tolerant_spacing(each(Policy.all)).allow_above(:end_heading))
  draft.general_note(not_wet_at_610())
  expect figure_at(draft, "spacing", "610.5", wet)
    == "note a forbids this: Not at 610 in wet service."
  expect figure_at(draft, "spacing", "610.6", wet) == "4.2"
}

test "a refusal of the point itself comes before one at its headings" {
  var draft = joists(tolerant_spacing(:exact))
  draft.footnote([:cell(["610"])], forbidding("Not at 610.", [:equals("spacing", "610")]))
  draft.general_note(Footnote {
    mark: "1",
    text: "Treat it if it's wet.",
    effect: :remark,
    when: [:equals("service", "wet")],
  })

  expect figure_at(draft, "spacing", "609.6") == "note 1 depends on service, which isn't given"
  expect figure_at(draft, "spacing", "609.6", dry) == "note a forbids the cell [610]: Not at 610."
}

test "the given value is tried first, and at the heading a marked note comes before a general one" {
  var draft = spans(span_axis(:exact).with_tolerance("0.5"))
  at_24: List<Condition> = [:equals("span", "24")]
  just_short: List<Condition> = [:above("span", "23.9"), :below("span", "24")]
  draft.general_note(Footnote { ..forbidding("Never 24.", at_24), mark: "1" })
  draft.footnote([:cell(["24"])], forbidding("Not at 24.", at_24))
  draft.general_note(Footnote { ..forbidding("Not just short.", just_short), mark: "2" })
  expect figure_at(draft, "span", "23.6") == "note a forbids the cell [24]: Not at 24."
  expect figure_at(draft, "span", "23.95") == "note 2 forbids this: Not just short."
  expect figure_at(draft, "span", "16.5") == "10"
}

fn too_heavy() -> Footnote {
  forbidding("Too heavy.", [:at_least("load", "2"), :at_least("spacing", "610")])
}

test "all the near misses are put on their headings at once" {
  var draft = loaded_joists(load_axis(:exact).with_tolerance("0.1"), tolerant_spacing(:exact))
  draft.general_note(too_heavy())
  expect figure_at(draft, "spacing", "609.6", [("load", "1.92")])
    == "note a forbids this: Too heavy."
  expect figure_at(draft, "spacing", "487.68", [("load", "1.92")]) == "3.6"
}

test "near misses aren't put on their headings one at a time" {
  var draft = loaded_joists(load_axis(:exact).with_tolerance("0.1"), tolerant_spacing(:exact))
  draft.general_note(forbidding("Too light.", [:below("load", "2"), :equals("spacing", "610")]))
  expect figure_at(draft, "spacing", "609.6", [("load", "1.92")]) == "3.2"
}

test "beside a near miss, only a marked note is tried at an interpolated cell's own heading" {
  var general = loaded_joists(load_axis(:interpolated), tolerant_spacing(:exact))
  var marked = copy general
  general.general_note(too_heavy())
  marked.footnote([:cell(["2", "610"])], too_heavy())
  expect figure_at(general, "spacing", "609.6", [("load", "1.5")]) == "3.7"
  expect figure_at(marked, "spacing", "609.6", [("load", "1.5")])
    == "note a forbids the cell [2, 610]: Too heavy."
}

test "beside a near miss, a marked note is also tried at an interpolated value itself" {
  var draft = loaded_joists(load_axis(:interpolated), tolerant_spacing(:exact))
  note = forbidding("Not halfway.", [:equals("load", "1.5"), :equals("spacing", "610")])
  draft.footnote([:heading("spacing", "610")], note)
  expect figure_at(draft, "spacing", "609.6", [("load", "1.5")])
    == "note a forbids the cell [1, 610]: Not halfway."
}
