// The axes, facts and charts that several test files use.
import smallprint { Axis, CountedAmount, Draft, Fact, Policy }

pub fn service() -> Fact { Fact.choice("service", ["dry", "wet"]) }

pub const dry: List<(Text, Text)> = [("service", "dry")]
pub const wet: List<(Text, Text)> = [("service", "wet")]

pub fn spacing_axis(policy: Policy) -> Axis {
  Axis.numbered("spacing", policy, ["305", "406", "488", "610"])
}

pub fn tolerant_spacing(policy: Policy) -> Axis { spacing_axis(policy).with_tolerance("0.5") }

// The cells are entered by heading, so that the axis can be printed rising or falling.
pub fn joists(spacing: Axis, at_488: Str = "4.6") -> Draft {
  var draft = Draft([spacing], [service()])
  draft.cell(["305"], "5.4")
  draft.cell(["406"], "4.9")
  draft.cell(["488"], at_488)
  draft.cell(["610"], "4.2")
  draft
}

pub fn load_axis(policy: Policy) -> Axis { Axis.numbered("load", policy, ["1", "2"]) }

pub fn loaded_joists(load: Axis, spacing: Axis) -> Draft {
  var draft = Draft([load, spacing])
  draft.row(["1"], ["5.4", "4.9", "4.6", "4.2"])
  draft.row(["2"], ["4.4", "3.9", "3.6", "3.2"])
  draft
}

pub fn span_axis(policy: Policy) -> Axis { Axis.numbered("span", policy, ["16", "24"]) }

pub fn endless_span() -> Axis { span_axis(:interpolated).allow_above(:extrapolated) }

pub fn spans(span: Axis) -> Draft {
  var draft = Draft([span], [service()])
  draft.cell(["16"], "10")
  draft.cell(["24"], "8")
  draft
}

// "1.20 for each kg or part over 30"
pub const per_kg = CountedAmount {
  start: "0",
  rate: "1.20",
  counting: "kg",
  threshold: :over("30"),
  step: "1",
  part: :whole_step,
}
