// Notes whose conditions no point can meet.
import smallprint { Axis, Chart, Condition, Draft, Effect, Fact, Footnote }
import ./helpers { figure_at }
import ./sample_charts { service }

fn crane_draft() -> Draft {
  var draft =
    Draft([Axis.numbered("radius", :next_higher, ["3", "6"])], [Fact.number("temp"), service()])
  draft.row([], ["12", "7"])
  draft
}

const at_six: List<(Text, Text)> = [("radius", "6")]
const cold_hot: List<Condition> = [:below("temp", "0"), :above("temp", "40")]

// Returns the mistake as it's printed, or none if the note is accepted.
fn mistake_in(edit draft: Draft, footnote: Footnote) -> Text? {
  draft.general_note(footnote) catch mistake { return "{mistake}" }
  none
}

test "alternatives that are entered under `when` are refused, and can be entered again" {
  var draft = crane_draft()
  limit = Footnote { mark: "1", text: "Not for use below 0 or above 40.", effect: :forbid }
  expect mistake_in(edit draft, Footnote { ..limit, when: cold_hot })
    == "note 1 can never apply: no point meets its conditions"
  draft.general_note(Footnote { ..limit, when_any: cold_hot })
  expect figure_at(draft, "temp", "55", at_six)
    == "note 1 forbids this: Not for use below 0 or above 40."
  expect figure_at(draft, "temp", "40", at_six) == "7"
}

fn remark(when: [Condition], when_any: [Condition] = []) -> Footnote {
  Footnote { mark: "1", text: "see terms", effect: :remark, when, when_any }
}

// Every other mistake fails the test. A refusal has to leave the draft as it was.
fn is_accepted(when: [Condition], when_any: [Condition] = []) -> Bool {
  var draft = crane_draft()
  effect = each(Effect.remark, Effect.forbid, Effect.add("1"))
  footnote = Footnote { ..remark(when, when_any), effect }
  is_general = each(true, false)
  {
    if is_general { draft.general_note(footnote) } else { draft.footnote([:cell(["6"])], footnote) }
  } catch :never_applies("1") {
    draft.general_note(remark([]))
    expect "{Chart(draft).read([("radius", "6")])}" == "7\n  [6] is 7\n  note 1: see terms"
    return false
  }

  true
}

const just_five: List<Condition> = [:at_least("temp", "5"), :at_most("temp", "5.0")]

test "a note can apply at a single value" {
  var draft = crane_draft()
  draft.general_note(Footnote { ..remark(just_five), effect: :add("1") })
  expect figure_at(draft, "temp", "5", at_six) == "8"
    and figure_at(draft, "temp", "5.1", at_six) == "7"
}

fn accepts_all(when: List<Condition>) -> Bool { is_accepted(when) }

test accepts_all {
  just_five + [:other_than("temp", "5")]                         => false
  [:above("temp", "5"), :at_most("temp", "5")]                   => false
  [:above("temp", "5"), :below("temp", "5.001")]                 => true
  [:above("temp", "0"), :below("temp", "1e-5000")]               => true
  [:equals("temp", "1/2"), :other_than("temp", "0.50")]          => false
  [:equals("service", "dry"), :equals("service", "wet")]         => false
  [:other_than("service", "dry"), :other_than("service", "wet")] => false
  [:other_than("service", "dry")]                                => true
  [:one_of("temp", ["1", "2"]), :above("temp", "2")]             => false
  [:one_of("temp", ["1", "2"]), :at_least("temp", "2")]          => true
  [:above("temp", "40"), :below("radius", "0")]                  => true
}

test "an axis's headings, and where the note is marked, don't count" {
  expect is_accepted([each(Condition.above("radius", "100"), Condition.equals("radius", "3"))])
}

test "one of `when_any` has to be possible along with all of `when`" {
  hot: List<Condition> = [:above("temp", "40")]
  (when, when_any, is_possible) = each<(List<Condition>, List<Condition>, Bool)>(
    (hot, [:below("temp", "0"), :equals("temp", "10")], false),
    (hot, [:below("temp", "0"), :equals("service", "wet")], true),
    (cold_hot, [:equals("service", "wet")], false),
  )
  expect is_accepted(when, when_any) == is_possible
}

test "any other mistake comes first" {
  var draft = Draft([Axis.numbered("radius", :exact, ["3", "6"])], [Fact.number("temp")])
  draft.cell(["3"], "-")
  impossible = remark(cold_hot)
  expect mistake_in(edit draft, Footnote { ..impossible, effect: :add("5%") })
    == `"5%" isn't a number`
  expect draft.general_note(remark(cold_hot, [:above("wnid", "1")])) fails :undeclared_name("wnid")
  expect draft.footnote([], impossible) fails :marks_nothing("1")
  expect draft.footnote([:cell(["3"])], impossible) fails :marks_blank("1", ["3"])
  expect draft.footnote([:cell(["6"])], impossible) fails :left_out(["6"])
  expect draft.footnote([:cell([])], impossible) fails :wrong_heading_count(1, 0)
  expect draft.footnote([:heading("temp", "3")], impossible) fails :not_an_axis("temp")
  expect draft.footnote([:heading("radius", "4")], impossible) fails :unknown_heading("radius", "4")
  draft.general_note(remark([]))
  expect draft.general_note(impossible) fails :repeated_mark("1")
}

test "a note with one impossible choice still asks for its facts" {
  var draft = crane_draft()
  draft.general_note(remark([:above("radius", "1")], [:below("radius", "0"), :below("temp", "0")]))
  expect Chart(draft).read([("radius", "6")]) fails :missing_fact("temp", "1")
}

test "thousands of conditions are judged together" {
  zones = List.filled_by(5000, at => "zone {at}")
  var draft = Draft([Axis.labeled("zone", zones)], [Fact.number("kg")])
  no_zone = zones.map(zone => Condition.other_than("zone", zone))
  expect draft.general_note(remark(no_zone)) fails :never_applies("1")
  even = Condition.one_of("kg", List.filled_by(5000, at => "{2 * at}"))
  odd = List.filled_by(5000, at => Condition.equals("kg", "{2 * at + 1}"))
  expect draft.general_note(remark([even], odd)) fails :never_applies("1")
  draft.general_note(remark(no_zone[..3210] + no_zone[3211..] + [even], odd + [:equals("kg", "6")]))
}
