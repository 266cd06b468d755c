// Notes whose conditions no point can meet.
import smallprint { Axis, Chart, Condition, Draft, Effect, Fact, Footnote }
import ./helpers { figure }

fn crane_draft() -> Draft {
  var draft = Draft(
    [Axis.numbered("radius", :next_higher, ["3", "6"])],
    [Fact.number("temp"), Fact.choice("service", ["dry", "wet"])],
  )
  draft.row([], ["12", "7"])
  draft
}

const cold_hot: List<Condition> = [:below("temp", "0"), :above("temp", "40")]

// Returns the mistake as it's printed, or none if the note is accepted.
fn mistake_in(edit draft: Draft, footnote: Footnote) -> Text? {
  draft.general_note(footnote) catch mistake { return "{mistake}" }
  none
}

fn answer_at(draft: Draft, temp: Str) -> Text {
  reading = Chart(draft).read([("radius", "6"), ("temp", temp)]) catch why { return "{why}" }
  "{reading.figure}"
}

test "alternatives that are entered under `when` are refused, and can be entered again" {
  var draft = crane_draft()
  limit = Footnote { mark: "1", text: "Not for use below 0 or above 40.", effect: :forbid }
  expect mistake_in(edit draft, Footnote { ..limit, when: cold_hot })
    == "note 1 can never apply: no point meets its conditions"
  draft.general_note(Footnote { ..limit, when_any: cold_hot })
  expect answer_at(draft, "55") == "note 1 forbids this: Not for use below 0 or above 40."
  expect answer_at(draft, "40") == "7"
}
