// Times the built package, to check that no long list in a note slows a reading.
import random
import smallprint { Axis, Chart, Condition, Draft, Fact, Footnote, Place }

type Problem =
  | wrong_rate(way: Way, code: Text, rate: Text)
  | too_slow(way: Way, took: Duration, allowed: Duration)

// The ways to single out some postal codes. The first two are a general note's `when`.
type Way = choice | number | when_any | marked | forbidding | on_headings | on_cells

const parcels = 100_000

fn rates(codes: [Text], way: Way) -> Draft {
  sorted = codes.sorted()
  labels = sorted.map(code => code[..])
  kg = Axis.numbered("kg", :next_higher, ["1", "5", "30"])
  if way is :on_headings | :on_cells {
    var by_code = Draft([Axis.labeled("zip", labels), kg])
    for code in labels { by_code.row([code], ["5", "9", "24"]) }
    return by_code
  }

  // With the tolerance, 4 kg is a near miss, so a note that forbids is tried again.
  var draft = Draft(
    [if way is :forbidding { kg.with_tolerance("1") } else { kg }],
    [if way is :number { Fact.number("zip") } else { Fact.choice("zip", labels) }],
  )

  draft.row([], ["5", "9", "24"])
  draft
}

fn single_out(edit draft: Draft, remote: [Text], way: Way) {
  note = Footnote { mark: "a", text: "Remote area.", effect: :add("3") }
  when: List<Condition> = [:one_of("zip", remote)]
  match way {
    :choice | :number => draft.general_note(Footnote { ..note, when })
    :when_any => draft.general_note(Footnote { ..note, when_any: when })
    :marked => draft.footnote([:cell(["5"])], Footnote { ..note, when })
    :forbidding => draft.footnote([:cell(["5"])], Footnote { ..note, effect: :forbid, when })
    :on_headings => draft.footnote(remote.map(code => Place.heading("zip", code)), note)
    :on_cells => draft.footnote(remote.map(code => Place.cell([code, "5"])), note)
  }
}

fn rate_to(chart: Chart, code: Text) -> Text {
  reading = chart.read([("kg", "4"), ("zip", code)]) catch why { return "{why}" }
  "{reading.figure}"
}

// Enters a chart that singles out the first `listed` of the codes, and rates the parcels.
fn time_to_rate(codes: [Text], listed: Size, way: Way) -> Duration {
  start = Clock.monotonic()
  var draft = rates(codes, way)
  single_out(edit draft, codes[..listed], way)
  chart = Chart(draft)
  remote_rate = if way is :forbidding { "note a forbids the cell [5]: Remote area." } else { "12" }
  for parcel in 0..parcels {
    at = parcel % codes.size
    rate = rate_to(chart, codes[at])
    if rate != (if at < listed { remote_rate } else { "9" }) {
      fail Problem.wrong_rate(way, codes[at], rate)
    }
  }

  Clock.monotonic() - start
}

fn main() {
  var rng = random.new(0), codes = List.filled_by(42_000, at => "{10_000 + at}")
  rng.shuffle(edit codes)
  for way in Way.all {
    // A list of one code sets the pace, so that a slow or busy machine passes too.
    allowed = time_to_rate(codes, 1, way) * 2 + 1s
    took = time_to_rate(codes, 25_000, way)
    Console.print("{way}: {took}, of {allowed} allowed")
    if took > allowed { fail Problem.too_slow(way, took, allowed) }
  }
}
