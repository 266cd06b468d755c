// Times the built package, to check that a long list in a condition doesn't slow a reading.
import random
import smallprint { Axis, Chart, Draft, Fact, Footnote }

type Problem = wrong_rate(code: Text, rate: Text) | too_slow(took: Duration, allowed: Duration)

fn shuffled_codes() -> List<Text> {
  var rng = random.new(0), codes = List.filled_by(42_000, at => "{10_000 + at}")
  rng.shuffle(edit codes)
  codes
}

// Enters a chart whose surcharge is for the first `listed` of the codes, and rates 100,000 parcels.
fn time_to_rate(codes: [Text], listed: Size, zip: Fact) -> Duration {
  start = Clock.monotonic()
  var draft = Draft([Axis.numbered("kg", :next_higher, ["1", "5", "30"])], [zip])
  draft.row([], ["5", "9", "24"])
  draft.general_note(Footnote {
    mark: "1",
    text: "Add 3 in a remote area.",
    effect: :add("3"),
    when: [:one_of("zip", codes[..listed])],
  })

  chart = Chart(draft)
  for parcel in 0..100_000 {
    at = parcel % codes.size
    rate = "{chart.read([("kg", "4"), ("zip", codes[at])]).figure}"
    if rate != (if at < listed { "12" } else { "9" }) { fail Problem.wrong_rate(codes[at], rate) }
  }

  Clock.monotonic() - start
}

fn main() {
  codes = shuffled_codes()
  labels = codes.sorted()
  for zip in [Fact.choice("zip", labels.map(label => label[..])), Fact.number("zip")] {
    // A list of one code sets the pace, so that a slow or busy machine passes too.
    allowed = time_to_rate(codes, 1, zip) * 5 + 1s
    took = time_to_rate(codes, 25_000, zip)
    Console.print("{took}")
    if took > allowed { fail Problem.too_slow(took, allowed) }
  }
}
