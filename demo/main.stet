// Enters a made-up crane chart, and asks it about some lifts.
//
//                  Rated load in tonnes, by radius
//     Outriggers |  3 m  |  4.5 m  |  6 m  |  9 m
//     -----------+-----------------+-------+-------
//     full       |       12        |  8.5  |  4 (a)
//     half       |  10   |   7     |  4.2  |   -
//
//     (a) Deduct 0.4 t with the jib fitted.
//     1. Reduce all loads by 25% in winds over 10 m/s.
//     2. Don't lift in winds of 15 m/s or more.
import smallprint { Axis, Chart, Draft, Fact, Footnote }

fn crane_chart() -> Chart {
  var draft = Draft(
    [
      Axis.labeled("outriggers", ["full", "half"]),
      Axis.numbered("radius", :interpolated, ["3", "4.5", "6", "9"]),
    ],
    [Fact.choice("jib", ["fitted", "stowed"]), Fact.number("wind")],
  )

  draft.merge([:at("full"), :through("3", "4.5")], "12")
  draft.row(["full"], ["_", "_", "8.5", "4"])
  draft.row(["half"], ["10", "7", "4.2", "-"])

  draft.footnote([:cell(["full", "9"])], Footnote {
    mark: "a",
    text: "Deduct 0.4 t with the jib fitted.",
    effect: :add("-0.4"),
    when: [:equals("jib", "fitted")],
  })

  draft.general_note(Footnote {
    mark: "1",
    text: "Reduce all loads by 25% in winds over 10 m/s.",
    effect: :multiply("0.75"),
    when: [:above("wind", "10")],
  })

  draft.general_note(Footnote {
    mark: "2",
    text: "Don't lift in winds of 15 m/s or more.",
    effect: :forbid,
    when: [:at_least("wind", "15")],
  })

  Chart(draft)
}

fn ask(chart: Chart, point: [(Text, Text)]) {
  Console.print(point.map(((name, value)) => "{name} {value}").join(", "))
  reading = chart.read(point) catch refusal {
    Console.print("No answer: {refusal}\n")
    return
  }

  // The figure is exact, so the caller chooses the safe way to round it.
  Console.print(
    "Lift up to {reading.figure.to_fixed(1, :floor)} t. The exact figure is {reading}\n"
  )
}

fn main() {
  chart = crane_chart()
  ask(chart, [("outriggers", "full"), ("radius", "4.5"), ("wind", "3")])
  ask(chart, [("outriggers", "full"), ("radius", "7"), ("wind", "12"), ("jib", "fitted")])
  ask(chart, [("outriggers", "full"), ("radius", "7"), ("wind", "12")])
  ask(chart, [("outriggers", "half"), ("radius", "7"), ("wind", "3")])
  ask(chart, [("outriggers", "full"), ("radius", "9.5"), ("wind", "3")])
  ask(chart, [("outriggers", "full"), ("radius", "6"), ("wind", "15")])
}
