# smallprint
A Stet package that reads printed lookup charts without losing the small print. You declare how each axis treats values between its headings, and enter the cells, blanks and footnotes. Given a point, it returns an exact figure with the cells and notes that it used, or names the axis, blank or note that prevents an answer.

Add it with `stet add PATH/TO/THIS/FOLDER charts/smallprint`.

```stet
import charts/smallprint { Axis, Chart, Draft, Fact, Footnote }

fn main() {
  var draft = Draft(
    [
      Axis.numbered("load", :next_higher, ["40", "60"]),
      Axis.numbered("spacing", :interpolated, ["12", "16", "24"]),
    ],
    [Fact.choice("service", ["dry", "wet"])],
  )

  draft.row(["40"], ["18", "16", "13"])
  draft.row(["60"], ["15.5", "14", "-"])
  draft.footnote([:heading("load", "60")], Footnote {
    mark: "a",
    text: "Take 90% in wet service.",
    effect: :multiply("0.9"),
    when: [:equals("service", "wet")],
  })

  chart = Chart(draft)
  for spacing in [13, 20] {
    reading = chart.read([("load", "45"), ("spacing", "{spacing}"), ("service", "wet")]) catch why {
      Console.print("No answer: {why}")
      continue
    }

    Console.print("{reading}")
  }
}
```
```text
13.6125
  [60, 12] is 15.5, with weight 0.75
    note a: Take 90% in wet service. (15.5 becomes 13.95)
  [60, 16] is 14, with weight 0.25
    note a: Take 90% in wet service. (14 becomes 12.6)
No answer: the cell [60, 24] is blank
```
demo/main.stet is a longer example: a crane chart with a merged cell and general notes.

## Entering a chart
Write numbers as they're printed: `"12"`, `"-0.75"`, `"1.2e-5"`, `"3/8"` or `"1 1/2"`. Commas are refused. In a mixed number, the fraction's top must be less than its bottom, and must not begin with 0. A space never groups thousands, so `"1 250/3"` is refused: write `"1250/3"`.

A decimal, or each part of a fraction, can have up to 5,000 digits, counting any zeros at either end. A decimal's exponent, minus the number of digits after its point, has to be from -5,000 to 5,000. So `"1.5e5001"` is read, and `"1.0e-5000"` is refused.

A call that's given something miscopied fails with a `Mistake`, and changes nothing.

| Call | What it does |
|-|-|
| `Axis.numbered(name, policy, headings)` | An axis that's `:exact`, `:next_higher`, `:next_lower` or `:interpolated` (in a straight line). Its headings may rise or fall. |
| `Axis.labeled(name, labels)` | An exact axis of words. |
| `axis.allow_above(how, up_to)`, `axis.allow_below(how, down_to)` | Returns the axis with that end open. `how` is `:end_heading`, or `:extrapolated` if it interpolates. The limit is optional. |
| `axis.with_tolerance(tolerance)` | Returns a numbered axis that reads a near miss as its heading (below). |
| `Fact.number(name)`, `Fact.choice(name, labels)` | Something besides the axes that a footnote asks about or counts. |
| `Draft(axes, facts)` | Starts a chart. The facts are optional. |
| `draft.row(headings, cells)` | The cells along the last axis. `"-"` is a blank, and `"_"` leaves a cell for another call. |
| `draft.cell(headings, cell)` | One cell. |
| `draft.merge(block, cell)` | A merged cell. A block has `:at(heading)`, `:through(first, last)` or `:all` for each axis, and takes memory for each cell that it covers. |
| `draft.blank(block, reason)` | Forbidden cells, with the reason that a refusal gives. |
| `draft.footnote(places, footnote)` | A note that's marked on each `:cell(headings)` or `:heading(axis, heading)`. It changes those cells before interpolation. |
| `draft.general_note(footnote)` | A note on the whole chart. It changes the figure after interpolation. |
| `Chart(draft)` | Finishes the chart, and fails if a cell was left out. |

Both ends of an axis refuse until you open them. For rates "up to 1 kg" and "up to 5 kg", write `Axis.numbered("kg", :next_higher, ["1", "5"]).allow_below(:end_heading, "0")`.

A footnote's `effect` is `:add(n)`, `:multiply(n)`, `:replace(n)`, `:raise_to(n)`, `:cap_at(n)`, `:counted(operation, amount)` (below), `:forbid` or `:remark`. It applies if all of `when` hold, and one of `when_any` too if that's given. A condition names an axis or a fact, as in `:above("wind", "10")`. The others are `:at_least`, `:below`, `:at_most`, `:equals`, `:other_than` and `:one_of(name, values)`, which stays quick with tens of thousands of values. Marked notes always come first, even if a general note was entered before them. Notes of each kind apply in the order that you entered them.

A note is a mistake if no values meet its conditions, as when "below 0 or above 40" is entered under `when` in place of `when_any`. One impossible choice in `when_any` is fine if another is possible. This goes by the conditions alone: a numbered axis or fact may be any number, a labeled axis or a choice may be any of its labels, and where the note is marked doesn't count. So "radius above 100" is accepted even if that axis stops at 6.

Conditions are about the point that you ask for. But interpolation also won't draw on a cell that a footnote forbids at that cell's own heading: if "not over 20" is marked on the cells under 16 and 24, then 18 is refused. To forbid just the points that meet its conditions, and near misses of them, make it a general note.

### Tolerances
Printed headings are often rounded. Joists at 16 inches are 406.4 mm apart, and the column says 406. To read one as the other, give the axis a tolerance, in its own units:

```stet
spacing = Axis.numbered("spacing", :next_higher, ["305", "406", "488", "610"])
var draft = Draft([spacing.with_tolerance("0.5")])
draft.row([], ["5.4", "4.9", "4.6", "4.2"])
Console.print("{Chart(draft).read([("spacing", "406.4")])}")
```
```text
4.9
  [406] is 4.9
```
A value that's no further than the tolerance from a heading, on either side, is read at that heading alone, whatever the policy. Any other value is read as usual, so interpolation still measures from the headings themselves. A footnote's conditions and counts go by the value that you gave, so "above 406" applies at 406.4, and "equals 406" doesn't.

But a near miss can't get round a note that forbids. If a point would otherwise be answered, it's also tried with all of its near misses put on their headings at once, whatever the policies. If a marked or general note forbids that point, you get that refusal, so "not at 406" refuses 406.4 too. If a missing fact leaves that in doubt, you're asked for it.

An axis starts with a tolerance of 0, and giving another replaces it. It can't be below 0, and has to be less than half of the smallest gap between neighboring headings.

A tolerance doesn't open an end, or stretch its limit. So this chart refuses 304.8 (12 inches) until you add `.allow_below(:end_heading, "304.5")`. Where an end is open that far, a near miss is read at the end heading, even if that end extrapolates.

### Extrapolating through a note
Past an end, one of the two cells has a negative weight, so halving that cell would raise the figure. A marked note has to change an extrapolated figure just as it would change a cell printed there, or else you're refused.

Take each two used cells that differ only on an axis that's extrapolated for your point. The point is refused if a marked note that applies, fixed or counted and whatever its amount:
- adds, multiplies or replaces, and is on just one of the two, or
- raises or caps, and is on either.

So enter such a minimum or maximum as a general note, which changes the figure after it's extrapolated.

The refusal is `:extrapolated_through_note(axis, mark, text)`, and prints as `span can't be extrapolated through note a: Halve it when wet.` It names the first such axis and the earliest entered of its notes, and comes after every other refusal.

### Counted amounts
For an amount that depends on the point, use the effect `:counted(operation, amount)`. The operation is `:add`, `:multiply`, `:replace`, `:raise_to` or `:cap_at`, and the amount is a `CountedAmount`, which you import with the other names. Each of these notes is for a chart that has the name that it counts:

```stet
parcels.footnote([:heading("zone", "A")], Footnote {
  mark: "a",
  text: "Add 1.20 for each kg or part over 30.",
  effect: :counted(:add, CountedAmount {
    start: "0",
    rate: "1.20",
    counting: "kg",
    threshold: :over("30"),
    step: "1",
    part: :whole_step,
  }),
})

generators.general_note(Footnote {
  mark: "1",
  text: "Derate 1% per 100 m above 1000 m.",
  effect: :counted(:multiply, CountedAmount {
    start: "1",
    rate: "-0.01",
    counting: "altitude",
    threshold: :over("1000"),
    step: "100",
    part: :in_proportion,
  }),
})

freight.general_note(Footnote {
  mark: "1",
  text: "Rates are per 100 lb.",
  effect: :counted(:multiply, CountedAmount {
    start: "0",
    rate: "1",
    counting: "lb",
    threshold: :over("0"),
    step: "100",
    part: :in_proportion,
  }),
})
```
At 42.3 kg in zone A, the first reads:
```text
39.6
  [30, A] is 24
    note a: Add 1.20 for each kg or part over 30. (count 13, amount 15.6, 24 becomes 39.6)
```

| Field | What it is |
|-|-|
| `start`, `rate` | The amount is start + rate × count, and never compounds. Either may be zero or negative. |
| `counting` | A numbered axis or a number fact. The value is the one in your point, never the heading that it's taken to. |
| `threshold` | `:over(n)` or `:under(n)`. The count is 0 at the threshold and on its other side. |
| `step` | The count is the distance past the threshold divided by this, which has to be above 0. |
| `part` | What part of a step is worth: `:whole_step`, `:nothing` or `:in_proportion`. |
| `end` | Where counting stops, as in `end: "50"` for "over 30 and up to 50". It has to be past the threshold, and is the only field that's optional. |

The threshold and the end aren't conditions, so a note whose conditions hold is applied and listed even with a count of 0, when its amount is its start. It then needs the fact that it counts. Counting doesn't open an axis's end.

## Reading it
`chart.read(point)` takes pairs of a name and a value. It needs every axis, and any fact that decides a note on this reading or is counted by one that applies. It fails with a `Refusal`, which you can print or match (chart/problems.stet lists the cases), or returns a `Reading`:
- `figure` is an exact fraction, which prints as `2.125` or `7/3`. Round it by `to_fixed(2, :floor)` or `to_decimal<Usd>(:half_up)`, or use `to_float()`. It also has `add`, `sub`, `mul`, `div` and `compare`.
- `cells` has each cell that was used, with its `headings`, `merged` block, `printed` figure, `notes`, resulting `figure` and `weight`.
- `notes` has each general note that applied, with its `mark`, `text`, and the figure `before` and `after`.
- A counted note, here or on a cell, also has a `tally` with its exact `count` and `amount`, as in `note.tally?.count`. It's a `Frozen<Tally>?`, and is none for any other note.

A figure can fall below 0 if it's extrapolated or counted. With the cells 10 and 8 at 16 and 24, extrapolating to 100 gives -11, and a counted derating with no `end` can do the same. To prevent that, give the axis a limit or the count an `end`, or enter a general note with `:raise_to("0")`.

A computed float can miss a heading. `"{0.1 + 0.2}"` is 0.30000000000000004, so a next-higher axis passes over the heading 0.3 for the next one, and an exact axis refuses it. The remedy is a tolerance, such as `axis.with_tolerance("1e-9")`. At the lowest or highest heading, open that end as far as the tolerance too.

## What's proved
These rules hold for every chart and point, once each text has been read as a number or a label. That step is only tested, apart from the first rule below.

Entering a chart:
- A mixed number, here or in a point, is read as its whole part plus a fraction between 0 and 1, with its sign covering both, or else it's refused.
- An axis keeps its policy, its headings, their printed order, and each limit exactly. A heading's text means the same number or label when you give it in a point. An axis starts with both ends closed, and opening one leaves the other alone.
- A numbered axis accepts any tolerance that's at least 0 and less than half of its smallest gap. Every other tolerance is refused. An accepted one is kept exactly, replaces any earlier one, and changes nothing else about the axis. An axis starts without one, and opening an end keeps it.
- `cell`, `row`, `merge` and `blank` enter what you gave at just the cells that you named. A merged cell keeps its block, and a figure from `cell` or `row` has none. No call overwrites a cell, and a call that fails changes nothing.
- A note keeps its mark, text, effect and every condition, goes after the earlier notes, and is marked on just the places that you named.
- A counted amount keeps its operation and every field. One that's accepted counts a number, has a step above 0, and has any end past its threshold.
- If a note is accepted, some values meet its conditions. If it's refused as one that can never apply, none do. An accepted note may still never apply, if those values are off the chart or away from the cells that it's marked on.
- `Chart(draft)` succeeds exactly when no cell is left out.

Reading it:
- A point on the headings gives that cell exactly, if your point shows that no note applies.
- A value beyond either end of an axis is refused, unless that end was opened that far, whatever the tolerance. An exact axis refuses a value between headings, unless it's within the tolerance of one.
- A value that's within the tolerance of a heading is read at that heading alone, unless an end refuses it.
- A tolerance never takes a value to a heading that's further from it than that tolerance.
- If a value is on a heading, or isn't within the tolerance of any, its axis gives it the same headings and shares, or the same refusal, as with no tolerance.
- A reading lists every cell that the axes' policies and tolerances call for, once, and no other.
- No cell in a reading is blank, or is forbidden at your point by a note that's marked on it. On interpolated axes, such a note doesn't forbid it at the cell's own headings either.
- There's no answer if a note forbids your point, or a cell that it needs, once all of its near misses are put on their headings. Nor is there if a missing fact leaves that in doubt.
- On each axis, a heading that's read alone has a share of 1, and two headings divide that share in a straight line. A cell's weight is the product of its headings' shares, and the weights add up to 1. Before the general notes, the figure is exactly the sum of each cell's figure times its weight.
- Unless an axis extrapolates, that sum is never above the largest of those figures or below the smallest.
- If an axis is extrapolated, no marked note raises or caps a used cell, and one that adds to, multiplies or replaces a used cell is also on the other cell along that axis. A refusal for this names the first such axis, and the earliest entered of its notes.
- The notes on each used cell, and the general notes, apply in order exactly when the values that you gave meet their conditions. Each changes the figure as its effect says, and is listed with its own mark and text. If a missing fact leaves one in doubt, there's no answer.
- A counted note that applies is listed with the count of your point's own value, and with an amount that's exactly its start plus its rate times that count. That amount acts as a fixed one would. No other note has a count.
- A count is never negative, and never falls as the value goes further past the threshold. A value that's a whole number of steps past the threshold counts as just that number, however parts are treated, unless it's past the `end` where counting stops.
- If a note applies and your point lacks what it counts, there's no answer.
- A point is badly given if it has an unknown or repeated name, or a value that its axis or fact can't have. Any other point is refused only if an axis, a blank or a note stops it, and the refusal names one that really does. A note that forbids can stop it as you gave it, or with its near misses on their headings.
- A refusal asks for a fact only if you left it out, and it's in the conditions of a note that's still in doubt, or is counted by a note that applies.
- Adding, subtracting, multiplying, dividing and comparing figures is exact.

It isn't proved that a call never panics, and these rules say nothing about one that does. No index in this package's own code can be out of range, so a panic could only come from its own calls of `panic`, the libraries that it uses, or running out of memory. That reducing a fraction leaves no remainder is checked on every call, and so is the sorting of a condition's values when a note is entered.

This package's own `stet prove` makes these proofs, and `stet add` doesn't repeat them. The "unproved guards" that `stet add` counts are among those that proved.stet has proved.

## What's only tested
- The rest of reading numbers and labels from text, including that a well-written mixed number is accepted and that one whose top begins with 0 isn't.
- Printing and rounding figures, and that equal figures are `==`.
- That a well-entered axis, cell or note is accepted, that a miscopied one is refused, and which `Mistake` it gets. That includes a mark that's used twice, and that any other mistake in a note comes before "can never apply".
- Which refusal a badly given point gets, and which comes first if several apply.
- That the marked notes which extrapolation lets through change the figure just as they would change a cell printed there.
- The order of a reading's cells, and all printed text.
- That a long `:one_of`, or a note that's marked on many places, hardly slows a reading.

Besides examples, the tests compare random charts with a separate plain reader, on whole readings and refusals. Those charts have up to four axes, fractions, labels, tolerances, three facts, every kind of condition, and fixed and counted amounts, and are entered by every call. The plain reader also says which of their notes can never apply, by trying values. Another test enters cells with overlaps and gaps, and compares the draft with a plain Map.
