# smallprint
This Stet package reads printed lookup charts, such as span tables, load charts and rate cards, without losing the small print. You declare how each axis treats values between its headings, and enter the cells, blanks and footnotes. Given a point, it returns an exact figure with the cells and notes that it used, or names the axis, blank or note that prevents an answer.

## A first chart
Add the package with `stet add PATH/TO/THIS/FOLDER charts/smallprint`. This program enters a chart of joist spans, and reads it at two points:

```stet
import charts/smallprint { Axis, Chart, Draft, Fact, Footnote }

fn main() {
  var draft = Draft(
    [
      Axis.numbered("load", :next_higher, ["40", "60"]),
      Axis.numbered("spacing", :interpolated, ["12", "16", "24"]),
    ],
    [Fact.choice("service", ["dry", "wet"])],
  )

  draft.row(["40"], ["18", "16", "13"])
  draft.row(["60"], ["15.5", "14", "-"])
  draft.footnote([:heading("load", "60")], Footnote {
    mark: "a",
    text: "Take 90% in wet service.",
    effect: :multiply("0.9"),
    when: [:equals("service", "wet")],
  })

  chart = Chart(draft)
  for spacing in [13, 20] {
    reading = chart.read([("load", "45"), ("spacing", "{spacing}"), ("service", "wet")]) catch why {
      Console.print("No answer: {why}")
      continue
    }

    Console.print("{reading}")
  }
}
```
```text
13.6125
  [60, 12] is 15.5, with weight 0.75
    note a: Take 90% in wet service. (15.5 becomes 13.95)
  [60, 16] is 14, with weight 0.25
    note a: Take 90% in wet service. (14 becomes 12.6)
No answer: the cell [60, 24] is blank
```
The load of 45 goes up to the row for 60, and the spacing of 13 is interpolated between 12 and 16. The spacing of 20 is refused because it would draw on a blank. For a longer example, see the crane chart in demo/main.stet.

## Entering a chart
Declare the axes, start a `Draft`, enter its cells and then its notes, and make a `Chart` of it. Write numbers as they're printed, as in `"12"`, `"-0.75"`, `"1.2e-5"`, `"3/8"` or `"1 1/2"`. A call that's given something miscopied fails with a `Mistake`, and changes nothing.

| Call | What it does |
|-|-|
| `Axis.numbered(name, policy, headings)` | Declares an axis that's `:exact`, `:next_higher`, `:next_lower` or `:interpolated` (in a straight line). Its headings may rise or fall. |
| `Axis.labeled(name, labels)` | Declares an exact axis of words. |
| `axis.allow_above(how, up_to)`, `axis.allow_below(how, down_to)` | Returns the axis with that end open. `how` is `:end_heading`, or `:extrapolated` if it interpolates. The limit is optional. |
| `axis.with_tolerance(tolerance)` | Returns a numbered axis that reads a [near miss](#tolerances) as its heading. |
| `Fact.number(name)`, `Fact.choice(name, labels)` | Declares something besides the axes that a note asks about or counts. |
| `Draft(axes, facts)` | Starts a chart. The facts are optional. |
| `draft.row(headings, cells)` | Enters the cells along the last axis. `"-"` is a blank, and `"_"` leaves a cell for another call. |
| `draft.cell(headings, cell)` | Enters one cell. |
| `draft.merge(block, cell)` | Enters a merged cell. A block has `:at(heading)`, `:through(first, last)` or `:all` for each axis, and takes memory for each cell that it covers. |
| `draft.blank(block, reason)` | Enters forbidden cells, with the reason that a refusal gives. |
| `draft.footnote(places, footnote)` | Enters a *marked note* on each `:cell(headings)` or `:heading(axis, heading)`. It changes those cells before interpolation. |
| `draft.general_note(footnote)` | Enters a *general note* on the whole chart. It changes the figure after interpolation. |
| `Chart(draft)` | Finishes the chart, and fails if a cell was left out. Later changes to the draft don't affect it. |

Both ends of an axis refuse until you open them, each by itself. For rates "up to 1 kg" and "up to 5 kg", write `Axis.numbered("kg", :next_higher, ["1", "5"]).allow_below(:end_heading, "0")`.

A note's `effect` is `:add(n)`, `:multiply(n)`, `:replace(n)`, `:raise_to(n)`, `:cap_at(n)`, `:forbid`, `:remark` or a [counted amount](#counted-amounts). It applies if all of `when` hold, and one of `when_any` too if that's given. A condition names an axis or a fact, as in `:above("wind", "10")`. The others are `:at_least`, `:below`, `:at_most`, `:equals`, `:other_than` and `:one_of(name, values)`, which stays quick with tens of thousands of values.

If several notes apply, they all do, though a replacement discards the figure before it. Marked notes always come first, even if a general note was entered before them. Notes of each kind apply in the order that you entered them.

## Reading a chart
`chart.read(point)` takes pairs of a name and a value. It needs every axis, and any fact that decides a note on this reading or is counted by one that applies. If there's no answer, it fails with a `Refusal`, which you can print or match (chart/problems.stet lists the cases). Otherwise it returns a `Reading`, which prints as above and has three fields:
- `figure` is an exact fraction, which prints as `2.125` or `7/3`. Round it by `to_fixed(2, :floor)` or `to_decimal<Usd>(:half_up)`, or use `to_float()`. It also has `add`, `sub`, `mul`, `div` and `compare`.
- `cells` has each cell that was used, with its `headings`, `merged` block, `printed` figure, `notes`, resulting `figure` and `weight`.
- `notes` has each general note that applied, with its `mark`, `text`, and the figure `before` and `after`.

**A figure can fall below 0** if it's extrapolated or counted. With the cells 10 and 8 at 16 and 24, extrapolating to 100 gives -11, and a counted derating with no `end` can do the same. To prevent that, give the axis a limit or the count an `end` that stops in time, or enter a last general note with `:raise_to("0")`.

**A computed float can miss a heading.** `"{0.1 + 0.2}"` is 0.30000000000000004, so a next-higher axis passes over the heading 0.3 for the next one, and an exact axis refuses it. The remedy is a tolerance, such as `axis.with_tolerance("1e-9")`. At the lowest or highest heading, open that end as far as the tolerance too.

## What's proved
SPEC.md makes three promises. They're proved for every chart and point, once each text has been read as a number or a label:

1. **A point on the headings gives that cell exactly,** if your point shows that no note applies.
2. **Interpolation never draws on a forbidden cell.** No cell in a reading is blank, or is forbidden by a note that's marked on it, either at your point or with the interpolated axes on that cell's own headings.
3. **A value beyond either end of an axis is refused,** unless you opened that end that far, whatever the tolerance.

These are proved on the same terms:

- **A chart keeps what you entered.** An axis starts closed and keeps its policy, headings and limits. Each cell and note goes just where you put it, and a note keeps its effect and conditions. No call overwrites a cell, and one that fails changes nothing. `Chart(draft)` succeeds exactly when no cell is left out.
- **The working adds up.** A reading lists just the cells that the axes call for, once each, with straight-line weights that add up to 1. Before the general notes, the figure is exactly the sum of each cell's figure times its weight. Unless an axis is extrapolated, that sum is between the least and the largest of those figures. A figure's own arithmetic is exact too.
- **Notes apply exactly when your values meet their conditions.** That covers the general notes and those on each used cell. They apply in order, change the figure as their effects say, and are listed. There's no answer if a missing fact leaves one in doubt, or if one that applies counts something that your point lacks.
- **A refusal is true.** A point with known names, each given once with a possible value, is refused only if an axis, a blank or a note stops it. The refusal names one that really does, and only asks for a fact that you left out and that a note is waiting for.
- **A tolerance only moves near misses.** A value within it is read at that heading alone, unless an end refuses it, and its axis treats any other as if there were no tolerance. There's no answer if a note forbids your point, or might, once its near misses are on their headings.
- **Extrapolation is refused if a marked note raises or caps a used cell, or changes just one of the two,** as [described below](#extrapolating-through-a-note).
- **A counted amount is exactly its start plus its rate times the count of your own value.** A count is never negative, and never falls as the value goes further past the threshold. Up to any `end`, a whole number of steps counts as just that number.
- **Some slips can't get in.** A tolerance is accepted exactly when it [suits its axis](#tolerances). Some values meet the conditions of every note that's accepted, and none meet those of one that's refused as unable to apply. A mixed number is read as its whole part plus a fraction between 0 and 1, with its sign covering both, or else it's refused.

It isn't proved that a call never panics, and these rules say nothing about one that does. No index in this package's own code can be out of range, so a panic could only come from its own calls of `panic`, the libraries that it uses, or running out of memory. That reducing a fraction leaves no remainder is checked on every call, and so is the sorting of a condition's values when a note is entered.

This package's own `stet prove` makes these proofs, and `stet prove --list-claims` gives their exact words. `stet add` doesn't repeat them, so the "unproved guards" that it counts are among those that proved.stet has proved.

## What's only tested
- Reading numbers and labels from text is only tested, apart from the rule on mixed numbers above.
- So are printing, rounding, the order of a reading's cells, and that equal figures are `==`.
- Apart from the slips above, only tests show that a well-entered axis, cell or note is accepted, that a miscopied one is refused, and which `Mistake` it gets.
- Only tests show which refusal a badly given point gets, and which comes first if several apply.
- Only tests show that the marked notes which extrapolation lets through change the figure just as they would change a cell printed there.
- A timed script checks that a long `:one_of`, or a note that's marked on many places, hardly slows a reading.

Besides examples, the tests compare random charts of up to four axes with a separate plain reader, on whole readings and refusals. Another test enters cells with overlaps and gaps, and compares the draft with a plain Map.

## The finer points
The smallest rules, such as which of several problems is named, are in NOTES.md.

### Conditions
Conditions are about the point that you ask for, so "add 1 when span is 24" does nothing at 23.9. To change a cell wherever it's used, mark it and leave out that condition.

But interpolation also won't draw on a cell that a marked note forbids at that cell's own heading. If "not over 20" is marked on the cells under 16 and 24, then 18 is refused. To forbid just the points that meet its conditions, and near misses of them, make it a general note.

A note is a mistake if no values meet its conditions, as when "below 0 or above 40" is entered under `when` in place of `when_any`. One impossible choice in `when_any` is fine if another is possible. This goes by the conditions alone: a numbered axis or fact may be any number, a labeled axis or a choice may be any of its labels, and where the note is marked doesn't count. So "radius above 100" is accepted even if that axis stops at 6. Any other mistake in a note is reported before this one.

### Tolerances
Printed headings are often rounded. Joists at 16 inches are 406.4 mm apart, and the column says 406. To read one as the other, give the axis a tolerance, in its own units:

```stet
import charts/smallprint { Axis, Chart, Draft }

fn main() {
  spacing = Axis.numbered("spacing", :next_higher, ["305", "406", "488", "610"])
  var draft = Draft([spacing.with_tolerance("0.5")])
  draft.row([], ["5.4", "4.9", "4.6", "4.2"])
  Console.print("{Chart(draft).read([("spacing", "406.4")])}")
}
```
```text
4.9
  [406] is 4.9
```
A *near miss* is a value that's off a heading, on either side, by no more than the tolerance. It's read at that heading alone, whatever the policy. Any other value is read as usual, so interpolation still measures from the headings themselves. A footnote's conditions and counts go by the value that you gave, so "above 406" applies at 406.4, and "equals 406" doesn't.

But a near miss can't get round a note that forbids. If a point would otherwise be answered, it's also tried with all of its near misses put on their headings at once, whatever the policies. If a marked or general note forbids that point, you get that refusal, so "not at 406" refuses 406.4 too. If a missing fact leaves that in doubt, you're asked for it.

An axis starts with a tolerance of 0, and giving another replaces it. It can't be below 0, and has to be less than half of the smallest gap between neighboring headings.

A tolerance doesn't open an end, or stretch its limit. So this chart refuses 304.8 (12 inches) until you add `.allow_below(:end_heading, "304.5")`. Where an end is open that far, a near miss is read at the end heading, even if that end extrapolates.

### Extrapolating through a note
Past an end, one of the two cells has a negative weight, so halving that cell would raise the figure. A marked note has to change an extrapolated figure just as it would change a cell printed there, or else you're refused.

Take each two used cells that differ only on an axis that's extrapolated for your point. The point is refused if a marked note that applies, fixed or counted and whatever its amount:
- adds, multiplies or replaces, and is on just one of the two, or
- raises or caps, and is on either.

So enter such a minimum or maximum as a general note, which changes the figure after it's extrapolated.

The refusal is `:extrapolated_through_note(axis, mark, text)`, and prints as `span can't be extrapolated through note a: Halve it when wet.` It names the first such axis and the earliest entered of its notes, and comes after every other refusal.

### Counted amounts
For an amount that depends on the point, use the effect `:counted(operation, amount)`. The operation is `:add`, `:multiply`, `:replace`, `:raise_to` or `:cap_at`, and the amount is a `CountedAmount`:

```stet
import charts/smallprint { Axis, Chart, CountedAmount, Draft, Footnote }

fn main() {
  kg = Axis.numbered("kg", :next_higher, ["1", "5", "30"])
  var draft = Draft([kg.allow_above(:end_heading, "70")])
  draft.row([], ["5", "8", "24"])
  draft.general_note(Footnote {
    mark: "1",
    text: "Add 1.20 for each kg or part over 30.",
    effect: :counted(:add, CountedAmount {
      start: "0",
      rate: "1.20",
      counting: "kg",
      threshold: :over("30"),
      step: "1",
      part: :whole_step,
    }),
  })

  Console.print("{Chart(draft).read([("kg", "42.3")])}")
}
```
```text
39.6
  [30] is 24
  note 1: Add 1.20 for each kg or part over 30. (count 13, amount 15.6, 24 becomes 39.6)
```

| Field | What it means |
|-|-|
| `start`, `rate` | The amount is start + rate × count, and never compounds. Either may be zero or negative. |
| `counting` | This names a numbered axis or a number fact. The value is the one in your point, never the heading that it's taken to. |
| `threshold` | This is `:over(n)` or `:under(n)`. The count is 0 at the threshold and on its other side. |
| `step` | The count is the distance past the threshold divided by this, which has to be above 0. |
| `part` | Part of a step is worth a `:whole_step` or `:nothing`, or counts `:in_proportion`. |
| `end` | Counting stops here, as in `end: "50"` for "over 30 and up to 50". It has to be past the threshold, and is the only field that's optional. |

Two other common notes both use `:multiply`, with parts counted `:in_proportion`:

| Note | `start` | `rate` | `threshold` | `step` |
|-|-|-|-|-|
| Derate 1% per 100 m above 1000 m. | `"1"` | `"-0.01"` | `:over("1000")` | `"100"` |
| Rates are per 100 lb. | `"0"` | `"1"` | `:over("0")` | `"100"` |

The threshold and the end aren't conditions, so a note whose conditions hold is applied and listed even with a count of 0, when its amount is its start. It then needs the fact that it counts. Counting doesn't open an axis's end.

In a reading, a counted note has a `tally` with its exact `count` and `amount`, as in `note.tally?.count`. That field is a `Frozen<Tally>?`, and is none for any other note.

### Numbers
Commas are refused. In a mixed number, the fraction's top must be less than its bottom, and must not begin with 0. A space never groups thousands, so `"1 250/3"` is refused: write `"1250/3"`.

A decimal, or each part of a fraction, can have up to 5,000 digits, counting any zeros at either end. A decimal's exponent, minus the number of digits after its point, has to be from -5,000 to 5,000. So `"1.5e5001"` is read, and `"1.0e-5000"` is refused.
