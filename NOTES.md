# Notes

## Open questions about the spec
None.

## Rules that must always hold
1. A point on the headings gives me that cell exactly, unless a footnote applies.
2. No figure that I get draws on a blank or forbidden cell.
3. A value beyond an axis's headings is refused, unless I allowed it for that end of that axis.
4. A value between headings is treated as its own axis says, and nothing is ever rounded, apart from a value that's within the tolerance that I gave its axis, and a part of a step that I said to count as a whole step or as nothing.
5. A footnote applies exactly when its conditions hold. If my point doesn't say whether they do, I'm refused, and never given the figure without it.
6. An answer lists the cells and notes that it used, and they add up to its figure. A refusal names what stopped it.
7. I can't read from a chart in which I left a cell out or entered one twice.
8. A note is refused as one that can never apply exactly when no values meet its conditions.
9. A mixed number that I enter is read as its whole part plus a fraction between 0 and 1, with its sign covering both, or else it's refused.
10. A counted amount is exactly its start plus its rate times the count of my own value, and the reading shows both count and amount.
11. A count is never negative, and never falls as the value goes further past the threshold. A whole number of steps counts as just that number, however parts are treated.
12. If a note applies and my point lacks what it counts, I'm refused, and never given a figure without it.
13. A tolerance never takes my value to a heading that's further from it than that tolerance.
14. A value that's on a heading, or isn't within the tolerance of any, is read just as it would be with no tolerance.
15. If a note forbids my point once its near misses are put on their headings, I get no figure.
16. A marked note changes an extrapolated figure just as it would change a cell printed there, or else I'm refused.

## Other rules
- A value before the first heading counts as "beyond the last heading" too. Both ends refuse until they're opened, each by itself, even under the lowest heading of a next-higher axis.
- A blank and a forbidden cell are the same thing, and no footnote can fill one. Enter "not permitted unless…" as a figure with a footnote that forbids it.
- A note on a cell or a heading changes the cell before interpolation, and a general note changes the figure after. Either way its conditions are about the point that was asked for, so "add 1 when span is 24" does nothing at 23.9. To change a cell wherever it's used, mark it and leave out that condition.
- A marked note forbids a cell if it forbids either the point or the cell's own headings on the interpolated axes. So "not over 20" on the cells for 16 and 24 refuses 18. A general note forbids only points. So does a condition on a next-higher or next-lower axis, where "not over 20 kg" still lets 10 kg use the cell for 30.
- If several footnotes apply, they all do. Marked notes always come first, and then general ones, each in the order that they were entered. A replacement discards what came before it. The answer lists every one.
- An exact axis refuses a value between the headings of a merged cell, though both have the same figure.
- A note asks for a missing fact even if its conditions cover all of that fact's values.
- Higher, lower, above and below are about the numbers, even if the headings are printed falling.
- Headings that are repeated or out of order are a mistake, and aren't sorted. The first two set the direction, and the mistake names the first that doesn't follow it.
- Numbers match by value, so 6 finds the heading 6.0. Names and labels match exactly, case included.
- A computed float, such as 0.1 + 0.2, is read exactly as it prints, so it can miss a heading. A tolerance is the remedy.
- A decimal, or each part of a fraction, has at most 5,000 digits. A decimal's exponent, minus the number of digits after its point, is within ±5,000.
- The limit of an open end is itself allowed. It can be the end heading, but not short of it.
- A tolerance doesn't reach past a closed end, or past an open end's limit. With the lowest heading 305 and a tolerance of 0.5, 304.8 is refused until that end is opened that far.
- An axis with one heading has no gap, so no tolerance is too large for it.
- A labeled axis refuses any tolerance, even 0.
- A mark on any part of a merged cell covers all of it. A mark on a heading covers only the part under that heading.
- A cell that one note marks in several ways is changed once.
- Two notes can't share a mark. A cell has to be entered before it's marked, and can't be a blank.
- A note that can never apply and is also miscopied or misplaced gets that other mistake.
- An en or em dash is a blank too. An empty cell is a mistake.
- A point with an unknown or repeated name, or a value that its axis or fact can't have, is refused even if that fact isn't needed.
- A missing fact isn't asked for on behalf of a `when_any` that already holds.
- A note that applies asks for the fact that it counts even if its rate is 0, or a later note replaces the figure.
- A counted amount's own mistakes come before any in its note's conditions: first what it counts, then a bad number, then the step, then the end.
- If several things prevent an answer, the refusal names the first: the point's own text, then the axes in order, then each cell with its notes from the lowest headings up, then the general notes. Then come the notes that forbid the point once its near misses are on their headings, in that same order, and last a note that an axis can't be extrapolated through.
