# Notes

## Open questions about the spec
None.

## Rules that must always hold
1. A point on the headings gives me that cell exactly, unless a footnote applies.
2. No figure that I get draws on a blank or forbidden cell. Nor do I get one if a note forbids my point, as I gave it or once its near misses are put on their headings.
3. A value beyond an axis's headings is refused, unless I allowed it for that end of that axis.
4. A value between headings is treated as its own axis says. A tolerance can only take my value to a heading that's within that tolerance of it. A value that's on a heading, or isn't that near to any, is read just as it would be with no tolerance.
5. A footnote applies exactly when its conditions hold. If my point doesn't say whether they do, or lacks what a note that applies counts, I'm refused, and never given the figure without that note.
6. An answer lists the cells and notes that it used, and they add up to its figure. Nothing is rounded, apart from a near miss, and a part of a step that I said to count as a whole step or as nothing. A refusal names what stopped it.
7. I can't read from a chart in which I left a cell out or entered one twice.
8. A note is refused as one that can never apply exactly when no values meet its conditions.
9. A mixed number that I enter is read as its whole part plus a fraction between 0 and 1, with its sign covering both, or else it's refused.
10. A counted amount is exactly its start plus its rate times the count of my own value, and the reading shows both count and amount. The count is never negative, and never falls as the value goes further past the threshold. A whole number of steps counts as just that number, however parts are treated.
11. A marked note changes an extrapolated figure just as it would change a cell printed there, or else I'm refused.

## Other rules
Axes:
- Higher, lower, above and below are about the numbers, even if the headings are printed falling.
- Headings that are repeated or out of order are a mistake, and aren't sorted. The first two set the direction, and the mistake names the first that doesn't follow it.
- Numbers match by value, so 6 finds the heading 6.0. Names and labels match exactly, case included.
- The limit of an open end is itself allowed. It can be the end heading, but not short of it.
- No tolerance is too large for an axis with one heading. A labeled axis refuses any tolerance, even 0.

Cells:
- An en or em dash is a blank too. An empty cell is a mistake.
- A blank and a forbidden cell are the same thing, and no footnote can fill one. Enter "not permitted unless…" as a figure with a footnote that forbids it.
- An exact axis refuses a value between the headings of a merged cell, though both have the same figure.

Notes:
- A mark on any part of a merged cell covers all of it, and one on a heading covers only the part under that heading. A cell that one note marks in several ways is changed once.
- Two notes can't share a mark. A cell has to be entered before it's marked, and can't be a blank.
- On a next-higher or next-lower axis, a marked note forbids only the points that meet it, and their near misses. So "not over 20 kg" still lets 10 kg use the cell for 30.
- A note asks for a missing fact even if its conditions cover all of that fact's values, but not on behalf of a `when_any` that already holds. It asks for the fact that it counts even if its rate is 0, or a later note replaces the figure.

Which problem is named:
- A counted amount's own mistakes come before any in its note's conditions: first what it counts, then a bad number, then the step, then the end.
- A point's own text comes first. An unknown or repeated name, or a value that its axis or fact can't have, is refused even if that fact isn't needed.
- Then come the axes in order, each cell with its notes from the lowest headings up, and the general notes. The notes that forbid the point once its near misses are on their headings follow, in that same order.
