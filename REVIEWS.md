# Reviews

## 2027-01-08, at c88a6c3
No bug was found.

### What was tried
All of it went through a separate program that added the package with `stet add`.
- 20,000 random charts, each read at 20 points, against a new model in exact fractions. They had every policy, falling headings, labels, open ends, tolerances, merged cells, blanks, and fixed and counted notes. Many points were on the edge of a tolerance or just past it. Every printed reading, refusal and mistake matched.
- 40,000 numbers of up to 1,800 digits, many at the edge of a machine word: reading, printing, all seven roundings, `to_float`, `to_decimal` and arithmetic. All matched.
- About 50 odd spellings of a number, such as "1½", "1-1/2", "1 000", "(5)" and "−5". None was read as another number.
- Large charts. A million cells were entered and read 100,000 times in 2 s. An axis with 200,000 labels took 1 s, and checking a note with 400,000 conditions took 10 s. Each reading goes through every note, which took about 20 ms with 200,000 general notes.
- Reading one chart from many tasks, and changing a draft after its chart was made.
- Adding the package to README.md's example with an empty cache. That took 7 s, as it does at ddc0e0d, before the proofs that once slowed it.

### For the owner to decide
Each of these is what README.md or NOTES.md says, but could hurt a user. The worst is first.

1. **A near miss gets a cell without the note that's tied to that cell's heading.** Take an exact axis with the headings 488 and 610, the cells 4.6 and 4.2, and a tolerance of 0.5. A note on the cell for 610 forbids it when spacing equals 610 and service is wet. In wet service 610 is refused, but 609.6 gives 4.2 from that same cell, with no note. Next-higher and next-lower axes do the same, while an interpolated one refuses. Likewise "halve it when spacing equals 488" gives 2.3 at 488, and 4.6 at 488.2. The ticket asks that conditions go by the given value, but someone who stops rounding by hand loses these notes without warning. Should a near miss also be refused when its cell is forbidden at its own heading?
2. **A marked note that reduces a cell is skipped just short of its heading.** Take an interpolated axis with the headings 16 and 24, and the cells 10 and 8. A note on the cell for 24 halves it when span is at least 24. Then 24 gives 4, but 23.9 gives 8.025, nearly all of it from the unreduced 8.
3. **A tolerance stops at a closed end** (the open question in NOTES.md). The ticket's joist chart reads 406.4, 487.68 and 609.6, but refuses 304.8, which is 12 inches. The ticket says "on either side", and SPEC.md says that an end has to be opened.
4. **A note that can't apply where it's marked is accepted.** A note that forbids when zone equals B, marked on the heading for zone A, never forbids anything. Nor does "radius above 100" on an axis that stops at 6. An earlier ticket chose this.
5. **An open end with no limit can give a figure below 0.** With the cells 10 and 8 at 16 and 24, extrapolating to 100 gives -11. A counted derating with no `end` does the same. A limit, or a note with `:raise_to`, prevents it.

An earlier ticket also settled that a next-higher axis may use a cell that's forbidden at its own heading, and that a general note forbids only points. Both work as NOTES.md says.

One harmless inexactness: the limit of ±5,000 on a power of ten applies after the point is moved to the end of the digits. So "1.0e-5000" is refused, and "1.5e5001" is read, correctly.
