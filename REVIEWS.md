# Reviews
The owner has settled cases 1 to 9. Cases 1, 6 and 7 were fixed, README.md now covers 8 and 9, and 2 to 5 stay as they are.

## 2027-01-08, at c88a6c3
No bug was found.

### What was tried
All of it went through a separate program that added the package with `stet add`.
- 20,000 random charts, each read at 20 points, against a new model in exact fractions. They had every policy, falling headings, labels, open ends, tolerances, merged cells, blanks, and fixed and counted notes. Many points were on the edge of a tolerance or just past it. Every printed reading, refusal and mistake matched.
- 40,000 numbers of up to 1,800 digits, many at the edge of a machine word: reading, printing, all seven roundings, `to_float`, `to_decimal` and arithmetic. All matched.
- About 50 odd spellings of a number, such as "1½", "1-1/2", "1 000", "(5)" and "−5". None was read as another number.
- Large charts. A million cells were entered and read 100,000 times in 2 s. An axis with 200,000 labels took 1 s, and checking a note with 400,000 conditions took 10 s. Each reading goes through every note, which took about 20 ms with 200,000 general notes.
- Reading one chart from many tasks, and changing a draft after its chart was made.
- Adding the package to README.md's example with an empty cache. That took 7 s, as it does at ddc0e0d, before the proofs that once slowed it.

### For the owner to decide
Each of these is what README.md or NOTES.md says, but could hurt a user. The worst is first.

1. **A near miss gets a cell without the note that's tied to that cell's heading.** Take an exact axis with the headings 488 and 610, the cells 4.6 and 4.2, and a tolerance of 0.5. A note on the cell for 610 forbids it when spacing equals 610 and service is wet. In wet service 610 is refused, but 609.6 gives 4.2 from that same cell, with no note. Next-higher and next-lower axes do the same, while an interpolated one refuses. Likewise "halve it when spacing equals 488" gives 2.3 at 488, and 4.6 at 488.2. The ticket asks that conditions go by the given value, but someone who stops rounding by hand loses these notes without warning. Should a near miss also be refused when its cell is forbidden at its own heading?
2. **A marked note that reduces a cell is skipped just short of its heading.** Take an interpolated axis with the headings 16 and 24, and the cells 10 and 8. A note on the cell for 24 halves it when span is at least 24. Then 24 gives 4, but 23.9 gives 8.025, nearly all of it from the unreduced 8.
3. **A tolerance stops at a closed end** (the open question in NOTES.md). The ticket's joist chart reads 406.4, 487.68 and 609.6, but refuses 304.8, which is 12 inches. The ticket says "on either side", and SPEC.md says that an end has to be opened.
4. **A note that can't apply where it's marked is accepted.** A note that forbids when zone equals B, marked on the heading for zone A, never forbids anything. Nor does "radius above 100" on an axis that stops at 6. An earlier ticket chose this.
5. **An open end with no limit can give a figure below 0.** With the cells 10 and 8 at 16 and 24, extrapolating to 100 gives -11. A counted derating with no `end` does the same. A limit, or a note with `:raise_to`, prevents it.

An earlier ticket also settled that a next-higher axis may use a cell that's forbidden at its own heading, and that a general note forbids only points. Both work as NOTES.md says.

One harmless inexactness: the limit of ±5,000 on a power of ten applies after the point is moved to the end of the digits. So "1.0e-5000" is refused, and "1.5e5001" is read, correctly.

## 2027-01-08, at a18fbf8
No bug was found. This review looked where the one above didn't.

### What was tried
Calls were made from separate programs that added the package.
- Careless entry and bad points, against a new model. 30,000 drafts got about 490,000 miscopied calls among the good ones, some with several mistakes at once, and were then read 360,000 times. Labels included "", "-", "_" and " A". Every mistake, refusal and printed reading matched. JavaScript and WebAssembly builds of the same caller printed the same bytes.
- Every text of up to seven characters from `012-+./e` and a space (5.4 million), and exponents at the edges of 32 and 64 bits, against a separate grammar. All matched.
- Points printed from an Int, a Decimal, a float or a Figure. NaN and infinity are refused, and about 200,000 random floats came back unchanged from `to_float`.
- A chart with seven interpolated axes, built from a known formula. It gave that formula exactly at 1,000 points, inside and outside its headings. One reading across 18 interpolated axes took 2 s, and printing one with 3,000 multiplying notes took 5 s.
- `stet release` of the package and of an importer, `stet publish` to a scratch folder, an importer's `stet prove deps`, and an importer with `must only panic explicitly`. All pass.
- Why `stet add` takes 24 s in the tool starter and 37 s in a server starter, with an empty cache. It isn't this package: adding a one-function package there takes 18 s and 36 s, and adding this one after it takes under 3 s.

### For the owner to decide
These continue the list above, whose cases are still open. The worst is first.

6. **On an extrapolated end, a marked note can work backward.** Take the headings 16 and 24 with the cells 10 and 8, extrapolated up to 32, and "halve it when wet" marked on the cell for 16. At 32, dry gives 6 and wet gives 11, which is more than any printed cell, since the halved cell has the weight -1. Likewise, with "at least 7" marked on both cells instead, 32 gives 6 and lists that note. So the `:raise_to` that case 5 suggests has to be a general note. Should extrapolating from cells with such notes be refused, or should README.md warn of it?
7. **A long `:one_of` makes every reading slow.** With a surcharge on 25,000 of 42,000 postal codes, 100,000 parcels took 43 s. With the same note marked on those codes' cells they took 0.4 s, and on their headings 2 s. All the answers were right. It isn't counted as a bug, since one reading takes only 0.4 ms, but a batch of a million would take about seven minutes.
8. **A marked note goes before a general one that was entered earlier.** On a cell of 8, enter the general note "add 3", and then the marked note "replace with 6". The figure is 9. That follows the rule that marked notes come before interpolation and general ones after. But README.md and NOTES.md also say that notes apply in the order that they were entered, which suggests 6 on a chart that doesn't interpolate.
9. **A computed float can jump a band.** `"{0.1 + 0.2}"` is 0.30000000000000004, so a next-higher axis with the headings 0.3 and 5 reads it at 5. That's exact, and a tolerance is the remedy, but README.md doesn't warn of it.

Smaller things that an importer meets:
- A Chart can't be a `const`, and a cell's `merged` block can't be interpolated in a string. The compiler refuses both.
- `stet publish` warns that it couldn't prove the claims at chart/axis.stet:591 for every importer, so programs will have to prove the package's claims that they rely on. `stet prove deps` took 76 s. It also says that there's no LICENSE.
