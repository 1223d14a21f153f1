# Notes

## Open questions
SPEC.md is a brief, so these were decided without the owner.

- **Which cells are sensitive?** The tables are taken to hold counts, and the old module flags each
  count from 1 to 5 (`--threshold 6`). Tables of dollars would need a dominance rule, and each
  contributor's figure.
- **What is the required range?** A sensitive cell's highest and lowest possible values have to be
  at least 5 apart (`--range 5`). The true value may be at either end.
- **What does "hides less" mean?** Fewer cells, and then a smaller sum of hidden counts.
- **What does a reader know?** The released table, and that no count is negative. Someone who knows
  more can narrow the ranges: that a hidden cell has to be 0, a second table of the same people, or
  how this program picks its blanks. Should the owner be able to mark cells as common knowledge?
- **May a total be hidden?** No. So a table whose totals alone say too much is never released.

## Rules that must always hold
1. Every sensitive cell is hidden.
2. Nobody can narrow a sensitive cell to less than the required range from the released table.
3. Every published cell, total and label is exactly the original.
4. If neither method passes the audit, no table is released.
5. Of the results that pass the audit, the one that hides less is released.
6. A table is refused as unsafe only if no choice of hidden cells could protect it.

## Other rules
- Zeros aren't sensitive, but may be hidden as extra cells.
- Sensitive and extra cells get the same mark, S. Extra cells need no range of their own.
- If both methods hide as many cells with the same sum, the cycles are released.
- The old module takes the rectangle with the least sum that gives a cell its range by itself. If
  there's none it takes the cheapest, which the audit may then fail.
- If Python fails, nothing is released, even if the cycles would have passed. Leaving a small count
  unflagged is such a failure. Any other cell that it flags is protected too.
- A table is refused unless its totals add up. So subtotals, which would give away more than the
  audit knows of, have to be left out, and mustn't be published separately.
- Counts and totals are digits, with spaces allowed around them, up to 4,294,967,295. That's the most
  that the flow library carries. `invent` makes at most 10,000,000 cells, so that its totals fit.
- Input is UTF-8. Output has LF line endings, no byte-order mark, and quotes only where they're needed.
- If the totals alone leave a small count too little range, neither method could pass. `release` then
  names the first such cell in place of its summary, and exits with 1 without asking Python anything.
- `audit` always runs both methods. If neither passes it exits with 1, but still prints its list.
