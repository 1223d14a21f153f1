# Notes

## Open questions
None. README.md gives the limits that the owner has accepted.

## Rules that must always hold
1. Every sensitive cell is hidden.
2. From the released table alone, nobody can narrow a sensitive cell to less than the required range,
   or tell that its count is below the threshold.
3. Every published cell, total and label is exactly the original.
4. If neither method passes the audit, no table is released.
5. Of the results that pass the audit, the one that hides less is released.
6. A table is refused as unsafe only if no choice of hidden cells could protect it.
7. No released table shows a count or a total from 1 to just below the threshold.

## Other rules
- A sensitive cell is protected only if its lowest and highest possible counts are at least `--range`
  apart, and the highest is at least `--threshold`. `audit` calls any other `exposed`.
- Sensitive and extra cells get the same mark, S. Extra cells need no range of their own, and needn't
  reach the threshold.
- If both methods hide as many cells with the same sum, the cycles are released.
- The old module takes the rectangle with the least sum that gives a cell its range by itself. If
  there's none it takes the cheapest. It doesn't try to reach the threshold, so the audit may fail
  either.
- If Python fails, nothing is released, even if the cycles would have passed. Leaving a small count
  unflagged is such a failure.
- A table is refused unless its totals add up.
- Counts and totals are digits, with spaces allowed around them, up to 4,294,967,295. That's the most
  that the flow library carries. `invent` makes at most 10,000,000 cells, so that its totals fit.
- Input is UTF-8. Output has LF line endings, no byte-order mark, and quotes only where they're needed.
- If the totals alone leave a small count too little range, or keep it below the threshold, neither
  method could pass. `release` then names the first such cell, in reading order, in place of its
  summary, and exits with 1 without asking Python anything. If both are true of it, it blames the range.
- `audit` always runs both methods. If neither passes it exits with 1, but still prints its list.
  The cycles hide nothing more for a cell that the totals rule out.
