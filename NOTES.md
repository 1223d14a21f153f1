# Notes

## Open questions
None. README.md gives the limits that the owner has accepted, with or without the two options.

## Rules that must always hold
1. Every sensitive cell is hidden. With `--hide-totals`, a total counts as a cell in all these rules,
   and is sensitive if it's from 1 to just below the threshold.
2. From the released table alone, nobody can narrow a sensitive cell to less than the required range,
   or tell that its count is below the threshold.
3. Every published cell, total and label is exactly the original.
4. If neither method passes the audit, no table is released.
5. Of the results that pass the audit, the one that hides less is released.
6. A table is refused as unsafe only if no choice of inner cells outside the kept rows could protect
   it, and never with `--hide-totals`.
7. No released table shows a count or a total from 1 to just below the threshold.
8. No total is hidden without `--hide-totals`, or in a table that could be protected with all of them
   and the kept rows published. Such a table gets the same output and summary with the option as
   without it.
9. No released table has an S in a kept row's counts or total.
10. Keeping a row that has a sensitive count is a bad option, with exit code 2, even with
    `--hide-totals`.
11. If only a kept row's cells could protect a count, the table is refused as unsafe, or with
    `--hide-totals` it loses totals that it would have kept without `--keep-row`.
12. Whenever `release` is given `--keep-row` and prints a table with any hidden cell, standard error
    ends with the warning to give out no other release. No other run prints it.
13. `release` never prints a sum of hidden counts on standard error.
14. A release that's run again moves no blank, so making the program faster mustn't change its output.

## Other rules
- A sensitive cell is protected only if its lowest and highest possible counts are at least `--range`
  apart, and the highest is at least `--threshold`. `audit` calls any other `exposed`.
- A reader knows no upper limit, so a `high` can be above the largest count that the program reads. A
  cell that nothing bounds meets any range and threshold, and its `high` is `unbounded`.
- The cycles hide the grand total only if no choice that publishes it could protect the table. They
  hide another extra total only if publishing it would expose a sensitive cell, even with every inner
  cell outside the kept rows hidden, and the other totals left as they are.
- If one such total is enough, it's the smallest that will do, even a 0, and the first in reading order
  in a tie. So a row's total comes before a column's. Otherwise they look for few, and then small ones.
- Sensitive and extra cells get the same mark, S. Extra cells need no range of their own, and needn't
  reach the threshold.
- If both methods hide as many cells with the same sum, the cycles are released.
- The old module takes the rectangle with the least sum that gives a cell its range by itself. If
  there's none it takes the cheapest. It doesn't try to reach the threshold, so the audit may fail
  either. It's given no totals, and its result is its own cells and the sensitive totals.
- The old module flags the whole table, but is given only the rows that aren't kept for its rectangles.
- A bad `--keep-row` is reported before any refusal as unsafe. A label that matches no row, or several,
  comes first, and then the first small count in a kept row, in reading order. Any other cell that the
  old module flags in a kept row makes the option bad too.
- A release whose table couldn't be written in full ends with that error, and has no warning.
- If Python fails, nothing is released, even if the cycles would have passed. Leaving a small count
  unflagged is such a failure.
- A table is refused unless its totals add up.
- Counts and totals are digits, with spaces allowed around them, up to 4,294,967,295. That's the most
  that the flow library carries. `invent` makes at most 10,000,000 cells, so that its totals fit.
- Input is UTF-8. Output has LF line endings, no byte-order mark, and quotes only where they're needed.
- Without `--hide-totals`, neither method could pass if the totals and any kept rows leave a small
  count too little range, or keep it below the threshold. `release` then names the first such cell, in
  reading order, in place of its summary, and exits with 1 without asking Python anything. If both are
  true of it, it blames the range.
- `audit` always runs both methods. If neither passes it exits with 1, but still prints its list.
  The cycles hide nothing more for a cell that the totals and the kept rows rule out.
- Every refusal as unsafe, from either command, suggests `--hide-totals`.
