# Notes

## Rules that must always hold
With `--hide-totals`, a total counts as a cell in all of these rules.

1. Every sensitive cell is hidden, so no released table shows a count or a total from 1 to just below
   the threshold.
2. To a reader who has the released table alone, each sensitive cell's lowest and highest possible
   counts are at least `--range` apart, and the highest is at least `--threshold`.
3. Every published cell, total and label is exactly the original.
4. Of the results that pass the audit, the one that hides less is released. If neither passes, no table
   is released.
5. A table that some choice of inner cells outside the kept rows could protect is never refused as
   unsafe, loses no total, and gets the same output and summary with `--hide-totals` as without it.
   Any other table is refused as unsafe without that option, and loses totals instead with it, even if
   a kept row's cells could have protected it.
6. No released table has an S in a kept row's counts or total. So keeping a row that has a sensitive
   count is a bad option, with exit code 2, even with `--hide-totals`.
7. Whenever `release` is given `--keep-row` and prints a table with any hidden cell, standard error
   ends with the warning to give out no other release. No other run prints it.
8. `release` never prints a sum of hidden counts on standard error.
9. A release that's run again moves no blank, so no change to the program, even for speed, may move one.

## Other rules
### Reading and writing
- Counts and totals are digits, with spaces allowed around them, up to 4,294,967,295. That's the most
  that the flow library carries. `invent` makes at most 10,000,000 cells, so that its totals fit.
- Input is UTF-8. A released table has LF line endings, no byte-order mark, and quotes only where
  they're needed.

### Choosing the blanks
- Extra cells need no range of their own, and needn't reach the threshold.
- A reader knows no upper limit, so a `high` can be above the largest count that the program reads.
- If both methods hide as many cells with the same sum, the cycles are released.
- The cycles hide the grand total only if no choice that publishes it could protect the table. They
  hide another extra total only if publishing it would expose a sensitive cell, even with every inner
  cell outside the kept rows hidden, and the other totals left as they are.
- The smallest total that will do may be a 0. In a tie it's the first in reading order, so a row's
  total comes before a column's.
- The cycles hide nothing more for a cell that the totals and the kept rows rule out.
- The old module takes the rectangle with the least sum that gives a cell its range by itself. If
  there's none it takes the cheapest. It doesn't try to reach the threshold, so the audit may fail
  either.
- The old module flags the whole table, but is given only the rows that aren't kept for its rectangles.

### Refusals and failures
- A bad `--keep-row` is reported before any refusal as unsafe. A label that matches no row, or several,
  comes first, and then the first small count in a kept row, in reading order. Any other cell that the
  old module flags in a kept row makes the option bad too.
- When `release` names a count that nothing could protect, it's the first in reading order. That takes
  the place of the summary, and Python isn't asked anything. If the count both has too little range
  and stays below the threshold, the message blames the range.
- Every refusal as unsafe, from either command, suggests `--hide-totals`.
- A release whose table couldn't be written in full ends with that error, and has no warning.
