# Notes

## Open questions
SPEC.md is a brief, so these were decided without the owner.

- **What does a reader know?** Just the released table, and that no count is negative. A reader who
  knows more can sometimes recover a count exactly.
  - *How this program picks its blanks.* They can run it on each table that fits, and keep those that
    give the same release. That narrows each small count in examples/commuters.csv to three values.
    Of 70 invented 5 × 4 tables, it broke the required range in 27, and gave an exact count in 2, such
    as the 5 in `invent --rows 5 --columns 4 --seed 100`. Choosing the blanks at random, or hiding
    more, would make that harder, but wouldn't hide least. Does this reader have to be stopped?
  - *That a cell has to be 0.* The cycles favour zeros, because they're cheap. If "Under 15, Drive" is
    hidden to protect a 2, anyone who knows that children don't drive gets the 2 by subtraction.
    Should zeros never be hidden, or should the owner mark the cells that are common knowledge?
  - *A second table of the same people.* Each table is audited by itself.
- **Which cells are sensitive?** The tables are taken to hold counts, and the old module flags each
  count from 1 to 5 (`--threshold 6`). Tables of dollars would need a dominance rule, and each
  contributor's figure.
- **What is the required range?** A sensitive cell's highest and lowest possible values have to be
  at least 5 apart (`--range 5`). The true value may be at either end. So the row `x,S,S,5` is
  released, though it shows that neither count is over 5. Should the range have to reach the threshold?
- **What does "hides less" mean?** Fewer cells, and then a smaller sum of hidden counts.
- **May a total be hidden?** No. So a table whose totals alone say too much is never released, and a
  small total is published if its cells keep their range: a 5 by default, or 5 to 9 with
  `--threshold 10`. Should a total below the threshold stop the release?
- **What about subtotals?** They aren't recognized. A table that has them is usually refused, because
  it doesn't add up. But if its totals count them again, as a spreadsheet's SUM of the whole row does,
  it's accepted, and `x,S,50,52,S,113` gives away a 2, since 52 is the subtotal. Refusing every line
  that's a sum of others would refuse some honest tables too. Is that wanted?
- **How large are the real tables?** Every hidden cell gets an exact range, so the time grows with the
  square of the table's size (README.md has figures). Tens of thousands of rows would need a faster
  search and rectangle rule, and an audit that only asks whether each sensitive cell has its range.

## Rules that must always hold
1. Every sensitive cell is hidden.
2. Nobody can narrow a sensitive cell to less than the required range from the released table alone.
3. Every published cell, total and label is exactly the original.
4. If neither method passes the audit, no table is released.
5. Of the results that pass the audit, the one that hides less is released.
6. A table is refused as unsafe only if no choice of hidden cells could protect it.

## Other rules
- Zeros aren't sensitive, but may be hidden as extra cells.
- Sensitive and extra cells get the same mark, S. Extra cells need no range of their own.
- If both methods hide as many cells with the same sum, the cycles are released.
- The old module takes the rectangle with the least sum that gives a cell its range by itself. If
  there's none it takes the cheapest, which the audit may then fail.
- If Python fails, nothing is released, even if the cycles would have passed. Leaving a small count
  unflagged is such a failure. Any other cell that it flags is protected too.
- A table is refused unless its totals add up.
- Counts and totals are digits, with spaces allowed around them, up to 4,294,967,295. That's the most
  that the flow library carries. `invent` makes at most 10,000,000 cells, so that its totals fit.
- Input is UTF-8. Output has LF line endings, no byte-order mark, and quotes only where they're needed.
- If the totals alone leave a small count too little range, neither method could pass. `release` then
  names the first such cell in place of its summary, and exits with 1 without asking Python anything.
- `audit` always runs both methods. If neither passes it exits with 1, but still prints its list.
