# Reviews

## 2027-01-08, of e4ea624
**No bug found.**

### What was tried
- About 7,500 random tables of up to 14 × 8, through `release` and `audit`, against a separate Python
  model. They mixed `--hide-totals`, `--keep-row`, ties, zeros, single rows and columns, and totals,
  ranges and thresholds up to 4,294,967,295. The model agreed on every exit code, range, status and
  choice of method. Each extra blank of the cycles was needed, and their totals followed NOTES.md.
- Odd labels, also as `--keep-row`'s: empty, repeated, `S`, `Total`, `--help`, and with quotes, commas,
  line breaks or macrons. Odd numbers and options, byte-order marks, CRLF, blank lines and UTF-16.
- A table cut short, given twice, reached through a link, or piped from `release` into itself. Closed
  and full outputs, six runs at once, and the program or Python killed during a run.
- Size: 10,000,000 cells with `--threshold 1` took at most 7 s, and 2,400 × 20 took about 10 s, also
  with a tiny area and kept rows. The slowest was a sparse 500 × 500 table, at 17 s.

### For the owner to decide
These are gaps that README.md or NOTES.md names. Each was tried, and could hurt. Rows are given
without their totals.

1. **Two customers' releases undo each other.** Take the rows `x,2,10`, `y,20,30` and `z,40,50`.
   `--keep-row y` prints `y,20,30,50`, and `--keep-row z` prints `z,40,50,90`. Both print the column's
   total, 62, so the two councils together get x's 2. README.md warns of it, but a release for each
   customer is just what the ticket describes. Is a warning enough?
2. **The summary can give an exact count.** Run `release --hide-totals examples/west_coast.csv`. Of
   the tables that fit, those with 1 to 5 for Haast give the same table, but only the true 3 gives the
   same summary too. README.md says not to publish it, but `2>&1` or a job's log would hold it. Should
   the sums be printed only on request?
3. **A reader who has the program beats the range.** Seven tables fit the release of
   `invent --rows 5 --columns 4 --seed 100`, and only the true one gives that release, so its 5 is
   known. Both West Coast examples tell that reader that Haast's count is below the threshold. This
   was accepted before the two options came. Does that still stand?
4. **Keeping a row can cost totals, or the release.** For the rows `x,2,10`, `y,20,30` and `z,0,0`,
   `--keep-row y` exits with 1, and with `--hide-totals` it hides both columns' totals. `--keep-row x`
   exits with 2, so a council with a small count can't have its row. These are NOTES.md's open
   questions.

The owner has already accepted these, and they're still as README.md says:
- For the rows `x,2,40`, `y,30,0` and `z,50,60`, the 0 is hidden. A reader who knows it gets the 2.
- `x,S,50,52,S,113` is released, and gives away a 2 if 52 is a subtotal.
- `x,S,S,6` is released, and shows that at least one of the two counts is below the threshold.
- A reader who can look up Hokitika's hidden total gets Haast's 3.

## 2027-01-08, of 8755b12
**No bug found.** This review looked where the one above didn't.

### What was tried
- About 5,500 tables of up to 67 × 25, or that on its side, with skewed sizes, blocks of zeros, rounded
  counts or one huge count. None caused a panic. Every release showed no small number, and a separate
  maximum flow confirmed the range of up to four small cells in each.
- The same tables, with one thing changed:
  - Without `--keep-row`, both commands answered just as the build from before that option (79b3008).
  - Without `--hide-totals`, keeping rows hid the same cells as deleting them from the table did.
  - Reordering or repeating `--keep-row` changed nothing, and nor did a needless `--hide-totals`.
  - Swapping rows and columns never changed the exit code.
- README.md's figures for 200 invented tables are right. Its 600 × 20 and 2,400 × 20 tables took 1 s and
  about 24 s, within 6% of the earlier build's times.
- The surroundings: the program moved to an odd path or run through a link, decoy Python modules in the
  current folder and on `PYTHONPATH`, no environment, one core, limits on files, and slow or
  non-blocking pipes. Each gave the usual table, or an error and none. A run wrote no file to disk.
- Footnotes, trailing commas, semicolons, lone CRs, no header, totals first, a count above 2^64, labels
  that look like counts or formulas, and a kept row with the header's or the last row's label.
- Very tall, very wide and sparse tables, and 2,400 × 6 with ranges up to 50 or every possible row kept.

### For the owner to decide
The four questions above are still open. This one is new.

5. **A table of the whole country's small areas takes minutes, with the default options.** README.md
   says that time grows with the square of the size, so this isn't counted as a bug. But its longest
   example takes 83 s, and it warns of minutes only for a large range. Both runs below were silent
   until they ended. Do tables like these have to be quick? Here `i` and `j` count from 0.

   | Table | Counts | `release` | The old module alone |
   |-|-|-|-|
   | Home by workplace, 1,200 × 1,200 | `300 // (1 + (i - j) ** 2)` | 243 s | 4 s |
   | Small area by sex, 50,000 × 2 | `1 + i % 100` and `40 + i % 23` | 233 s | 62 s |

   In the first, both methods hide just the 23,750 sensitive cells, so the old module's 4 s already
   gives the released table, though unaudited. At 600 × 600, `release` took 40 s. The second takes about
   three times what README.md's rule suggests, and a script that suits only two columns gave the same
   bytes, and checked their ranges, in 0.3 s.
