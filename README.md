# withhold

Hides cells of a two-way table so that its confidential counts can't be recovered from the totals.

An old Python module, legacy/rectangle_rule.py, flags the sensitive cells and hides three more
around each to form a rectangle. This command keeps its flags, and looks for cheaper cycles that
reuse cells that are already hidden. It audits both results by working out each hidden cell's
possible range, and prints the safe table that hides less. If neither is safe, it prints no table.

## Running it
`stet build` needs Python 3.11 or later and a C compiler. It writes tmp/main, and the folder
tmp/main.foreign, which has to stay beside it.

    $ tmp/main release examples/commuters.csv
    3 sensitive cells, required range 5
    method      hidden cells  their sum  audit
    cycles                 6        174  passed, chosen
    rectangles             9        140  passed
    District,Car,Bus,Bicycle,Walk,At home,Total
    Kaikōura,912,S,S,131,405,1498
    Ōpōtiki,1740,14,S,S,522,2375
    Mackenzie,1105,S,64,S,610,1804
    Westland,2210,17,88,342,930,3587
    Wairoa,1630,9,12,27,415,2093
    Total,7597,63,215,600,2882,11357

Those figures are invented. `invent` makes more tables, and `audit` lists every hidden cell's range.

    tmp/main invent --rows 30 --columns 12 --seed 7 | tmp/main release --range 10
    tmp/main audit examples/commuters.csv

**Publish only the standard output of `release`.** The summary, on standard error, gives hints about
the hidden cells, and `audit` prints their true counts.

- A table is a CSV file of counts, with labels in its first row and column, and totals in its last.
- `--threshold 6`, the default, makes the counts from 1 to 5 sensitive.
- `--range 5`, the default, keeps a sensitive cell's lowest and highest possible counts at least 5
  apart.
- The exit code is 1 if no table is safe, 2 for a bad table or option, and 3 if Python or the output
  failed.

On 200 invented 12 × 8 tables, the cycles hid 974 extra cells and the rectangles 1,808. The search
is greedy, so it may not find the fewest. A 100 × 100 table takes under a second. A 2,400 × 20 table
with 4,000 sensitive cells takes about 15 seconds, or minutes if the range is well above most counts.

## How far to trust it
"Possible" means possible to a reader who has just the released table, and knows that no count is
negative. NOTES.md says what that leaves out.

**Proved,** from the table as it was read to the fields that are written as CSV:
- `release` prints only a result that passed the audit, and no table if neither did.
- In a result that passed, every cell that Python flagged is hidden. For each, two tables fit all
  that's published and differ there by at least the required range. This is checked on every run:
  the audit builds both tables and adds them up, and the proof is that a pass means that much.
- Every label, total and published cell is exactly the original text.
- No result that passed hides fewer cells than the chosen one, or as many with a smaller sum.

**Only tested:**
- Python flags the right cells, and finds its rectangles.
- The audit's ranges are the widest possible, and every count inside one is possible too. That's
  compared with trying every way to fill in small tables.
- Both methods are audited, and a result that's safe passes.
- The cycles protect a table whenever any choice of cells could, and each extra blank is needed.
- Reading the options, reading and writing CSV, the reports and `invent`.
