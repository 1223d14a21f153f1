# withhold

`withhold` prepares a two-way table of counts for publication. It hides the counts that are small
enough to identify people, and enough other cells that nobody can recover them from the totals.

One blank isn't enough. In this row, anyone can subtract the other counts from the total, and find that
2 people take the bus.

    District,Car,Bus,Bicycle,Walk,At home,Total
    Kaikōura,912,S,48,131,405,1498

So the row needs a second blank, and so does each blank's column. The program has two methods of
choosing those extra cells. The *rectangles* come from an old Python module, legacy/rectangle_rule.py,
which flags the sensitive cells and hides three more around each. The *cycles* keep its flags, and look
for cheaper loops of blanks that reuse cells that are already hidden. The program audits both results by
working out each hidden cell's possible range, and prints the safe table that hides less. If neither is
safe, it prints no table.

## Releasing a table
Run `stet build`, which needs Python 3.11 or later and a C compiler. It writes tmp/main, and the folder
tmp/main.foreign, which has to stay beside it. Then give `release` a table. The figures in this one are
invented, and its sensitive counts are a 2, a 3 and a 4.

    $ tmp/main release examples/commuters.csv
    3 sensitive cells, required range 5
    method      hidden cells  audit
    cycles                 6  passed, chosen
    rectangles             9  passed
    District,Car,Bus,Bicycle,Walk,At home,Total
    Kaikōura,912,S,S,131,405,1498
    Ōpōtiki,1740,14,S,S,522,2375
    Mackenzie,1105,S,64,S,610,1804
    Westland,2210,17,88,342,930,3587
    Wairoa,1630,9,12,27,415,2093
    Total,7597,63,215,600,2882,11357

The first four lines are a summary, on standard error. The rest is the table, on standard output, with
the same mark, S, for a sensitive cell as for an extra one.

**Publish only the standard output of `release`,** and read "Before you publish" first. The summary
gives hints about the hidden cells, and `audit` prints their true counts.

- A table is a CSV file of counts, with labels in its first row and column, and totals in its last. It's
  refused unless the totals add up. If you name no file, the table is read from standard input.
- `--threshold 6`, the default, makes the counts from 1 to 5 sensitive, and keeps each one's highest
  possible count at 6 or more, whatever the range is. Any other cell that the old module flags is
  protected too.
- `--range 5`, the default, keeps a sensitive cell's lowest and highest possible counts at least 5
  apart.
- If you repeat `--threshold` or `--range`, it takes its last value.
- Hiding less means fewer cells, and then a smaller sum of hidden counts. The search for cycles is
  greedy, so it may not find the fewest.
- If a small count's totals are so tight that nothing could protect it, `release` names the cell and
  stops before it tries either method. That rules out any table with a total from 1 to just below the
  threshold, unless you give `--hide-totals`.
- The exit code is 1 if no table is safe, 2 for a bad table or option, and 3 if Python or the output
  failed. It's also 2 if Python can't start at all, as when tmp/main.foreign is missing.

To try the program on other tables, have `invent` make them up.

    tmp/main invent --rows 30 --columns 12 --seed 7 | tmp/main release --range 10

On 200 invented 12 × 8 tables, the cycles hid 994 extra cells. The rectangles hid 1,808, and failed
the audit in 31 tables.

## Reading an audit
`audit` takes the same options as `release`. In place of the table, it prints a line of CSV for each
cell that each method hides. Its summary also has the sum of each method's hidden counts, which
`release` never shows. The list for the table above begins like this.

    $ tmp/main audit examples/commuters.csv 2> /dev/null | head -4
    method,row,column,count,low,high,status
    cycles,Kaikōura,Bus,2,0,23,protected
    cycles,Kaikōura,Bicycle,48,27,50,extra
    cycles,Ōpōtiki,Bicycle,3,1,24,protected

- `method` says whether the cycles or the rectangles hid the cell.
- `row` and `column` are the cell's labels, and `count` is its true count.
- `low` and `high` are the lowest and highest counts that a reader of that method's table would find
  possible. So a reader of the release above knows only that Kaikōura's 2 is from 0 to 23.
- `status` is `protected` for a sensitive cell that meets the range and the threshold, and `exposed` for
  one that doesn't, which fails the method. It's `extra` for a cell that's hidden to protect others.

`audit` always runs both methods, so it lists all the counts that nothing could protect. If neither
method passes, it still prints its list, and exits with 1.

`audit` puts a `'` before a label that a spreadsheet would take for a formula, so `=Haast` becomes
`'=Haast`. `release` never does, since it prints every label as it was.

## Hiding totals
With `--hide-totals`, `release` and `audit` may hide any total too, so no table is refused as unsafe.
Without it, the three people in Haast would stop this one.

    $ tmp/main release --hide-totals examples/west_coast.csv
    2 sensitive cells, required range 5
    method      hidden cells  audit
    cycles                 4  passed, chosen
    rectangles             5  failed, 2 exposed
    Area,Bus,Bicycle,Total
    Haast,S,0,S
    Greymouth,200,300,500
    Hokitika,S,30,S
    Ross,0,0,0
    Total,223,330,553

**A hidden total protects nothing if it's published elsewhere.** Anyone who can look up Hokitika's 50
gets Haast's 3 by subtraction.

- The input still gives every total, and has to add up.
- A table that can be released without the option gets the same output and summary with it.
- A total from 1 to just below the threshold is sensitive, and is protected as any such cell is.
- The cycles hide another total only where no number of inner cells would do, and the grand total only
  as a last resort. If one other is enough, it's the smallest that will do. If it takes more, they
  look for few and then small ones, but may not find the best.
- The old module is given no totals. The rectangles are its cells and the sensitive totals.
- A total counts as a cell in the summary, in the choice of a method and in `audit`'s list. Where
  nothing bounds a cell, its `high` is `unbounded`, and it meets any range and threshold.

## Keeping a row
With `--keep-row LABEL`, `release` and `audit` hide nothing in that row. Here Greymouth takes
Hokitika's place.

    $ tmp/main release --hide-totals --keep-row Hokitika examples/west_coast.csv
    2 sensitive cells, required range 5
    method      hidden cells  audit
    cycles                 4  passed, chosen
    rectangles             5  failed, 2 exposed
    Area,Bus,Bicycle,Total
    Haast,S,0,S
    Greymouth,S,300,S
    Hokitika,20,30,50
    Ross,0,0,0
    Total,223,330,553
    warning: give out no other release of this table, since two can together reveal a hidden count

**Don't give out both releases.** Hokitika's 50 in this one fills in the one above, and gives away
Haast's 3. So two customers can't safely each have their own. Keep both their rows in one release.

- Standard error ends with that warning whenever `release` keeps a row and prints a table with a blank.
- Give the option once for each row. LABEL is the row's first field, exactly, without its CSV quoting.
  It has to match just one row between the header and the last row, or it's a bad option.
- **A row with a sensitive count can't be kept.** That's a bad option too, even with `--hide-totals`.
- Both methods choose from the other rows, even if that hides more. If those can't protect the table,
  it's refused as unsafe, or loses some totals if you give `--hide-totals`.

## Before you publish
"Possible" means possible to a reader who has just the one released table, and knows that no count is
negative. **A reader who knows more can sometimes recover a count exactly.** The program does nothing
about these limits, so check them yourself.
- **A reader who has this program** can run it on each table that fits, and keep those that give the
  same release. That often beats the required range, and can give an exact count. No blank is chosen
  at random, or added, to stop them.
- **A second table of the same people** can fill in this one's blanks. So can the same table released
  with other options. Each release is audited by itself.
- **Zeros may be hidden,** and often are, though a reader may know some of them. If "Under 15, Drive"
  is hidden to protect a 2, anyone who knows that children don't drive gets the 2 by subtraction.
- **Subtotals aren't recognized.** Leave them out, and don't publish them elsewhere. A table whose
  totals count them again is accepted, and `x,S,50,52,S,113` gives away a 2 if 52 is a subtotal.
- **Only a small total is treated as confidential.** If another is, don't release the table.
- **A hidden total may be published elsewhere,** as an area's population often is. Check the extra
  totals as well as the small ones.
- **Cells are protected one at a time.** In `x,S,S,6` either count could be 6, but a reader can see
  that they aren't both.
- **Tables have to hold counts.** A sum of dollars can give away one large contributor, and nothing
  here looks for that.

## How long it takes
The time grows with the table's size, and with the number of sensitive cells. These times are for
`release` on four cores.

| Table | Sensitive cells | Seconds |
|-|-|-|
| 600 × 20 | 800 | 0.4 |
| 100 × 100 | 8,600 | 4 |
| 2,400 × 20 | 4,000 | 7 |
| 2,400 × 20 | 16,000 | 26 |
| 1,000 × 1,000 | 900 | 3 |
| Home by workplace, 1,200 × 1,200 | 23,750 | 5 |
| Small area by sex, 50,000 × 2 | 2,500 | 96 |

With `--hide-totals`, adding 40 tiny areas to the 2,400 × 20 table with 4,000 sensitive cells hardly
changes its time.

Most of the time is usually the old module's, as about 85 s of the last table's is. The old module is
slowest where a table is mostly zeros, and has sensitive counts as large as the range, such as a 5 by
default. A 600 × 600 table of home by workplace with two 5s in each row takes it three minutes.

A range that's well above most counts is slower still, and can take minutes.

## How far to trust it
These rules protect the table that `release` prints on standard output, from a reader who has just that
table. "Before you publish" says what other readers can do. **The summary and `audit`'s list aren't
protected, and either can give away an exact count.** "Small" means from 1 to just below the threshold.

**These rules are proved,** from the bytes that `release` reads to the bytes that it prints. The claims
are in src/main.stet, and src/rules.stet says what they mean for a reader.
- The output is one CSV table. Every label, and every published cell and total, is exactly the
  input's text. Every other field is an S.
- A total is hidden only if you give `--hide-totals`, and no choice of inner cells outside the kept
  rows could protect the table.
- Every row that `--keep-row` names is printed in full, with its total.
- Both methods are audited before a table is printed. The audits use the input's own numbers, your
  `--threshold` and `--range`, every cell that Python flagged, and every small total.
- Only a result that passed is printed. No table is printed if neither passed, or if Python failed.
- If both passed, the one that hides fewer cells is printed, or in a tie the one with the smaller sum.
  Some other choice of cells may hide less than either.
- `release`, `audit` and `invent` exit with 0 only if their output was written.

**These rules are checked on every run,** with a proof that the check can't be skipped.
- Every small count and total is hidden. So is any other cell that Python flagged.
- A reader can't narrow any of those to less than the required range, or tell that it's below the
  threshold. To show that, the audit finds two tables for each, and checks that they fit all that's
  printed.
- `release` refuses a table as unsafe only if no choice of inner cells outside the kept rows could
  protect it. With `--hide-totals`, neither `release` nor `audit` refuses one as unsafe.

If Python misses a small count, the run exits with 3. If the audit finds a table that doesn't fit, or a
refusal would be needless, the run panics (exit code 101). Either way, no table is printed.

**These rules are only tested.** The tests of the whole command are in src/scenes/, by subject.
- A valid table is accepted, and its run ends without a panic.
- Python flags nothing but the small counts, and finds the cheapest rectangles.
- The audit's ranges are the widest possible, so that a result that's safe passes, and every count
  inside one is possible too. That's compared with trying every way to fill in small tables.
  An `unbounded` cell is checked on every run to span 4,294,967,295. That it has no bound is tested.
- The cycles protect a table whenever any choice of cells outside the kept rows could, and each extra
  blank is needed.
- The cycles hide the same cells as in earlier versions, and national tables are released in good time.
- `--keep-row` is refused as a bad option just when it should be.
- The extra totals are chosen as "Hiding totals" says, and `--hide-totals` changes nothing where it
  isn't needed.
- The options, including each `--keep-row` label, are read as you typed them, with the right defaults.
  The proofs start from what was read.
- `release` prints no sum of hidden counts on standard error.
- A run that fails exits with the right code, and a refusal names the right cell and the right reason.
- The summary and `audit`'s list report the audits correctly, and the warning comes just when it's due.
- `invent` makes a table of the size that you ask for, which adds up and is the same for the same seed.

The proofs rely on the claims of Stet's own libraries, such as its CSV reader and writer. They assume
nothing about Python's answers, or that the right flows are found.
