// What `release` says besides its table: the warning, and a summary that has no sums.
import random
import server/scenarios { CommandResult, run_command }
import ../grid { Count, Grid }
import ../main { with_tool }
import ../old_module { OldModule }
import ../samples { marked, outside, places, random_kept_rows, small_cells, uneven_grid }
import ./tables { blanks_in, keeping, written }

const warning =
  "warning: give out no other release of this table, since two can together reveal a hidden count\n"

const not_digit = ascii_set_where(c => c is not '0'..='9')

// The first two releases together give away x's 2.
test "a release that keeps a row and hides a cell ends with a warning" with scenarios {
  rows: List<List<Count>> = [[2, 10], [20, 30], [40, 50], [70, 80]]
  (options, height, picture) = each(
    ("--keep-row r1", 3, "xx .. xx"),
    ("--keep-row r2", 3, "xx xx .."),
    ("--keep-row r1 --keep-row r2", 4, "xx .. .. xx"),
    ("--keep-row r1 --threshold 2", 3, ""),
  )

  grid = Grid.of(rows[..height])
  with_tool(() => {
    outcome = run_command("release {options}", input: written(grid, Set()))
    expect outcome.exit_code == 0 and outcome.stdout == written(grid, marked(picture))
    expect outcome.stderr.contains("passed, chosen")
    expect outcome.stderr.ends_with("\n{warning}") == (picture != "")
  })
}

// The label S is there to be mistaken for a blank.
test "just the releases that keep a row and hide a cell warn, once and last" (seed: u32)
    with scenarios {
  var rng = random.new(seed)
  grid = uneven_grid(edit rng, max_side: 5)
  threshold = rng.between(1, 4)
  kept_rows = random_kept_rows(edit rng, grid, Set.of(small_cells(grid, threshold)))
  command = each("release", "audit")
  options = "--threshold {threshold} --range {rng.between(1, 6)} {each("", "--hide-totals")}"
  with_tool(() => {
    outcome =
      run_command("{command} {options} {keeping(kept_rows)}", input: "S{written(grid, Set())}")
    is_due = command == "release"
      and outcome.exit_code == 0
      and not kept_rows.is_empty()
      and not blanks_in(outcome.stdout, places(grid) + grid.totals()).is_empty()
    expect outcome.stderr.count("warning") == Int(is_due)
    expect outcome.stderr.ends_with("\n{warning}") == is_due
  })
}

test "the help says to keep every customer's row in one release" with scenarios {
  with_tool(() => {
    help = run_command("release --help").stdout.words().list().join(" ")
    expect help.contains("keep every customer's row in one release")
  })
}

// The four hidden cells have to be equal, so their sum would give away the 3. audit_list.tests has
// the audit of this table, with the sums.
test "the summary of a release has no sums" with scenarios {
  input = "Area,Bus,Bicycle,Total\nHaast,3,0,3\nTotal,3,0,3\n"
  with_tool(() => {
    expect run_command("release --hide-totals", input: input) == CommandResult {
      stdout: "Area,Bus,Bicycle,Total\nHaast,S,0,S\nTotal,S,0,S\n",
      stderr: """
        4 sensitive cells, required range 5
        method      hidden cells  audit
        cycles                 4  passed, chosen
        rectangles             4  passed

        """,
    }
  })
}

// Every count but 0 is far above the number of cells, and so is any sum of them. In some runs
// Python flags every cell, so that both methods can fail.
test "whatever a release says on standard error, it counts only cells" (seed: u32) with scenarios {
  var rng = random.new(seed)
  small = uneven_grid(edit rng, max_side: 5)
  grid = Grid.of(small.counts.map(line => line.map(count => Count(count * 1000))))
  threshold = rng.between(1, 4) * 1000
  range = rng.between(1, 6) * 1000
  kept_rows = random_kept_rows(edit rng, grid, Set.of(small_cells(grid, threshold)))
  if each(false, true) {
    OldModule.flag_sensitive.answer_next(outside(kept_rows, places(grid)))
  }

  command = "release --threshold {threshold} --range {range} {each("", "--hide-totals")}"
  with_tool(() => {
    said = run_command("{command} {keeping(kept_rows)}", input: written(grid, Set())).stderr
    for word in said.replace("required range {range}\n", "").split_in(not_digit) {
      if word.to_int() is some(number) { expect number <= places(grid).size + grid.totals().size }
    }
  })
}
