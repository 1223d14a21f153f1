// Releases of drawn tables, attacked by a reader who tries every way to fill in the blanks.
import random
import server/scenarios { CommandResult, run_command }
import ../grid { Count, Grid, Place }
import ../main { with_tool }
import ../samples { counts_by_trial, outside, places, random_grid, random_kept_rows, small_cells }
import ./tables { blanks_in, keeping, written }

data Job { grid: Grid, threshold: Int, range: Int, kept_rows: Set<Size> = Set() }

fn Job.survives_trial(self, hidden: Set<Place>, sensitive: [Place]) -> Bool {
  found = counts_by_trial(@grid, hidden, ceiling: @grid.grand_total + @threshold + @range)
  sensitive.all(place => {
    found.get(place) is some(counts) and counts.size > @range and counts.has(@threshold)
  })
}

// Runs `release`. If it prints a table, that has to hide only what it may, and the reader mustn't
// expose any small count or total. If it refuses, hiding all that it may mustn't have been enough.
fn Job.checked_release(self, hide_totals: Bool) -> CommandResult {
  command = "release --threshold {@threshold} --range {@range} {keeping(@kept_rows)}"
  option = if hide_totals { "--hide-totals" } else { "" }
  outcome = run_command("{command} {option}", input: written(@grid, Set()))
  allowed = outside(@kept_rows, places(@grid) + if hide_totals { @grid.totals() } else { [] })
  sensitive = small_cells(@grid, @threshold)
  if outcome.exit_code == 0 {
    hidden = blanks_in(outcome.stdout, allowed)
    expect outcome.stdout == written(@grid, hidden)
    expect @survives_trial(hidden, sensitive)
  } else {
    expect not hide_totals and outcome.exit_code == 1 and outcome.stdout == ""
    expect not @survives_trial(Set.of(allowed), sensitive.filter(place => @grid.has(place)))
  }

  outcome
}

test "a reader who tries every table can't expose a sensitive cell" (seed: u32) with scenarios {
  var rng = random.new(seed)
  grid = random_grid(edit rng, max_side: 3, largest: 4)
  job = Job { grid, threshold: rng.between(2, 5), range: rng.between(1, 4) }
  with_tool(() => { _ = job.checked_release(hide_totals: false) })
}

test "a reader who tries every table can't expose a sensitive total" (seed: u32) with scenarios {
  var rng = random.new(seed)
  (max_side, largest) = each((2, 4), (3, 1))
  grid = random_grid(edit rng, max_side, Count(largest))
  job = Job { grid, threshold: rng.between(2, 4), range: rng.between(1, 4) }
  with_tool(() => { _ = job.checked_release(hide_totals: true) })
}

test "a reader who tries every table gains nothing from the kept rows" (seed: u32) with scenarios {
  var rng = random.new(seed)
  grid = random_grid(edit rng, max_side: 3, largest: 4)
  threshold = rng.between(2, 3)
  range = rng.between(1, 4)
  kept_rows = random_kept_rows(edit rng, grid, Set.of(small_cells(grid, threshold)))
  job = Job { grid, threshold, range, kept_rows }
  with_tool(() => {
    without = job.checked_release(hide_totals: false)
    outcome = job.checked_release(hide_totals: true)
    expect (outcome == without) == (without.exit_code == 0)
  })
}
