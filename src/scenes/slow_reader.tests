// Releases of drawn tables, attacked by a reader who tries every way to fill in the blanks.
import random
import server/scenarios { run_command }
import ../grid { Count, Grid, Place }
import ../main { with_tool }
import ../samples { counts_by_trial, outside, places, random_grid, random_kept_rows, small_cells }
import ./tables { blanks_in, written }

fn survives_trial(
  grid: Grid,
  hidden: Set<Place>,
  sensitive: [Place],
  threshold: Int,
  range: Int,
) -> Bool {
  found = counts_by_trial(grid, hidden, ceiling: grid.grand_total + threshold + range)
  sensitive.all(place => {
    found.get(place) is some(counts) and counts.size > range and counts.has(threshold)
  })
}

test "a reader who tries every table can't expose a sensitive cell" (seed: u32) with scenarios {
  var rng = random.new(seed)
  grid = random_grid(edit rng, max_side: 3, largest: 4)
  threshold = rng.between(2, 5)
  range = rng.between(1, 4)
  sensitive = places(grid).filter(place => 0 < grid.at(place) < threshold)
  with_tool(() => {
    outcome =
      run_command("release --threshold {threshold} --range {range}", input: written(grid, Set()))
    if outcome.exit_code == 0 {
      hidden = blanks_in(outcome.stdout, places(grid))
      expect outcome.stdout == written(grid, hidden)
      expect survives_trial(grid, hidden, sensitive, threshold, range)
      expect not (grid.row_totals + grid.column_totals).any(total => 0 < total < threshold)
    } else {
      expect outcome.exit_code == 1 and outcome.stdout == ""
      expect not survives_trial(grid, Set.of(places(grid)), sensitive, threshold, range)
    }
  })
}

test "a reader who tries every table can't expose a sensitive total" (seed: u32) with scenarios {
  var rng = random.new(seed)
  (max_side, largest) = each((2, 4), (3, 1))
  grid = random_grid(edit rng, max_side, Count(largest))
  threshold = rng.between(2, 4)
  range = rng.between(1, 4)
  command = "release --hide-totals --threshold {threshold} --range {range}"
  with_tool(() => {
    outcome = run_command(command, input: written(grid, Set()))
    hidden = blanks_in(outcome.stdout, places(grid) + grid.totals())
    expect outcome.exit_code == 0 and outcome.stdout == written(grid, hidden)
    expect survives_trial(grid, hidden, small_cells(grid, threshold), threshold, range)
  })
}

test "a reader who tries every table gains nothing from the kept rows" (seed: u32) with scenarios {
  var rng = random.new(seed)
  grid = random_grid(edit rng, max_side: 3, largest: 4)
  threshold = rng.between(2, 3)
  range = rng.between(1, 4)
  sensitive = small_cells(grid, threshold)
  kept_rows = random_kept_rows(edit rng, grid, Set.of(sensitive))
  command = "release --threshold {threshold} --range {range}"
    + kept_rows.map(row => " --keep-row r{row}").join("")
  allowed = Set.of(outside(kept_rows, places(grid)))
  with_tool(() => {
    without = run_command(command, input: written(grid, Set()))
    outcome = run_command("{command} --hide-totals", input: written(grid, Set()))
    hidden = blanks_in(outcome.stdout, outside(kept_rows, places(grid) + grid.totals()))
    expect outcome.exit_code == 0 and outcome.stdout == written(grid, hidden)
    expect survives_trial(grid, hidden, sensitive, threshold, range)
    if survives_trial(grid, allowed, sensitive, threshold, range) {
      expect without == outcome and allowed.has_all(hidden)
    } else {
      expect without.exit_code == 1 and without.stdout == ""
    }
  })
}
