import random
import ./audit { Audit }
import ./grid { Count }
import ./samples {
  asking, marked, outside, places, protecting_small, random_kept_rows, uneven_grid,
}

fn extras(counts: [List<Count>], threshold: Count = 6, range: Count = 5) -> Set<Place> {
  grid = Grid.of(counts)
  Set.of(extra_totals(grid, protecting_small(grid, threshold, range)))
}

test "sensitive totals that cover each other need no more" {
  expect extras([[3, 0], [4, 0], [20, 30]]).is_empty()
}

test "the smallest total that will do is hidden, and the first in a tie" {
  counts: List<List<Count>> = [[3, 0], [200, 300], [20, 30], [0, 0], [30, 20]]
  expect extras(counts, range: each(5, 53)) == marked("... ... ..x")
  expect extras(counts, range: 54) == marked("... ..x")
}

test "a total of 0 will do for a cell that only has to fall" {
  grid = Grid.of([[5, 1], [1, 0], [0, 0]])
  requirement = Requirement { request: asking(threshold: 6, range: 6), sensitive: marked("x.x") }
  expect Set.of(extra_totals(grid, requirement)) == marked("... ... ..x")
}

test "the grand total is hidden only if all the others aren't enough" {
  expect extras([[3], [10], [10], [10]], range: 33) == marked(".. .x .x .x ..")
  expect extras([[3], [10], [10], [10]], range: 34) == marked(".. .. .. .. xx")
}

test "if it takes several totals, few are hidden, and then small ones" {
  expect extras([[3], [10], [10], [10], [10], [10], [50], [50], [60], [90]], range: 103)
    == marked(".. .. .. .. .. .. .x .x")
}

test "a kept row's total is passed over" {
  grid = Grid.of([[3, 0], [200, 300], [20, 30]])
  var requirement = protecting_small(grid)
  requirement.request.kept_rows = Set.of([2])
  expect Set.of(extra_totals(grid, requirement)) == marked("... ..x")
}

// Without the kept row, the second column's total would be less than the third's.
test "a column's total is as large as it's printed, with its kept rows" {
  grid = Grid.of([[2, 10, 20], [0, 90, 10]])
  var requirement = protecting_small(grid)
  requirement.request.kept_rows = Set.of([1])
  expect Set.of(extra_totals(grid, requirement)) == marked(".... .... ..x.")
}

// This asks the audit's flows, which the search doesn't use.
fn is_enough(grid: Grid, requirement: Requirement, totals: [Place]) -> Bool {
  hidden = requirement.sensitive.union(
    Set.of(outside(requirement.request.kept_rows, places(grid)) + totals)
  )
  Audit.of(grid, requirement, :cycles, hidden).passed()
}

test "the totals are enough, and follow each rule of priority" (seed: u32) {
  var rng = random.new(seed)
  grid = uneven_grid(edit rng, max_side: 4)
  range = Count(rng.between(1, each(8, 40)))
  var requirement = protecting_small(grid, Count(rng.between(2, 10)), range)
  if each(false, true) {
    requirement.request.kept_rows = random_kept_rows(edit rng, grid, requirement.sensitive)
  }

  chosen = extra_totals(grid, requirement)
  expect outside(requirement.request.kept_rows, chosen) == chosen
  expect is_enough(grid, requirement, chosen)

  others =
    outside(requirement.request.kept_rows, grid.totals()).filter(total => total != grid.corner())
  expect chosen.has(grid.corner()) == not is_enough(grid, requirement, others)
  for total in chosen {
    expect not is_enough(grid, requirement, chosen.filter(other => other != total))
  }

  grand = chosen.filter(total => total == grid.corner())
  singles = others.filter(total => is_enough(grid, requirement, grand + [total]))
  if chosen != grand
      and singles.min_by(total => (grid.at(total), total.row, total.column)) is some(best) {
    expect Set.of(chosen) == Set.of(grand + [best])
  }
}
