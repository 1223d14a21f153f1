import random
import ./grid { max_count }
import ./samples { counts_by_trial, marked, outside, places, random_grid, random_kept_rows }

fn bounds(counts: [List<Count>], picture: Str) -> Text {
  possible_ranges(Grid.of(counts), marked(picture))
    .map(range => "{range.low}-{range.high.map(high => "{high}") else ""}")
    .join(" ")
}

test "subtraction reveals a lone blank" { expect bounds([[2, 10], [20, 30]], "x") == "2-2" }

test "a rectangle moves until a corner reaches zero" {
  expect bounds([[2, 10], [20, 30]], "xx xx") == "0-12 0-12 10-22 28-40"
  expect bounds([[2, 0], [20, 0]], "xx xx") == "2-2 0-0 20-20 0-0"
}

test "a blank between two cycles is revealed, though its row and column have others" {
  grid = Grid.of([[9, 9, 9, 9], [9, 9, 3, 9], [9, 9, 9, 9], [9, 9, 9, 9]])
  expect possible_ranges(grid, marked("xx.. xxx. ..xx ..xx"))
    .has(Range { place: Place { row: 1, column: 2 }, low: 3, high: 3 })
}

test "the largest counts have exact ranges" {
  expect bounds([[1, 2_147_483_647], [2_147_483_647, 0]], "xx xx")
    == "1-2147483648 0-2147483647 0-2147483647 0-2147483647"
}

test "a range holds just the counts that trying every table finds" (seed: u32) {
  var rng = random.new(seed)
  grid = random_grid(edit rng, max_side: 4, largest: 2)
  hidden = Set.of(rng.sample(places(grid), rng.between(4, 9)))
  found = counts_by_trial(grid, hidden)
  ranges = possible_ranges(grid, hidden)
  expect ranges.size == hidden.size
  for range in ranges {
    expect range.high is some(high) and found.get(range.place) == counts_between(range.low, high)
  }
}

fn counts_between(low: Int, high: Int) -> Set<Int> {
  Set.of(List.filled_by(high - low + 1, at => low + at))
}

test "subtraction reveals a lone hidden total, but two can move" {
  expect bounds([[2, 3], [20, 30]], "xxx xx.") == "0-5 0-5 5-5 17-22 28-33"
  expect bounds([[2, 3], [20, 30]], "xxx xxx") == "0-22 0-33 0-55 0-22 0-33 0-55"
}

test "nothing bounds a cell that's hidden with all three of its totals" {
  expect bounds([[2, 3], [20, 30]], "x.x .x. x.x") == "0- 3- 30-30 20- 53-"
  expect bounds([[max_count]], "xx xx") == "0- 0- 0- 0-"
}

test "a bound at or above the largest count is still exact" {
  expect bounds([[0, max_count]], "xx. xx.") == List.filled(4, "0-4294967295").join(" ")
  expect bounds([[max_count, 0], [0, 0]], "xx. x.x .xx")
    == "0-4294967295 ".repeat(5) + "4294967295-8589934590"
}

// No bounded cell can exceed all the published totals and cells together.
test "with hidden totals too, a range holds just what trying every table finds" (seed: u32) {
  var rng = random.new(seed)
  grid = random_grid(edit rng, max_side: 3, largest: 2)
  hidden = Set.of(
    rng.sample(places(grid), rng.between(1, 3)) + rng.sample(grid.totals(), rng.between(1, 6))
  )
  beyond = 3 * grid.grand_total + 1
  found = counts_by_trial(grid, hidden, ceiling: beyond)
  ranges = possible_ranges(grid, hidden)
  expect ranges.size == hidden.size
  for range in ranges {
    expect Set.of(found[range.place].keys().filter(count => count <= beyond))
      == counts_between(range.low, range.high else beyond)
  }
}

// Counts this large can't be tried one by one, so this extends the test above to them.
test "multiplying every count multiplies every range" (seed: u32) {
  var rng = random.new(seed)
  grid = random_grid(edit rng, max_side: 4, largest: 2)
  cells = rng.sample(places(grid), rng.between(4, 9))
  hidden = Set.of(cells + rng.sample(grid.totals(), each(0, 3, 6)))
  scale = each(101, max_count / 32)
  scaled = Grid.of(grid.counts.map(line => line.map(count => Count(count * scale))))
  expect possible_ranges(scaled, hidden) == possible_ranges(grid, hidden).map(range => Range {
    place: range.place,
    low: Count(range.low * scale),
    high: range.high.map(high => Size(high * scale)),
  })
}

test "the widest range is the one that hiding every cell gives" (seed: u32) {
  var rng = random.new(seed)
  grid = random_grid(edit rng, max_side: 4, largest: each(2, 250_000_000))
  for range in possible_ranges(grid, Set.of(places(grid))) {
    expect widest_range(grid, range.place) == range
  }
}

test "with kept rows, the widest range is the one that hiding all the others gives" (seed: u32) {
  var rng = random.new(seed)
  grid = random_grid(edit rng, max_side: 4, largest: each(2, 250_000_000))
  kept_rows = random_kept_rows(edit rng, grid, Set())
  for range in possible_ranges(grid, Set.of(outside(kept_rows, places(grid)))) {
    expect widest_range(grid.emptying(kept_rows), range.place) == range
  }
}
