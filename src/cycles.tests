import random
import ./ranges { possible_ranges }
import ./samples { marked, places, random_grid }

test "a lone cell gets the cheapest rectangle" {
  grid = Grid.of([[2, 50, 7], [60, 70, 80], [8, 90, 9]])
  expect cycles(grid, marked("x"), 5) == marked("x.x ... x.x")
}

test "one wide cycle is chosen over several narrow ones" {
  grid = Grid.of([[2, 50, 7], [60, 70, 80], [8, 90, 9]])
  expect cycles(grid, marked("x"), 30) == marked("xx. xx. ...")
}

test "two cells share a rectangle" {
  grid = Grid.of([[1, 40, 10], [40, 2, 10], [10, 10, 10]])
  expect cycles(grid, marked("x. .x"), 5) == marked("xx. xx. ...")
}

// The first cell takes the 90 at the top right, which the second one's cycle makes unnecessary.
test "four cells share a cycle of six" {
  grid = Grid.of([[1, 10, 90], [90, 2, 10], [5, 90, 3]])
  expect cycles(grid, marked("x.. .x. x.x"), 5) == marked("xx. .xx x.x")
}

test "narrow cycles add up when none is wide enough" {
  grid = Grid.of([[1, 6, 6], [20, 20, 20]])
  expect cycles(grid, marked("x"), 13) == marked("xxx xxx")
}

test "nothing more is hidden for a cell that the totals give away" {
  grid = Grid.of([[1, 6, 6], [20, 20, 20]])
  expect cycles(grid, marked("x"), 14) == marked("x")
}

fn wide_cells(grid: Grid, hidden: Set<Place>, required_range: Count) -> Set<Place> {
  wide = possible_ranges(grid, hidden).filter(range => range.high - range.low >= required_range)
  Set.of(wide.map(range => range.place))
}

test "a cell is protected whenever hiding the whole table would protect it" (seed: u32) {
  var rng = random.new(seed)
  scale = each(1, 9_000_000)
  grid = random_grid(edit rng, max_side: 6, largest: 12 * scale)
  sensitive = Set.of(rng.sample(places(grid), rng.between(1, 8)))
  required_range = Count(rng.between(1, 25 * scale))
  hidden = cycles(grid, sensitive, required_range)
  expect hidden.has_all(sensitive)
  expect wide_cells(grid, hidden, required_range).intersection(sensitive)
    == wide_cells(grid, Set.of(places(grid)), required_range).intersection(sensitive)
}

test "publishing any extra blank would expose a sensitive cell" (seed: u32) {
  var rng = random.new(seed)
  grid = random_grid(edit rng, max_side: 6, largest: 12)
  sensitive = Set.of(rng.sample(places(grid), rng.between(1, 8)))
  required_range = Count(rng.between(1, 15))
  hidden = cycles(grid, sensitive, required_range)
  protected = wide_cells(grid, hidden, required_range).intersection(sensitive)
  for extra in hidden.difference(sensitive) {
    fewer = hidden.difference(Set.of([extra]))
    expect not wide_cells(grid, fewer, required_range).has_all(protected)
  }
}
