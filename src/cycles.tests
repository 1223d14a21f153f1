import codec
import random
import sha256
import ./grid { Count, max_count }
import ./ranges { possible_ranges }
import ./requirement { Request }
import ./samples {
  asking, marked, outside, places, protecting_small, random_grid, random_kept_rows, uneven_grid,
}

fn protecting(picture: Str, range: Count, threshold: Count = 6) -> Requirement {
  Requirement { request: asking(threshold, range), sensitive: marked(picture) }
}

test "a lone cell gets the cheapest rectangle" {
  grid = Grid.of([[2, 50, 7], [60, 70, 80], [8, 90, 9]])
  expect cycles(grid, protecting("x", range: 5)) == marked("x.x ... x.x")
}

test "one wide cycle is chosen over several narrow ones" {
  grid = Grid.of([[2, 50, 7], [60, 70, 80], [8, 90, 9]])
  expect cycles(grid, protecting("x", range: 30)) == marked("xx. xx. ...")
}

test "two cells share a rectangle" {
  grid = Grid.of([[1, 40, 10], [40, 2, 10], [10, 10, 10]])
  expect cycles(grid, protecting("x. .x", range: 5)) == marked("xx. xx. ...")
}

// The first cell takes the 90 at the top right, which the second one's cycle makes unnecessary.
test "four cells share a cycle of six" {
  grid = Grid.of([[1, 10, 90], [90, 2, 10], [5, 90, 3]])
  expect cycles(grid, protecting("x.. .x. x.x", range: 5)) == marked("xx. .xx x.x")
}

test "narrow cycles add up when none is wide enough" {
  grid = Grid.of([[1, 6, 6], [20, 20, 20]])
  expect cycles(grid, protecting("x", range: 13)) == marked("xxx xxx")
  expect cycles(grid, protecting("x", range: 1, threshold: 13)) == marked("xxx xxx")
}

// The zeros let the 5 fall to 0, but not rise.
test "a cycle that's wide enough is passed over if it stays below the threshold" {
  grid = Grid.of([[5, 0, 40], [0, 9, 60], [20, 70, 30]])
  expect cycles(grid, protecting("x", range: 5, threshold: 5)) == marked("xx. xx. ...")
  expect cycles(grid, protecting("x", range: each(1, 5))) == marked("x.x ... x.x")
}

test "nothing more is hidden for a cell that the totals give away" {
  grid = Grid.of([[1, 6, 6], [20, 20, 20]])
  expect cycles(grid, protecting("x", range: 14)) == marked("x")
  expect cycles(grid, protecting("x", range: 5, threshold: 14)) == marked("x")
}

fn random_request(edit rng: random.Rng, max_threshold: Int, max_range: Int) -> Request {
  range = Count(rng.between(1, max_range))
  asking(Count(rng.between(0, max_threshold)), range)
}

fn protected_cells(grid: Grid, hidden: Set<Place>, requirement: Requirement) -> Set<Place> {
  enough = possible_ranges(grid, hidden).filter(range => {
    high = range.high else return true
    high - range.low >= requirement.request.range and high >= requirement.request.threshold
  })

  Set.of(enough.map(range => range.place)).intersection(requirement.sensitive)
}

// Publishing any one of the extra blanks has to expose a cell that `hidden` protects.
fn expect_every_extra_is_needed(grid: Grid, hidden: Set<Place>, requirement: Requirement) {
  protected = protected_cells(grid, hidden, requirement)
  for extra in hidden.difference(requirement.sensitive) {
    fewer = hidden.difference(Set.of([extra]))
    expect not protected_cells(grid, fewer, requirement).has_all(protected)
  }
}

test "a cell is protected whenever hiding the whole table would protect it" (seed: u32) {
  var rng = random.new(seed)
  scale = each(1, 9_000_000)
  grid = random_grid(edit rng, max_side: 6, largest: 12 * scale)
  requirement = Requirement {
    sensitive: Set.of(rng.sample(places(grid), rng.between(1, 8))),
    request: random_request(edit rng, max_threshold: 25 * scale, max_range: 25 * scale),
  }

  hidden = cycles(grid, requirement)
  expect hidden.has_all(requirement.sensitive)
  expect protected_cells(grid, hidden, requirement)
    == protected_cells(grid, Set.of(places(grid)), requirement)
}

test "publishing any extra blank would expose a sensitive cell" (seed: u32) {
  var rng = random.new(seed)
  grid = random_grid(edit rng, max_side: 6, largest: 12)
  requirement = Requirement {
    sensitive: Set.of(rng.sample(places(grid), rng.between(1, 8))),
    request: random_request(edit rng, max_threshold: 20, max_range: 15),
  }

  expect_every_extra_is_needed(grid, cycles(grid, requirement), requirement)
}

test "more inner cells are hidden so that a smaller total will do" {
  grid = Grid.of([[3, 0, 0], [0, 0, 20], [30, 40, 50]])
  expect cycles(grid, protecting_small(grid)) == marked("x..x ..xx x.x.")
}

test "the largest range and threshold can be met in the largest table" {
  grid = Grid.of([[1, max_count - 1]])
  expect cycles(grid, protecting_small(grid, range: max_count)) == marked("xx. xx.")
  expect cycles(grid, protecting_small(grid, threshold: max_count)) == marked("xx. xx.")
}

test "if totals may be hidden, every cell is protected and every extra blank is needed" (
  seed: u32,
) {
  var rng = random.new(seed)
  grid = uneven_grid(edit rng, max_side: 5)
  range = Count(rng.between(1, each(8, 40, max_count)))
  var requirement = protecting_small(grid, Count(rng.between(2, 10)), range)
  if each(false, true) {
    requirement.request.kept_rows = random_kept_rows(edit rng, grid, requirement.sensitive)
  }

  hidden = cycles(grid, requirement)
  expect not hidden.any(place => requirement.request.kept_rows.has(place.row))
  expect protected_cells(grid, hidden, requirement) == requirement.sensitive

  extras = hidden.difference(requirement.sensitive)
  expect extras.intersection(Set.of(grid.totals())) == Set.of(extra_totals(grid, requirement))
  expect_every_extra_is_needed(grid, hidden, requirement)
}

test "a cycle goes around a kept row, even if that hides more" {
  grid = Grid.of([[2, 50], [60, 70], [6, 0], [6, 0]])
  var requirement = protecting("x", range: 12)
  expect cycles(grid, requirement) == marked("xx xx")
  requirement.request.kept_rows = Set.of([1])
  expect cycles(grid, requirement) == marked("xx .. xx xx")
}

test "a cell is protected without the kept rows whenever all the others could do it" (seed: u32) {
  var rng = random.new(seed)
  grid = random_grid(edit rng, max_side: 6, largest: 12)
  sensitive = Set.of(rng.sample(places(grid), rng.between(1, 3)))
  var request = random_request(edit rng, max_threshold: 20, max_range: 15)
  request.kept_rows = random_kept_rows(edit rng, grid, sensitive)
  requirement = Requirement { request, sensitive }

  allowed = Set.of(outside(request.kept_rows, places(grid)))
  hidden = cycles(grid, requirement)
  protected = protected_cells(grid, hidden, requirement)
  expect allowed.has_all(hidden) and protected == protected_cells(grid, allowed, requirement)
  expect_every_extra_is_needed(grid, hidden, requirement)
}

// A word for each row, with its total, and one for the columns' totals.
fn picture_of(grid: Grid, hidden: Set<Place>) -> Text {
  List
    .filled_by(grid.height() + 1, row => {
      List
        .filled_by(grid.width() + 1, column => if hidden.has(Place { row, column }) {
          "x"
        } else {
          "."
        })
        .join("")
    })
    .join(" ")
}

// A release that's run again mustn't move a blank, so if this fails, don't change the digest. The
// tables have many ties, and cells that need many cycles.
test "the cycles hide the same cells that they always have" {
  var rng = random.new(1), pictures = ""
  for round in 0..400 {
    grid = if round % 2 == 0 { random_grid(edit rng, 12, 12) } else { uneven_grid(edit rng, 12) }
    var requirement = protecting_small(grid, Count(rng.between(2, 6)), Count(rng.between(1, 40)))
    if round % 3 == 0 {
      requirement.request.kept_rows = random_kept_rows(edit rng, grid, requirement.sensitive)
    }

    pictures.add("{picture_of(grid, cycles(grid, requirement))}\n")
  }

  expect codec.hex(sha256.sha256(pictures))
    == "1ed2d954cd10375498c7eb1ba846ee41c5e25c79941775de23771ed4f7db9f72"
}

// In about one table in a thousand, another maximum flow would lead to other cycles.
test "they do so even where that depends on which flow is found" {
  grid = Grid.of([
    [3, 3, 4],
    [0, 2, 6],
    [1, 3, 3],
    [1, 0, 2],
    [1, 0, 5],
    [0, 6, 3],
    [1, 6, 6],
    [1, 5, 6],
    [4, 3, 0],
    [5, 4, 4],
    [5, 2, 1],
  ])
  expect picture_of(grid, cycles(grid, protecting_small(grid, threshold: 2, range: 39)))
    == ".xx. x.x. xxxx x.xx x.xx .xx. x.xx xxxx xxx. .xx. xxxx xx.."
}
