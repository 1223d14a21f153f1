// These run the real Python, unless they set its answer.
import random
import ./samples { asking, counts_by_trial, marked, places, random_grid }

test "counts below the threshold are flagged, but not zeros" {
  grid = Grid.of([[0, 1, 5], [6, 7, 2]])
  expect sensitive_cells(grid, asking(threshold: 6)) == marked(".xx ..x")
  expect sensitive_cells(grid, asking(threshold: 2)) == marked(".x. ...")
}

test "the cheapest rectangle that's wide enough is hidden" {
  grid = Grid.of([[2, 50, 7], [60, 70, 80], [8, 90, 9]])
  expect rectangles(grid, marked("x"), asking(range: 9)) == marked("x.x ... x.x")
  expect rectangles(grid, marked("x"), asking(range: 11)) == marked("xx. xx. ...")
}

test "if no rectangle is wide enough, the cheapest is hidden" {
  grid = Grid.of([[2, 50, 7], [60, 70, 80], [8, 90, 9]])
  expect rectangles(grid, marked("x"), asking(range: 53)) == marked("x.x ... x.x")
}

test "each rectangle ignores the others" {
  grid = Grid.of([[1, 40, 10], [40, 2, 10], [10, 10, 10]])
  expect rectangles(grid, marked("x. .x"), asking(range: 5)) == marked("x.x .xx xxx")
}

test "a single row has no rectangles" {
  expect rectangles(Grid.of([[1, 40, 10]]), marked("x"), asking(range: 5)) == marked("x")
}

test "rectangles are picked from the rows that aren't kept" {
  grid = Grid.of([[6, 6, 6], [2, 50, 7], [8, 90, 9], [60, 70, 80]])
  expect rectangles(grid, marked("... x"), asking(range: 5, kept_rows: Set.of([0, 2])))
    == marked("... x.x ... x.x")
  expect OldModule.hide_rectangles.calls[0].args.counts == [[2, 50, 7], [60, 70, 80]]
  expect rectangles(grid, marked("... x"), asking(range: 5, kept_rows: Set.of([0, 2, 3])))
    == marked("... x")
  expect rectangles(grid, Set(), asking(range: 5, kept_rows: Set.of([0, 1, 2, 3]))).is_empty()
}

test "rectangles that reach past the rows that Python was given are refused" {
  OldModule.hide_rectangles.answer_next([Place { row: 1, column: 0 }])
  expect rectangles(
    Grid.of([[1, 40], [20, 30]]),
    marked("x"),
    asking(range: 5, kept_rows: Set.of([1])),
  ) fails PythonFailed { reason: "it named a cell outside the table" }
}

fn sum_of(grid: Grid, cells: Set<Place>) -> Int { cells.keys().sum(cell => grid.at(cell)) }

test "a cell's rectangle is as cheap as any that trying them all finds" (seed: u32) {
  var rng = random.new(seed)
  grid = random_grid(edit rng, max_side: 4, largest: 6)
  cell = places(grid)[rng.below(grid.height() * grid.width())]
  range = Count(rng.between(1, 8))
  candidates = places(grid)
    .filter(far => far.row != cell.row and far.column != cell.column)
    .map(far => Set.of([cell, far, Place { ..cell, row: far.row }, Place { ..far, row: cell.row }]))
  wide = candidates.filter(corners => counts_by_trial(grid, corners)[cell].size > range)
  allowed = if wide.is_empty() { candidates } else { wide }

  hidden = rectangles(grid, Set.of([cell]), asking(range: range))
  expect if allowed.is_empty() { hidden == Set.of([cell]) } else { allowed.has(hidden) }
  expect allowed.all(corners => sum_of(grid, hidden) <= sum_of(grid, corners))
}

test "an answer that names a cell outside the table is refused" {
  OldModule.flag_sensitive.answer_next([Place { row: 1, column: 0 }])
  expect sensitive_cells(Grid.of([[1, 40]]), asking(threshold: 6)) fails PythonFailed {
    reason: "it named a cell outside the table",
  }
}

test "rectangles that reach outside the table are refused" {
  OldModule.hide_rectangles.answer_next([
    each(Place { row: 1, column: 0 }, Place { row: 0, column: 2 }),
  ])
  expect rectangles(Grid.of([[1, 40]]), marked("x"), asking(range: 5)) fails PythonFailed {
    reason: "it named a cell outside the table",
  }
}

test "the flags follow a threshold of any size" {
  threshold = Count(each(2, 7, 10, 101, 65_537, 1 << 31))
  expect sensitive_cells(Grid.of([[0, threshold - 1, threshold]]), asking(threshold: threshold))
    == marked(".x.")
}

test "flags that miss a small count are refused" {
  OldModule.flag_sensitive.answer_next(marked(each("", "x. ..", ".. .x", "xx x.")).keys())
  expect sensitive_cells(Grid.of([[1, 40], [10, 9]]), asking(threshold: 10)) fails PythonFailed {
    reason: "it didn't flag every count below the threshold",
  }
}

test "a flag on a count that isn't small is kept" {
  OldModule.flag_sensitive.answer_next(marked("xx").keys())
  expect sensitive_cells(Grid.of([[1, 40]]), asking(threshold: 6)) == marked("xx")
}
