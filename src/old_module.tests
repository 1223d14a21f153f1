// These run the real Python, unless they set its answer.
import ./samples { marked }

test "counts below the threshold are flagged, but not zeros" {
  grid = Grid.of([[0, 1, 5], [6, 7, 2]])
  expect sensitive_cells(grid, 6) == marked(".xx ..x")
  expect sensitive_cells(grid, 2) == marked(".x. ...")
}

test "the cheapest rectangle that's wide enough is hidden" {
  grid = Grid.of([[2, 50, 7], [60, 70, 80], [8, 90, 9]])
  expect rectangles(grid, marked("x"), 9) == marked("x.x ... x.x")
  expect rectangles(grid, marked("x"), 11) == marked("xx. xx. ...")
}

test "if no rectangle is wide enough, the cheapest is hidden" {
  grid = Grid.of([[2, 50, 7], [60, 70, 80], [8, 90, 9]])
  expect rectangles(grid, marked("x"), 53) == marked("x.x ... x.x")
}

test "each rectangle ignores the others" {
  grid = Grid.of([[1, 40, 10], [40, 2, 10], [10, 10, 10]])
  expect rectangles(grid, marked("x. .x"), 5) == marked("x.x .xx xxx")
}

test "a single row has no rectangles" {
  expect rectangles(Grid.of([[1, 40, 10]]), marked("x"), 5) == marked("x")
}

test "an answer that names a cell outside the table is refused" {
  OldModule.flag_sensitive.answer_next([Place { row: 1, column: 0 }])
  expect sensitive_cells(Grid.of([[1, 40]]), 6) fails PythonFailed {
    reason: "it named a cell outside the table",
  }
}

test "rectangles that reach outside the table are refused" {
  OldModule.hide_rectangles.answer_next([
    each(Place { row: 1, column: 0 }, Place { row: 0, column: 2 }),
  ])
  expect rectangles(Grid.of([[1, 40]]), marked("x"), 5) fails PythonFailed {
    reason: "it named a cell outside the table",
  }
}

test "the flags follow a threshold of any size" {
  threshold = Count(each(2, 7, 10, 101, 65_537, 1 << 31))
  expect sensitive_cells(Grid.of([[0, threshold - 1, threshold]]), threshold) == marked(".x.")
}

test "flags that miss a small count are refused" {
  OldModule.flag_sensitive.answer_next(marked(each("", "x. ..", ".. .x", "xx x.")).keys())
  expect sensitive_cells(Grid.of([[1, 40], [10, 9]]), 10) fails PythonFailed {
    reason: "it didn't flag every count below the threshold",
  }
}

test "a flag on a count that isn't small is kept" {
  OldModule.flag_sensitive.answer_next(marked("xx").keys())
  expect sensitive_cells(Grid.of([[1, 40]]), 6) == marked("xx")
}
