// Why a table that's known only by how it differs from the real one needn't be built to be checked.
part of ranges

// Whether each of the guess's cells and totals is the real one plus its entry in `changes`.
spec fn differs_by(grid: Grid, changes: Map<Place, Int>, guess: [List<Size>]) -> Bool {
  has_same_shape(grid, guess) and every place: Place {
    if grid.has(place) or grid.has_total(place) {
      value_at(guess, grid.width(), place.row, place.column)
        == grid.at(place) + (changes.get(place) else 0)
    }
  }
}

// Whether `place` is this inner cell, or one of its totals.
spec fn includes(grid: Grid, place: Place, cell: Place) -> Bool {
  (place.row == cell.row or place.row == grid.height())
    and (place.column == cell.column or place.column == grid.width())
}

spec fn with_count(guess: [List<Size>], cell: Place, count: Size) -> [List<Size>] {
  guess.with_item_at(cell.row, guess[cell.row].with_item_at(cell.column, count))
}

proof fn one_cell_changes(
  grid: Grid,
  before: Map<Place, Int>,
  after: Map<Place, Int>,
  guess: [List<Size>],
  cell: Place,
  count: Size,
) {
  require grid.has(cell), differs_by(grid, before, guess)
  require every place: Place {
    (after.get(place) else 0)
      == (before.get(place) else 0)
        + if includes(grid, place, cell) {
          count - grid.at(cell) - (before.get(cell) else 0)
        } else {
          0
        }
  }

  claim differs_by(grid, after, with_count(guess, cell, count))
}

proof fn hidden_changes_are_possible(
  grid: Grid,
  hidden: Set<Place>,
  changes: Map<Place, Int>,
  guess: [List<Size>],
) {
  require differs_by(grid, changes, guess)
  require every place: Place { hidden.has(place) or (changes.get(place) else 0) == 0 }
  claim is_possible(grid, hidden, guess)
}
