// Why a cell has no more range in a table than in what's left once the kept rows are subtracted.
part of ranges

pub proof fn ranges_survive_emptying(grid: Grid, rest: Grid, rows: Set<Size>) {
  require rest.is_emptied(grid, rows)
  claim every hidden: Set<Place> {
    every range: Range {
      if publishes_totals(grid, hidden)
          and publishes_rows(rows, hidden)
          and grid.has(range.place)
          and not rows.has(range.place.row)
          and is_reached(grid, hidden, range) {
        is_reached(rest, hidden, range)
      }
    }
  } by {
    range_survives_emptying(grid, rest, rows, hidden, range)
  }
}

proof fn range_survives_emptying(
  grid: Grid,
  rest: Grid,
  rows: Set<Size>,
  hidden: Set<Place>,
  range: Range,
) {
  require rest.is_emptied(grid, rows), publishes_totals(grid, hidden), publishes_rows(rows, hidden)
  require grid.has(range.place), not rows.has(range.place.row), is_reached(grid, hidden, range)
  claim is_reached(rest, hidden, range)

  prove every guess: List<List<Size>> {
    if is_possible(grid, hidden, guess) {
      could_be(rest, hidden, range.place, guess[range.place.row][range.place.column])
    }
  } by {
    guess_survives_emptying(grid, rest, rows, hidden, range.place, guess)
  }
}

proof fn guess_survives_emptying(
  grid: Grid,
  rest: Grid,
  rows: Set<Size>,
  hidden: Set<Place>,
  place: Place,
  guess: List<List<Size>>,
) {
  require rest.is_emptied(grid, rows), publishes_totals(grid, hidden), publishes_rows(rows, hidden)
  require grid.has(place), not rows.has(place.row), is_possible(grid, hidden, guess)
  claim could_be(rest, hidden, place, guess[place.row][place.column])

  emptied = emptied_guess(guess, rows)
  prove has_same_shape(rest, emptied)
  prove keeps_published(rest, hidden, emptied)
  prove every row in 0..rest.height() { emptied[row].sum() == rest.row_totals[row] } by {
    prove emptied[row].sum() == rest.counts[row].sum() by { cases rows.has(row) }
  }

  prove every column in 0..rest.width() {
    emptied.sum(line => line[column]) == rest.column_totals[column]
  } by {
    prove every row in 0..rest.height() {
      guess[row][column] - emptied[row][column]
        == grid.counts[row][column] - rest.counts[row][column]
    } by {
      kept_cell_is_known(grid, rows, hidden, guess, Place { row, column })
    }

    columns_lose_the_same(guess, emptied, grid.counts, rest.counts, column)
  }

  prove emptied.sum(line => line.sum()) == rest.grand_total
  prove is_possible(rest, hidden, emptied)
  prove value_at(emptied, rest.width(), place.row, place.column) == guess[place.row][place.column]
}

proof fn kept_cell_is_known(
  grid: Grid,
  rows: Set<Size>,
  hidden: Set<Place>,
  guess: [List<Size>],
  place: Place,
) {
  require publishes_rows(rows, hidden), grid.has(place), is_possible(grid, hidden, guess)
  claim if rows.has(place.row) {
    guess[place.row][place.column] == grid.counts[place.row][place.column]
  }
}

spec fn emptied_guess(guess: [List<Size>], rows: Set<Size>) -> [List<Size>] {
  range_list(0, guess.size)
    .map(row => guess[row].map(count => if rows.has(row) { Size(0) } else { count }))
}

proof fn columns_lose_the_same(
  guess: [List<Size>],
  emptied: [List<Size>],
  whole: [List<Count>],
  rest: [List<Count>],
  column: Size,
) {
  require guess.size == emptied.size == whole.size == rest.size
  require every row in 0..guess.size {
    column < min(min(guess[row].size, emptied[row].size), min(whole[row].size, rest[row].size))
      and guess[row][column] - emptied[row][column] == whole[row][column] - rest[row][column]
  }

  claim guess.sum(line => line[column]) - emptied.sum(line => line[column])
    == whole.sum(line => line[column]) - rest.sum(line => line[column])

  if guess.size > 0 {
    columns_lose_the_same(guess[1..], emptied[1..], whole[1..], rest[1..], column)
  }
}
