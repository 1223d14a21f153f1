// Why the totals limit each cell.
part of ranges

proof fn totals_bound_cell(grid: Grid, guess: [List<Count>], place: Place) {
  require grid.has(place), adds_up(guess, grid.row_totals, grid.column_totals)

  spec count = guess[place.row][place.column]
  spec row_total = grid.row_totals[place.row]
  spec column_total = grid.column_totals[place.column]
  claim count <= row_total and count <= column_total
  claim count >= row_total + column_total - grid.grand_total

  // The rest of the cell's row is a part of all that's outside its column.
  prove every line in guess { line[place.column] <= line.sum() }
  prove guess.sum(line => line.sum()) == grid.grand_total
  spec outside = guess.sum(line => line.sum() - line[place.column])
  prove outside == grid.grand_total - column_total
  prove row_total - count <= outside
}
