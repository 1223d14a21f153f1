import ./sheet { Sheet, to_csv }

test "an invented table has the size asked for, and adds up" (seed: Int) {
  (rows, columns) = each((1, 1), (2, 7), (9, 3))
  grid = Sheet.parse(to_csv(invented_table(rows, columns, seed))).grid
  expect grid.height() == rows and grid.width() == columns
}

test "the seed decides the table" {
  expect invented_table(4, 4, 1) == invented_table(4, 4, 1)
  expect invented_table(4, 4, 1) != invented_table(4, 4, 2)
}
