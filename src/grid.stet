// The numbers of a two-way table, without its labels.

// The graph library's flows, which library_flow.stet uses, are worked out in 32 bits.
pub const max_count = 0xffff_ffff

pub type Count = Int where 0 <= it <= max_count

// A cell's position, from 0. The totals are in the row and the column that follow the inner cells.
pub data Place { row: Size, column: Size }

pub type Grid {
  pub readonly counts: List<List<Count>>,
  pub readonly row_totals: List<Count>,
  pub readonly column_totals: List<Count>,
  pub readonly grand_total: Count,
}
  claim adds_up(@counts, @row_totals, @column_totals)
  claim @row_totals.sum() == @grand_total

pub spec fn adds_up(counts: [List<Count>], row_totals: [Count], column_totals: [Count]) -> Bool {
  counts.size == row_totals.size
    and every line in counts { line.size == column_totals.size }
    and every row, total in row_totals { counts[row].sum() == total }
    and every column, total in column_totals { counts.sum(line => line[column]) == total }
}

pub type WrongTotal = row(Size) | column(Size) | grand

// Finds a row or a column whose counts don't add up to its total.
pub fn wrong_total(
  counts: [List<Count>],
  row_totals: [Count],
  column_totals: [Count],
) -> WrongTotal? {
  require counts.size == row_totals.size
  require every line in counts { line.size == column_totals.size }
  claim (result is none) == adds_up(counts, row_totals, column_totals)

  for row, total in row_totals {
    if counts[row].sum() != total { return :row(row) }
  }

  for column, total in column_totals {
    if counts.sum(line => line[column]) != total { return :column(column) }
  }

  none
}

pub fn Grid.with_totals(
  counts: [List<Count>],
  row_totals: [Count],
  column_totals: [Count],
  grand_total: Count,
) -> Grid {
  require counts.size == row_totals.size
  require every line in counts { line.size == column_totals.size }

  if wrong_total(counts, row_totals, column_totals) is some(wrong) { fail wrong }
  if row_totals.sum() != grand_total { fail WrongTotal.grand }
  Grid { counts, row_totals, column_totals, grand_total }
}

// Works out the totals, which have to fit in a Count.
pub fn Grid.of(counts: [List<Count>]) -> Grid {
  row_totals = counts.map(line => Count(line.sum()))
  column_totals = List.filled_by(counts[0].size, column => Count(counts.sum(line => line[column])))
  Grid.with_totals(counts, row_totals, column_totals, Count(row_totals.sum())) catch _ {
    panic("the totals were just added up")
  }
}

pub spec fn Grid.is_emptied(self, whole: Grid, rows: Set<Size>) -> Bool {
  @height() == whole.height() and @width() == whole.width() and every row, line in @counts {
    every column, count in line {
      count == if rows.has(row) { 0 } else { whole.counts[row][column] }
    }
  }
}

// The table with zeros in these rows.
pub fn Grid.emptying(self, rows: Set<Size>) -> Grid {
  claim result.is_emptied(self, rows)

  zeros = List.filled(@width(), Count(0))
  Grid.of(List.filled_by(@height(), row => if rows.has(row) { zeros } else { @counts[row] }))
}

pub fn Grid.height(self) -> Size { @row_totals.size }
pub fn Grid.width(self) -> Size { @column_totals.size }

// The other rows, in order.
pub fn Grid.rows_except(self, rows: Set<Size>) -> List<Size> {
  claim every row: Size { result.has(row) == (row < @height() and not rows.has(row)) }
  claim every later in 0..result.size {
    every at in 0..later { result[at] < result[later] }
  }

  claim if rows.is_empty() {
    result.size == @height() and every at, row in result { row == at }
  }

  List.filled_by(@height(), row => Size(row)).filter(row => not rows.has(row))
}

pub fn Grid.at(self, place: Place) -> Count {
  if place.row == @height() {
    if place.column == @width() { @grand_total } else { @column_totals[place.column] }
  } else {
    if place.column == @width() { @row_totals[place.row] } else { @counts[place.row][place.column] }
  }
}

// Whether `place` is an inner cell.
pub fn Grid.has(self, place: Place) -> Bool { place.row < @height() and place.column < @width() }

pub fn Grid.has_total(self, place: Place) -> Bool {
  place.row <= @height() and place.column <= @width() and not @has(place)
}

pub fn Grid.row_end(self, row: Size) -> Place { Place { row, column: @width() } }
pub fn Grid.column_end(self, column: Size) -> Place { Place { row: @height(), column } }

// Where the grand total is.
pub fn Grid.corner(self) -> Place { Place { row: @height(), column: @width() } }

// Where each total is, in reading order.
pub fn Grid.totals(self) -> List<Place> {
  claim every place: Place { result.has(place) == @has_total(place) }

  List.filled_by(@height(), row => @row_end(row))
    + List.filled_by(@width(), column => @column_end(column))
    + [@corner()]
}
