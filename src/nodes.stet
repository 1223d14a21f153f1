// A table as a graph. Only this module knows how its nodes are numbered.
//
// Think of each row and each column as a node. Going from a row to a column raises the cell where
// they cross, and going from a column to a row lowers it. Around a cycle, every node gains what it
// loses, so the totals stay the same.
//
// The row and the column of totals are nodes too. A row's or a column's total has to rise when its
// cells do, so its edges run the other way. The grand total's run as an inner cell's do.
import ./grid { Grid, Place }

pub type Direction = up | down

// Rows are numbered first, and then columns.
fn first_column_node(grid: Grid) -> Size { grid.height() + 1 }
pub fn node_count(grid: Grid) -> Size { first_column_node(grid) + grid.width() + 1 }

// Which way a cell moves when a cycle crosses it, from its row or else from its column.
fn direction_across(grid: Grid, place: Place, is_from_row: Bool) -> Direction {
  is_reversed = (place.row == grid.height()) != (place.column == grid.width())
  if is_from_row != is_reversed { :up } else { :down }
}

// The nodes that an edge or a path leads from and to.
pub data Ends { from: Size, to: Size }

// The edge that moves a cell in this direction.
pub fn edge(grid: Grid, place: Place, direction: Direction) -> Ends {
  column_node = first_column_node(grid) + place.column
  if direction == direction_across(grid, place, is_from_row: true) {
    Ends { from: place.row, to: column_node }
  } else {
    Ends { from: column_node, to: place.row }
  }
}

// The rest of any cycle that moves a cell in this direction leads back to where its edge began.
pub fn way_back(grid: Grid, place: Place, direction: Direction) -> Ends {
  forward = edge(grid, place, direction)
  Ends { from: forward.to, to: forward.from }
}

// The cell between two nodes, and which way it moves on the way from the first to the second.
pub fn crossing(grid: Grid, from: Size, to: Size) -> (Place, Direction) {
  cell = Place { row: min(from, to), column: max(from, to) - first_column_node(grid) }
  (cell, direction_across(grid, cell, is_from_row: from < to))
}

// The nodes from `first` to just before `end`.
pub data Span { first: Size, end: Size }

pub fn Span.has(self, node: Size) -> Bool { @first <= node < @end }

// The nodes that an inner cell joins to this one. It's none for the row or the column of totals.
pub fn across(grid: Grid, node: Size) -> Span? {
  rows = Span { first: 0, end: grid.height() }
  columns = Span { first: first_column_node(grid), end: first_column_node(grid) + grid.width() }
  if rows.has(node) { return columns }
  if columns.has(node) { rows } else { none }
}
