// What a reader can work out if every inner cell is hidden, and some of the totals. That takes no
// flows, since any row and column totals that have the same sum belong to some table.
import ./grid { Grid, Place }
import ./ranges { Range }

// The totals of all the rows, or of all the columns.
data Margin { published_sum: Int, hidden_count: Int = 0 }

// What a reader sees of the totals.
pub type Margins { grid: read Grid, pub readonly hidden: Set<Place>, rows: Margin, columns: Margin }

pub fn Margins.new(grid: Grid, hidden: [Place]) -> Margins {
  from grid

  whole = Margin { published_sum: grid.grand_total }
  var margins = Margins { grid, hidden: Set(), rows: whole, columns: whole }
  for total in hidden { margins.hide(total) }
  margins
}

pub fn Margins.hide(edit self, total: Place) {
  require not @hidden.has(total)

  @hidden.add(total)
  @tally(total, 1)
}

pub fn Margins.publish(edit self, total: Place) {
  require @hidden.has(total)

  @hidden.swap_remove(total)
  @tally(total, -1)
}

fn Margins.tally(edit self, total: Place, change: Int) {
  if total == @grid.corner() { return }

  count = @grid.at(total)
  edit margin = if total.column == @grid.width() { @rows } else { @columns }
  margin.hidden_count += change
  margin.published_sum -= change * count
}

// The range of an inner cell or of a hidden total.
pub fn Margins.range(self, place: Place) -> Range {
  if not @hidden.has(@grid.corner()) or @rows.hidden_count == 0 or @columns.hidden_count == 0 {
    (low, high) = @bounds(place, @grid.grand_total)
    return Range { place, low, high }
  }

  // The grand total has no limit. A cell is highest once the hidden rows can take in all of the
  // published columns, and the other way around. It's lowest there, or at the least grand total.
  (low_if_least, _) = @bounds(place, max(@rows.published_sum, @columns.published_sum))
  (low_if_ample, high) = @bounds(place, @rows.published_sum + @columns.published_sum)
  is_unbounded =
    @hidden.has(@grid.row_end(place.row)) and @hidden.has(@grid.column_end(place.column))
  Range {
    place,
    low: min(low_if_least, low_if_ample),
    high: if is_unbounded { none } else { high },
  }
}

// A cell's lowest and highest counts, in the tables that have this grand total. A total is where
// its row or column crosses one that holds the whole table.
fn Margins.bounds(self, place: Place, grand_total: Int) -> (Int, Int) {
  (row_low, row_high) = @total_bounds(@rows, @grid.row_end(place.row), grand_total)
  (column_low, column_high) = @total_bounds(@columns, @grid.column_end(place.column), grand_total)
  (max(row_low + column_low - grand_total, 0), min(row_high, column_high))
}

fn Margins.total_bounds(self, margin: Margin, total: Place, grand_total: Int) -> (Int, Int) {
  if total == @grid.corner() { return (grand_total, grand_total) }
  if not @hidden.has(total) { return (@grid.at(total), @grid.at(total)) }

  rest = grand_total - margin.published_sum
  (if margin.hidden_count == 1 { rest } else { 0 }, rest)
}
