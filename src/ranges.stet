// What a reader can work out about each hidden cell from the cells and totals that are published.
part proofs/changes, proofs/ranges

import parallel
import ./blanks { Blanks }
import ./flow { Shift, furthest_move }
import ./grid { Count, Grid, Place, max_count }
import ./rules { value_at }

// Whether `guess` is a table of inner cells that has the same published cells and totals, so that a
// reader can't tell it from the real one. A reader knows nothing of max_count.
pub spec fn is_possible(grid: Grid, hidden: Set<Place>, guess: [List<Size>]) -> Bool {
  has_same_shape(grid, guess)
    and keeps_published(grid, hidden, guess)
    and keeps_totals(grid, hidden, guess)
}

spec fn has_same_shape(grid: Grid, guess: [List<Size>]) -> Bool {
  guess.size == grid.height() and every line in guess { line.size == grid.width() }
}

spec fn keeps_published(grid: Grid, hidden: Set<Place>, guess: [List<Size>]) -> Bool {
  every place: Place {
    if grid.has(place) and not hidden.has(place) {
      guess[place.row][place.column] == grid.at(place)
    }
  }
}

spec fn keeps_totals(grid: Grid, hidden: Set<Place>, guess: [List<Size>]) -> Bool {
  (hidden.has(grid.corner()) or guess.sum(line => line.sum()) == grid.grand_total)
    and every row, total in grid.row_totals {
      hidden.has(grid.row_end(row)) or guess[row].sum() == total
    }
    and every column, total in grid.column_totals {
      hidden.has(grid.column_end(column)) or guess.sum(line => line[column]) == total
    }
}

pub spec fn could_be(grid: Grid, hidden: Set<Place>, place: Place, count: Int) -> Bool {
  (grid.has(place) or grid.has_total(place)) and any guess: List<List<Size>> {
    is_possible(grid, hidden, guess)
      and value_at(guess, grid.width(), place.row, place.column) == count
  }
}

// The lowest and the highest count that a hidden cell could hold.
pub data Range {
  place: Place,
  low: Size,
  high: Size?,  // none if nothing bounds it
}

// Why a range doesn't protect a sensitive cell.
pub type Exposure = too_narrow | below_threshold

pub fn Range.exposure(self, threshold: Count, required_range: Count) -> Exposure? {
  high = try @high
  if high - @low < required_range { return :too_narrow }
  if high < threshold { :below_threshold } else { none }
}

pub spec fn Range.meets(self, threshold: Int, required_range: Int) -> Bool {
  if @high is some(high) { high - @low >= required_range and high >= threshold } else { true }
}

// An unbounded cell has to go far enough for any range or threshold that could be asked for.
pub spec fn is_reached(grid: Grid, hidden: Set<Place>, range: Range) -> Bool {
  could_be(grid, hidden, range.place, range.low)
    and if range.high is some(high) {
      could_be(grid, hidden, range.place, high)
    } else {
      any far: Size {
        could_be(grid, hidden, range.place, far) and far - range.low >= max_count
      }
    }
}

pub spec fn publishes_totals(grid: Grid, hidden: Set<Place>) -> Bool {
  every place in hidden { grid.has(place) }
}

pub spec fn publishes_rows(rows: Set<Size>, hidden: Set<Place>) -> Bool {
  every place in hidden { not rows.has(place.row) }
}

// The range that an inner cell would have if only the totals were published.
pub fn widest_range(grid: Grid, place: Place) -> Range {
  // No choice of inner cells gives it more.
  claim every hidden: Set<Place> {
    every range: Range {
      if publishes_totals(grid, hidden)
          and range.place == place
          and is_reached(grid, hidden, range) {
        result.low <= range.low
          and range.high is some(high)
          and result.high is some(most)
          and high <= most
      }
    }
  }

  row_total = grid.row_totals[place.row]
  column_total = grid.column_totals[place.column]
  lowest = max(row_total + column_total - grid.grand_total, 0)
  highest = min(row_total, column_total)

  // A cell is a part of both its totals, and the rest of its row has to fit in the other columns.
  prove every guess: List<List<Size>> {
    if has_same_shape(grid, guess) and keeps_totals(grid, Set(), guess) {
      lowest <= guess[place.row][place.column] <= highest
    }
  }

  Range { place, low: lowest, high: highest }
}

// Returns each hidden cell's range, in reading order.
pub fn possible_ranges(grid: Grid, hidden: Set<Place>) -> List<Range> {
  claim every range in result { hidden.has(range.place) and is_reached(grid, hidden, range) }
  claim every place in hidden {
    any range in result { range.place == place }
  }

  blanks = Blanks(grid, hidden)
  places = hidden.keys().sorted_by(place => (place.row, place.column))
  parallel.map(places, place => range_of(grid, hidden, blanks, place))
}

fn range_of(grid: Grid, hidden: Set<Place>, blanks: Blanks, place: Place) -> Range {
  claim result.place == place and is_reached(grid, hidden, result)

  low = count_after(grid, hidden, place, furthest_move(blanks, place, :down))
  high = count_after(grid, hidden, place, furthest_move(blanks, place, :up))
  is_unbounded = high - low >= max_count and can_rise_forever(grid, hidden, place)
  Range { place, low, high: if is_unbounded { none } else { high } }
}

// An inner cell and its three totals can rise together without end, if all four are hidden. Any
// other way to raise a cell lowers another.
fn can_rise_forever(grid: Grid, hidden: Set<Place>, place: Place) -> Bool {
  hidden.any(cell => {
    together = [cell, grid.row_end(cell.row), grid.column_end(cell.column), grid.corner()]
    grid.has(cell) and together.has(place) and together.all(other => hidden.has(other))
  })
}

// A wrong flow could make a cell look safe, so none is trusted. This checks the table that a shift
// leads to against all that's published. Only the cells that moved, and their totals, can differ.
fn count_after(grid: Grid, hidden: Set<Place>, place: Place, shift: Shift) -> Size {
  require grid.has(place) or grid.has_total(place)
  claim could_be(grid, hidden, place, result)

  var changes = Map<Place, Int>()
  spec var guess = grid.counts.map(line => line.map(count => Size(count)))
  for moved, change in shift {
    invariant differs_by(grid, changes, guess)

    if not hidden.has(moved) { panic("a flow moved a published cell") }
    if grid.has(moved) {
      count =
        Size.of(changed(grid, changes, moved) + change) else panic("a flow moved a cell too far")
      spec before = changes
      add_change(edit changes, grid, moved, change)
      proof one_cell_changes(grid, before, changes, guess, moved, count)
      spec guess = with_count(guess, moved, count)
    }
  }

  if changes.any((cell, change) => change != 0 and not hidden.has(cell)) {
    panic("a flow changed a published total")
  }

  proof hidden_changes_are_possible(grid, hidden, changes, guess)
  changed(grid, changes, place)
}

fn changed(grid: Grid, changes: Map<Place, Int>, place: Place) -> Int {
  grid.at(place) + (changes.get(place) else 0)
}

// Changes an inner cell and its three totals.
fn add_change(edit changes: Map<Place, Int>, grid: Grid, cell: Place, change: Int) {
  require grid.has(cell)
  claim every place: Place {
    (changes.get(place) else 0)
      == ((old changes).get(place) else 0) + if includes(grid, place, cell) { change } else { 0 }
  }

  changes.get_or_insert(cell, 0) += change
  changes.get_or_insert(grid.row_end(cell.row), 0) += change
  changes.get_or_insert(grid.column_end(cell.column), 0) += change
  changes.get_or_insert(grid.corner(), 0) += change
}
