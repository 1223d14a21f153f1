// What a reader can work out about each hidden cell from the published cells and the totals.
import parallel
import ./blanks { Blanks, Shift }
import ./grid { Count, Grid, Place, adds_up, wrong_total }

// Whether `guess` is a table of counts that has the same totals and the same published cells, so
// that a reader can't tell it from the real one.
pub spec fn is_possible(grid: Grid, hidden: Set<Place>, guess: [List<Count>]) -> Bool {
  adds_up(guess, grid.row_totals, grid.column_totals) and keeps_published(grid, hidden, guess)
}

spec fn keeps_published(grid: Grid, hidden: Set<Place>, guess: [List<Count>]) -> Bool {
  every place: Place {
    if grid.has(place) and not hidden.has(place) {
      guess[place.row][place.column] == grid.at(place)
    }
  }
}

pub spec fn could_be(grid: Grid, hidden: Set<Place>, place: Place, count: Int) -> Bool {
  grid.has(place) and any guess: List<List<Count>> {
    is_possible(grid, hidden, guess) and guess[place.row][place.column] == count
  }
}

// The lowest and the highest count that a hidden cell could hold.
pub data Range { place: Place, low: Count, high: Count }

// Why a range doesn't protect a sensitive cell.
pub type Exposure = too_narrow | below_threshold

pub fn Range.exposure(self, threshold: Count, required_range: Count) -> Exposure? {
  if @high - @low < required_range { return :too_narrow }
  if @high < threshold { :below_threshold } else { none }
}

pub spec fn is_reached(grid: Grid, hidden: Set<Place>, range: Range) -> Bool {
  could_be(grid, hidden, range.place, range.low) and could_be(grid, hidden, range.place, range.high)
}

// The range that a cell would have if only the totals were published.
pub fn widest_range(grid: Grid, place: Place) -> Range {
  // No choice of hidden cells gives it more.
  claim every hidden: Set<Place> {
    every range: Range {
      if range.place == place and is_reached(grid, hidden, range) {
        result.low <= range.low and range.high <= result.high
      }
    }
  }

  row_total = grid.row_totals[place.row]
  column_total = grid.column_totals[place.column]
  lowest = max(row_total + column_total - grid.grand_total, 0)
  highest = min(row_total, column_total)

  // A cell is a part of both its totals, and the rest of its row has to fit in the other columns.
  prove every guess: List<List<Count>> {
    if adds_up(guess, grid.row_totals, grid.column_totals) {
      lowest <= guess[place.row][place.column] <= highest
    }
  }

  Range { place, low: lowest, high: highest }
}

// Returns each hidden cell's range, in reading order.
pub fn possible_ranges(grid: Grid, hidden: Set<Place>) -> List<Range> {
  claim every range in result { hidden.has(range.place) and is_reached(grid, hidden, range) }
  claim every place in hidden {
    any range in result { range.place == place }
  }

  blanks = Blanks(grid, hidden)
  places = hidden.keys().sorted_by(place => (place.row, place.column))
  parallel.map(places, place => range_of(grid, hidden, blanks, place))
}

fn range_of(grid: Grid, hidden: Set<Place>, blanks: Blanks, place: Place) -> Range {
  claim result.place == place and is_reached(grid, hidden, result)

  Range {
    place,
    low: count_after(grid, hidden, place, blanks.move(place, :down)),
    high: count_after(grid, hidden, place, blanks.move(place, :up)),
  }
}

// A wrong flow could make a cell look safe, so none is trusted. This builds the table that a shift
// leads to, and checks it against all that's published.
fn count_after(grid: Grid, hidden: Set<Place>, place: Place, shift: Shift) -> Count {
  claim could_be(grid, hidden, place, result)

  var guess = copy grid.counts
  for moved, change in shift {
    invariant keeps_published(grid, hidden, guess)

    if not hidden.has(moved) { panic("a flow moved a published cell") }
    guess[moved.row][moved.column] =
      Count.of(grid.at(moved) + change) else panic("a flow moved a cell too far")
  }

  if wrong_total(guess, grid.row_totals, grid.column_totals) is not none {
    panic("a flow changed a total")
  }

  guess[place.row][place.column]
}
