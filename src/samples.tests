// Helpers that the tests share.
import random
import ./grid { Count, Grid, Place }
import ./requirement { Request, Requirement }

// The cells that a picture such as "x. .x" marks with an x. Each word is a row.
pub fn marked(picture: Str) -> Set<Place> {
  var places = Set<Place>()
  for row, word in picture.words().list() {
    for column, mark in word.bytes {
      if mark == 'x' { places.add(Place { row, column }) }
    }
  }

  places
}

pub fn places(grid: Grid) -> List<Place> {
  List.filled_by(grid.height() * grid.width(), at => Place {
    row: at / grid.width(),
    column: at % grid.width(),
  })
}

pub fn random_grid(edit rng: random.Rng, max_side: Int, largest: Count) -> Grid {
  height = rng.between(1, max_side)
  width = rng.between(1, max_side)
  Grid.of(List.filled_by(height, _ => List.filled_by(width, _ => Count(rng.between(0, largest)))))
}

// Its rows and columns differ widely in size, and many of its counts are 0.
pub fn uneven_grid(edit rng: random.Rng, max_side: Int) -> Grid {
  rows = List.filled_by(rng.between(1, max_side), _ => rng.between(1, 6))
  columns = List.filled_by(rng.between(1, max_side), _ => rng.between(1, 4))
  Grid.of(
    rows.map(
      row => columns.map(column => Count(rng.between(0, row * column) * min(rng.below(3), 1)))
    )
  )
}

// About half of the rows that have no sensitive cell.
pub fn random_kept_rows(edit rng: random.Rng, grid: Grid, sensitive: Set<Place>) -> Set<Size> {
  var rows = Set<Size>()
  for row in 0..grid.height() {
    if not sensitive.any(place => place.row == row) and rng.below(2) == 0 { rows.add(row) }
  }

  rows
}

pub fn outside(rows: Set<Size>, cells: [Place]) -> List<Place> {
  cells.filter(place => not rows.has(place.row))
}

// The inner cells and the totals that are from 1 to just below the threshold.
pub fn small_cells(grid: Grid, threshold: Int) -> List<Place> {
  (places(grid) + grid.totals()).filter(place => 0 < grid.at(place) < threshold)
}

// A request that has the command's defaults.
pub fn asking(threshold: Count = 6, range: Count = 5, kept_rows: Set<Size> = Set()) -> Request {
  Request { threshold, range, hide_totals: false, kept_rows }
}

// Every small count and total is sensitive, and totals may be hidden.
pub fn protecting_small(grid: Grid, threshold: Count = 6, range: Count = 5) -> Requirement {
  Requirement {
    request: Request { ..asking(threshold, range), hide_totals: true },
    sensitive: Set.of(small_cells(grid, threshold)),
    may_hide_totals: true,
  }
}

// A slow reader, who tries every way to fill in the blanks. Returns the counts that each hidden
// cell or total has in the ways that match the published totals. An inner cell that's in none of
// those is tried up to `ceiling`.
pub fn counts_by_trial(
  grid: Grid,
  hidden: Set<Place>,
  ceiling: Int? = none,
) -> Map<Place, Set<Int>> {
  var trial = Trial {
    grid,
    hidden,
    ceiling,
    blanks: hidden.keys().filter(place => grid.has(place)),
    filled: List.filled(grid.height() + 1, List.filled(grid.width() + 1, 0)),
  }

  for place in places(grid) {
    if not hidden.has(place) { trial.add(place, grid.at(place)) }
  }

  trial.fill_from(0)
  trial.seen
}

type Trial {
  grid: Grid,
  hidden: Set<Place>,
  ceiling: Int?,
  blanks: List<Place>,
  filled: List<List<Int>>,  // the counts so far, and their totals
  seen: Map<Place, Set<Int>> = Map(),
}

fn Trial.at(self, place: Place) -> Int { @filled[place.row][place.column] }

fn Trial.totals_of(self, place: Place) -> [Place; 3] {
  [@grid.row_end(place.row), @grid.column_end(place.column), @grid.corner()]
}

fn Trial.add(edit self, place: Place, count: Int) {
  @filled[place.row][place.column] += count
  for total in @totals_of(place) { @filled[total.row][total.column] += count }
}

// How far each of these totals is from being used up, if it's published.
fn Trial.left_in(self, totals: [Place]) -> List<Int> {
  totals.filter(total => not @hidden.has(total)).map(total => @grid.at(total) - @at(total))
}

fn Trial.fill_from(edit self, first: Size) {
  place = @blanks.get(first) else {
    if @left_in(@grid.totals()).all(left => left == 0) {
      for blank in @hidden {
        count = @at(blank)
        @seen.get_or_insert(blank, Set()).add(count)
      }
    }

    return
  }

  most = @left_in(@totals_of(place)).min() else @ceiling else panic("this table needs a ceiling")
  for count in 0..=most {
    @add(place, count)
    @fill_from(first + 1)
    @add(place, -count)
  }
}
