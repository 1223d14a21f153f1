// Helpers that the tests share.
import random
import ./grid { Count, Grid, Place }

// The cells that a picture such as "x. .x" marks with an x. Each word is a row.
pub fn marked(picture: Str) -> Set<Place> {
  var places = Set<Place>()
  for row, word in picture.words().list() {
    for column, mark in word.bytes {
      if mark == 'x' { places.add(Place { row, column }) }
    }
  }

  places
}

pub fn places(grid: Grid) -> List<Place> {
  List.filled_by(grid.height() * grid.width(), at => Place {
    row: at / grid.width(),
    column: at % grid.width(),
  })
}

pub fn random_grid(edit rng: random.Rng, max_side: Int, largest: Count) -> Grid {
  height = rng.between(1, max_side)
  width = rng.between(1, max_side)
  Grid.of(List.filled_by(height, _ => List.filled_by(width, _ => Count(rng.between(0, largest)))))
}

// A slow reader, who tries every way to fill in the blanks. Returns the counts that each hidden
// cell has in the ways that match the totals.
pub fn counts_by_trial(grid: Grid, hidden: Set<Place>) -> Map<Place, Set<Int>> {
  var trial = Trial {
    blanks: hidden.keys(),
    row_left: grid.row_totals.map(total => Int(total)),
    column_left: grid.column_totals.map(total => Int(total)),
  }

  for place in places(grid) {
    if not hidden.has(place) { trial.subtract(place, grid.at(place)) }
  }

  trial.fill_rest()
  trial.seen
}

type Trial {
  blanks: List<Place>,
  row_left: List<Int>,
  column_left: List<Int>,
  filled: List<Int> = [],
  seen: Map<Place, Set<Int>> = Map(),
}

fn Trial.subtract(edit self, place: Place, count: Int) {
  @row_left[place.row] -= count
  @column_left[place.column] -= count
}

fn Trial.fill_rest(edit self) {
  place = @blanks.get(@filled.size) else {
    if (@row_left + @column_left).all(left => left == 0) {
      for at, blank in @blanks { @seen.get_or_insert(blank, Set()).add(@filled[at]) }
    }

    return
  }

  for count in 0..=min(@row_left[place.row], @column_left[place.column]) {
    @filled.push(count)
    @subtract(place, count)
    @fill_rest()
    @subtract(place, -count)
    @filled.pop()
  }
}
