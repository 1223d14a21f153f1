// Whether anything could protect a cell while all the totals are published. A reader can subtract
// the kept rows from the totals, and no choice of inner cells leaves more doubt than hiding all the
// rest. So this takes no search and no flows.
import ./grid { Grid, Place }
import ./ranges {
  Exposure, Range, is_reached, publishes_rows, publishes_totals, ranges_survive_emptying,
  widest_range,
}
import ./requirement { Request, Requirement, cannot_be_safe }
import ./sheet { Sheet }

// What a reader is left to work out, once the kept rows are subtracted.
pub type Remainder {
  whole: read Grid,
  request: read Request,
  emptied: Grid?,  // none if no row is kept, to save copying the table
}
  claim @grid().is_emptied(@whole, @request.kept_rows)

pub fn Remainder.new(whole: Grid, request: Request) -> Remainder {
  emptied = if request.kept_rows.is_empty() { none } else { whole.emptying(request.kept_rows) }
  Remainder { whole, request, emptied }
}

// The table with zeros in the kept rows.
pub fn Remainder.grid(self) -> read Grid { @emptied else @whole }

// How an inner cell is exposed even if all that could be hidden is. It's none if it can be
// protected.
pub fn Remainder.exposure(self, place: Place) -> Exposure? {
  claim if result is not none and not @request.kept_rows.has(place.row) {
    is_unprotectable(@whole, @request, place)
  }

  claim (result is none) == widest_range(@grid(), place).meets(@request.threshold, @request.range)

  proof ranges_survive_emptying(@whole, @grid(), @request.kept_rows)
  @request.exposure(widest_range(@grid(), place))
}

// Whether every choice of inner cells outside the kept rows leaves this cell exposed.
spec fn is_unprotectable(grid: Grid, request: Request, place: Place) -> Bool {
  every hidden: Set<Place> {
    every found: Range {
      if publishes_totals(grid, hidden)
          and publishes_rows(request.kept_rows, hidden)
          and found.place == place
          and is_reached(grid, hidden, found) {
        not found.meets(request.threshold, request.range)
      }
    }
  }
}

// Whether the totals and the kept rows alone expose a sensitive cell.
pub fn needs_hidden_totals(grid: Grid, requirement: Requirement) -> Bool {
  claim if result { cannot_be_safe(grid, requirement) }

  remainder = Remainder(grid, requirement.request)
  requirement.sensitive.any(place => remainder.exposure(place) is not none)
}

pub spec fn has_unprotectable_count(grid: Grid, request: Request) -> Bool {
  any place: Place {
    grid.has(place)
      and 1 <= grid.at(place) < request.threshold
      and is_unprotectable(grid, request, place)
  }
}

// Whether each small count would be protected if only the totals and the kept rows were published.
pub spec fn leaves_room(grid: Grid, request: Request) -> Bool {
  any rest: Grid {
    rest.is_emptied(grid, request.kept_rows) and has_room_for_small_counts(rest, request)
  }
}

spec fn has_room_for_small_counts(rest: Grid, request: Request) -> Bool {
  every place: Place {
    if rest.has(place) and 1 <= rest.at(place) < request.threshold {
      widest_range(rest, place).meets(request.threshold, request.range)
    }
  }
}

pub data UnprotectableCount { row: Text, column: Text, exposure: Exposure, has_kept_rows: Bool }

// Fails for the first small count that the totals and the kept rows alone expose.
pub fn check_protectable(sheet: Sheet, request: Request) {
  claim if succeeds {
    leaves_room(sheet.grid, request)
  } else {
    has_unprotectable_count(sheet.grid, request)
  }

  remainder = Remainder(sheet.grid, request)
  rest = remainder.grid()
  for row, counts in rest.counts {
    for column, count in counts {
      place = Place { row, column }
      if request.is_small(count) and remainder.exposure(place) is some(exposure) {
        (label, heading) = sheet.labels(place)
        has_kept_rows = not request.kept_rows.is_empty()
        fail UnprotectableCount { row: label, column: heading, exposure, has_kept_rows }
      }
    }
  }

  prove has_room_for_small_counts(rest, request)
}
