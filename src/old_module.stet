// Calls the old Python module, legacy/rectangle_rule.py. old_module.py answers the port.
import glue
import tasks
import ./grid { Count, Grid, Place }
import ./ranges { publishes_totals }

pub port OldModule {
  flag_sensitive(counts: [List<Count>], threshold: Count) readonly -> List<Place>
    fails glue.LibraryError

  hide_rectangles(counts: [List<Count>], sensitive: [Place], required_range: Count) readonly
    -> List<Place> fails glue.LibraryError
}

pub data PythonFailed { reason: Text }

pub spec fn has_small_counts(cells: Set<Place>, grid: Grid, threshold: Count) -> Bool {
  every place: Place {
    if grid.has(place) and 1 <= grid.counts[place.row][place.column] < threshold {
      cells.has(place)
    }
  }
}

pub fn sensitive_cells(grid: Grid, threshold: Count) -> Set<Place> {
  // Whatever Python answers, no small count is left out.
  claim if succeeds { has_small_counts(result, grid, threshold) }

  claim if succeeds { publishes_totals(grid, result) }

  // The result is just what Python flagged, so there's none if Python failed.
  claim if succeeds {
    any OldModule.flag_sensitive(counts, asked) returned flags {
      counts == grid.counts
        and asked == threshold
        and every place: Place { result.has(place) == flags.has(place) }
    }
  }

  flagged = cells_from(grid, () => OldModule.flag_sensitive(grid.counts, threshold))
  if misses_small_count(flagged, grid, threshold) {
    fail PythonFailed { reason: "it didn't flag every count below the threshold" }
  }

  flagged
}

fn misses_small_count(flagged: Set<Place>, grid: Grid, threshold: Count) -> Bool {
  claim result == not has_small_counts(flagged, grid, threshold)

  for row, counts in grid.counts {
    for column, count in counts {
      if 0 < count < threshold and not flagged.has(Place { row, column }) { return true }
    }
  }

  false
}

pub fn rectangles(grid: Grid, sensitive: Set<Place>, required_range: Count) -> Set<Place> {
  claim if succeeds { publishes_totals(grid, result) }

  // The result is just what Python hid, so there's none if Python failed.
  claim if succeeds {
    any OldModule.hide_rectangles(counts, cells, asked) returned hidden {
      counts == grid.counts
        and cells == sensitive.keys()
        and asked == required_range
        and every place: Place { result.has(place) == hidden.has(place) }
    }
  }

  cells_from(grid, () => OldModule.hide_rectangles(grid.counts, sensitive.keys(), required_range))
}

fn cells_from(
  grid: Grid,
  call: concurrent fn() -> List<Place> fails glue.LibraryError,
) -> Set<Place> {
  // The call panics if Python's process dies, or its answer doesn't fit the type.
  places = tasks.isolated(call) catch failure {
    reason = match failure {
      glue.LibraryError(e) => e.message
      tasks.StopReport(_) => "it stopped, or its answer wasn't a list of cells"
    }

    fail PythonFailed { reason }
  }

  if not places.all(place => grid.has(place)) {
    fail PythonFailed { reason: "it named a cell outside the table" }
  }

  Set.of(places)
}
