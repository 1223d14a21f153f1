// Calls the old Python module, legacy/rectangle_rule.py. old_module.py answers the port.
import glue
import tasks
import ./grid { Count, Grid, Place }
import ./ranges { publishes_rows, publishes_totals }
import ./requirement { Request }

pub port OldModule {
  flag_sensitive(counts: [List<Count>], threshold: Count) readonly -> List<Place>
    fails glue.LibraryError

  hide_rectangles(counts: [List<Count>], sensitive: [Place], required_range: Count) readonly
    -> List<Place> fails glue.LibraryError
}

pub data PythonFailed { reason: Text }

pub spec fn has_small_counts(cells: Set<Place>, grid: Grid, threshold: Count) -> Bool {
  every place: Place {
    if grid.has(place) and 1 <= grid.counts[place.row][place.column] < threshold {
      cells.has(place)
    }
  }
}

pub fn sensitive_cells(grid: Grid, request: Request) -> Set<Place> {
  // Whatever Python answers, no small count is left out.
  claim if succeeds { has_small_counts(result, grid, request.threshold) }

  claim if succeeds { publishes_totals(grid, result) }

  // The result is just what Python flagged, so there's none if Python failed.
  claim if succeeds {
    any OldModule.flag_sensitive(counts, asked) returned flags {
      counts == grid.counts
        and asked == request.threshold
        and every place: Place { result.has(place) == flags.has(place) }
    }
  }

  flagged = Set.of(
    cells_from(
      grid.height(),
      grid.width(),
      () => OldModule.flag_sensitive(grid.counts, request.threshold),
    )
  )
  if misses_small_count(flagged, grid, request) {
    fail PythonFailed { reason: "it didn't flag every count below the threshold" }
  }

  flagged
}

fn misses_small_count(flagged: Set<Place>, grid: Grid, request: Request) -> Bool {
  claim result == not has_small_counts(flagged, grid, request.threshold)

  for row, counts in grid.counts {
    for column, count in counts {
      if request.is_small(count) and not flagged.has(Place { row, column }) { return true }
    }
  }

  false
}

// The old module knows nothing of kept rows, so it's given a table that has only the others.
pub fn rectangles(grid: Grid, sensitive: Set<Place>, request: Request) -> Set<Place> {
  require every place in sensitive { grid.has(place) and not request.kept_rows.has(place.row) }
  claim if succeeds {
    publishes_totals(grid, result) and publishes_rows(request.kept_rows, result)
  }

  // The result is just what Python hid, so there's none if Python failed.
  claim if succeeds {
    rows = grid.rows_except(request.kept_rows)
    any OldModule.hide_rectangles(counts, cells, asked) returned hidden {
      counts == rows.map(row => grid.counts[row])
        and in_whole_table(cells, rows) == sensitive.keys()
        and asked == request.range
        and every place: Place { result.has(place) == in_whole_table(hidden, rows).has(place) }
    }
  }

  rows = grid.rows_except(request.kept_rows)

  // With no kept rows, this saves copying the table.
  counts = if request.kept_rows.is_empty() {
    grid.counts
  } else {
    rows.map(row => grid.counts[row])
  }

  cells = sensitive.keys()
    .map(place => Place { ..place, row: rows.partition_point(row => row < place.row) })
  prove every place in sensitive {
    rows.has(place.row) and rows.get(rows.partition_point(row => row < place.row)) == place.row
  }

  prove every cell in cells { cell.row < rows.size }
  hidden = cells_from(
    rows.size,
    grid.width(),
    () => OldModule.hide_rectangles(counts, cells, request.range),
  )
  Set.of(in_whole_table(hidden, rows))
}

// Renumbers the cells of a table that has only these rows.
fn in_whole_table(cells: [Place], rows: [Size]) -> List<Place> {
  require every cell in cells { cell.row < rows.size }

  cells.map(cell => Place { ..cell, row: rows[cell.row] })
}

fn cells_from(
  height: Size,
  width: Size,
  call: concurrent fn() -> List<Place> fails glue.LibraryError,
) -> List<Place> {
  // The call panics if Python's process dies, or its answer doesn't fit the type.
  places = tasks.isolated(call) catch failure {
    reason = match failure {
      glue.LibraryError(e) => e.message
      tasks.StopReport(_) => "it stopped, or its answer wasn't a list of cells"
    }

    fail PythonFailed { reason }
  }

  if not places.all(place => place.row < height and place.column < width) {
    fail PythonFailed { reason: "it named a cell outside the table" }
  }

  places
}
