// Calls the old Python module, legacy/rectangle_rule.py. old_module.py answers the port.
import glue
import ./grid { Count, Grid, Place }

pub port OldModule {
  flag_sensitive(counts: [List<Count>], threshold: Count) readonly -> List<Place>
    fails glue.LibraryError

  hide_rectangles(counts: [List<Count>], sensitive: [Place], required_range: Count) readonly
    -> List<Place> fails glue.LibraryError
}

pub data PythonFailed { reason: Text }

pub fn sensitive_cells(grid: Grid, threshold: Count) -> Set<Place> {
  places = OldModule.flag_sensitive(grid.counts, threshold) catch e {
    fail PythonFailed { reason: e.message }
  }

  cells_of(grid, places)
}

pub fn rectangles(grid: Grid, sensitive: Set<Place>, required_range: Count) -> Set<Place> {
  places = OldModule.hide_rectangles(grid.counts, sensitive.keys(), required_range) catch e {
    fail PythonFailed { reason: e.message }
  }

  cells_of(grid, places)
}

fn cells_of(grid: Grid, places: [Place]) -> Set<Place> {
  if not places.all(place => grid.has(place)) {
    fail PythonFailed { reason: "it named a cell outside the table" }
  }

  Set.of(places)
}
