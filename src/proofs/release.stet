// Why hidden cells that are safe in the grid are safe from a reader of the fields.
part of release

import ../grid { Grid, Place }
import ../ranges { Range, could_be, is_possible, is_reached, widest_range }
import ../rules { could_hold, could_reach, fits, is_uncertain }

proof fn safe_cells_protect(
  sheet: Sheet,
  requirement: Requirement,
  hidden: Set<Place>,
  shown: [List<Text>],
) {
  require sheet.is_shown_as(shown, hidden), is_safe(sheet.grid, requirement, hidden)
  require old_module.has_small_counts(
    requirement.sensitive, sheet.grid, requirement.request.threshold,
  )
  require if requirement.may_hide_totals {
    has_small_totals(sheet.grid, requirement)
  } else {
    publishes_totals(sheet.grid, hidden)
  }

  claim protects(sheet.fields, shown, requirement.request.threshold, requirement.request.range)

  if not requirement.may_hide_totals { no_total_is_small(sheet.grid, requirement, hidden) }
  prove has_small_totals(sheet.grid, requirement)
  prove every row in 1..sheet.grid.height() + 2 {
    every column in 1..sheet.grid.width() + 2 {
      if 1
          <= sheet.grid.at(Place { row: row - 1, column: column - 1 })
          < requirement.request.threshold {
        shown[row][column] == "S"
          and is_uncertain(shown, row - 1, column - 1, requirement.request.range)
          and could_reach(shown, row - 1, column - 1, requirement.request.threshold)
      }
    }
  } by {
    sensitive_cell_is_uncertain(sheet, requirement, hidden, shown, Place {
      row: row - 1,
      column: column - 1,
    })
  }
}

proof fn sensitive_cell_is_uncertain(
  sheet: Sheet,
  requirement: Requirement,
  hidden: Set<Place>,
  shown: [List<Text>],
  place: Place,
) {
  require sheet.is_shown_as(shown, hidden), is_safe(sheet.grid, requirement, hidden)
  require requirement.sensitive.has(place)
  claim is_uncertain(shown, place.row, place.column, requirement.request.range)
  claim could_reach(shown, place.row, place.column, requirement.request.threshold)

  // The two tables that the audit built fit what the reader sees, as any possible table does.
  prove every guess: List<List<Size>> {
    if is_possible(sheet.grid, hidden, guess) { fits(guess, shown) }
  }

  prove every count: Size {
    if could_be(sheet.grid, hidden, place, count) {
      could_hold(shown, place.row, place.column, count)
    }
  }
}

// A small total that's published would keep a small count in it from reaching the threshold.
proof fn no_total_is_small(grid: Grid, requirement: Requirement, hidden: Set<Place>) {
  require is_safe(grid, requirement, hidden), publishes_totals(grid, hidden)
  require old_module.has_small_counts(requirement.sensitive, grid, requirement.request.threshold)
  claim every total in grid.row_totals { total == 0 or total >= requirement.request.threshold }
  claim every total in grid.column_totals { total == 0 or total >= requirement.request.threshold }
  claim grid.grand_total == 0 or grid.grand_total >= requirement.request.threshold

  prove every row in 0..grid.height() {
    every column in 0..grid.width() {
      if grid.counts[row][column] > 0 {
        grid.row_totals[row] >= requirement.request.threshold
          and grid.column_totals[column] >= requirement.request.threshold
      }
    }
  } by {
    totals_reach_threshold(grid, requirement, hidden, Place { row, column })
  }
}

proof fn totals_reach_threshold(
  grid: Grid,
  requirement: Requirement,
  hidden: Set<Place>,
  place: Place,
) {
  require is_safe(grid, requirement, hidden), publishes_totals(grid, hidden)
  require old_module.has_small_counts(requirement.sensitive, grid, requirement.request.threshold)
  require grid.has(place), grid.at(place) > 0
  claim grid.row_totals[place.row] >= requirement.request.threshold
  claim grid.column_totals[place.column] >= requirement.request.threshold

  prove widest_range(grid, place).high is some(high) and high >= requirement.request.threshold
}

// A small total would have a small count in its row, and that would be flagged.
proof fn no_kept_total_is_small(
  grid: Grid,
  kept_rows: Set<Size>,
  threshold: Count,
  flagged: Set<Place>,
) {
  require old_module.has_small_counts(flagged, grid, threshold), publishes_rows(kept_rows, flagged)
  claim every row, total in grid.row_totals {
    if kept_rows.has(row) { total == 0 or total >= threshold }
  } by {
    prove if kept_rows.has(row) {
      every column, count in grid.counts[row] {
        not flagged.has(Place { row, column }) and not (1 <= count < threshold)
      }
    }
  }
}
