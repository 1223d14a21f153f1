// Why hidden cells that are safe in the grid are safe from a reader of the fields.
part of release

import ../grid { Place }
import ../ranges { Range, is_possible, is_reached }
import ../rules { fits, is_uncertain }

proof fn safe_cells_protect(
  sheet: Sheet,
  requirement: Requirement,
  hidden: Set<Place>,
  shown: [List<Text>],
) {
  require sheet.is_shown_as(shown, hidden), is_safe(sheet.grid, requirement, hidden)
  require old_module.has_small_counts(requirement.sensitive, sheet.grid, requirement.threshold)
  claim protects(sheet.fields, shown, requirement.threshold, requirement.range)

  prove every row in 1..sheet.grid.height() + 1 {
    every column in 1..sheet.grid.width() + 1 {
      if 1 <= sheet.grid.counts[row - 1][column - 1] < requirement.threshold {
        shown[row][column] == "S" and is_uncertain(shown, row - 1, column - 1, requirement.range)
      }
    }
  } by {
    sensitive_cell_is_uncertain(sheet, requirement, hidden, shown, Place {
      row: row - 1,
      column: column - 1,
    })
  }
}

proof fn sensitive_cell_is_uncertain(
  sheet: Sheet,
  requirement: Requirement,
  hidden: Set<Place>,
  shown: [List<Text>],
  place: Place,
) {
  require sheet.is_shown_as(shown, hidden), is_safe(sheet.grid, requirement, hidden)
  require requirement.sensitive.has(place)
  claim is_uncertain(shown, place.row, place.column, requirement.range)

  // The two tables that the audit built fit what the reader sees, as any possible table does.
  prove every guess: List<List<Count>> {
    if is_possible(sheet.grid, hidden, guess) { fits(guess, shown) }
  }
}
