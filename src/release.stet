// Runs both methods on a table, and gives out only a table that passed its audit.
part proofs/release

import ./audit { Audit, choose }
import ./cycles { cycles }
import ./grid { Count }
import ./keep { check_no_flagged_cell_is_kept }
import ./old_module
import ./ranges { publishes_rows, publishes_totals }
import ./requirement { Request, Requirement, cannot_be_safe, is_safe, is_small_total }
import ./rules { protects, shows_every_total }
import ./sheet { Sheet }
import ./unprotectable { needs_hidden_totals }

pub type Comparison {
  pub readonly sheet: Sheet,
  pub readonly requirement: Requirement,
  pub readonly audits: List<Audit>,
}
  claim old_module.has_small_counts(
    @requirement.sensitive, @sheet.grid, @requirement.request.threshold,
  )
  claim if @requirement.may_hide_totals {
    has_small_totals(@sheet.grid, @requirement) and cannot_be_safe(@sheet.grid, @requirement)
  } else {
    every audit in @audits { publishes_totals(@sheet.grid, audit.hidden) }
  }
  claim every audit in @audits {
    if audit.passed() { is_safe(@sheet.grid, @requirement, audit.hidden) }
  }
  claim every audit in @audits { publishes_rows(@requirement.request.kept_rows, audit.hidden) }
  claim @audits.any(audit => audit.passed()) or cannot_be_safe(@sheet.grid, @requirement)

spec fn has_small_totals(grid: Grid, requirement: Requirement) -> Bool {
  every place: Place {
    if is_small_total(grid, place, requirement.request.threshold) {
      requirement.sensitive.has(place)
    }
  }
}

pub fn Comparison.of(sheet: Sheet, request: Request) -> Comparison {
  require every row in request.kept_rows { row < sheet.grid.height() }

  // The audits are of this table, for the options that were asked for and the old module's flags.
  claim if succeeds {
    identical(result.sheet, sheet) and identical(result.requirement.request, request)
  }

  claim if succeeds {
    any old_module.sensitive_cells(grid, asked) returned flags {
      identical(grid, sheet.grid)
        and identical(asked, request)
        and if result.requirement.may_hide_totals {
          every place: Place {
            result.requirement.sensitive.has(place)
              == (flags.has(place) or is_small_total(grid, place, request.threshold))
          }
        } else {
          identical(result.requirement.sensitive, flags)
        }
    }
  }

  // Totals may be hidden only with the option, and if the flagged cells can't be protected
  // otherwise.
  claim if succeeds and result.requirement.may_hide_totals {
    request.hide_totals and any old_module.sensitive_cells(_, _) returned flags {
      cannot_be_safe(sheet.grid, Requirement { request, sensitive: flags })
    }
  }

  claim if succeeds and request.hide_totals { result.audits.any(audit => audit.passed()) }

  // Each method's cells are audited. The cycles come first, so that they win a tie.
  claim if succeeds {
    result.audits is [first, second]
      and identical(
        first,
        Audit.of(sheet.grid, result.requirement, :cycles, cycles(sheet.grid, result.requirement)),
      )
      and any old_module.rectangles(grid, cells, asked) returned hidden {
        identical(grid, sheet.grid)
          and any old_module.sensitive_cells(_, _) returned flags { identical(cells, flags) }
          and identical(asked, request)
          and identical(
            second,
            Audit.of(
              sheet.grid,
              result.requirement,
              :rectangles,
              hidden.union(result.requirement.sensitive.difference(cells)),
            ),
          )
      }
  }

  grid = sheet.grid
  flagged = old_module.sensitive_cells(grid, request)
  check_no_flagged_cell_is_kept(sheet, request, flagged)
  proof no_kept_total_is_small(grid, request.kept_rows, request.threshold, flagged)
  var requirement = Requirement { request, sensitive: flagged }

  // A small total always exposes a cell, so any other table is treated as it is without the option.
  if request.hide_totals and needs_hidden_totals(grid, requirement) {
    requirement.include_totals(grid)
  }

  prove publishes_rows(request.kept_rows, requirement.sensitive)
  sensitive_totals = requirement.sensitive.difference(flagged)
  corners = old_module.rectangles(grid, flagged, request)
  by_rectangles = Audit.of(grid, requirement, :rectangles, corners.union(sensitive_totals))
  by_cycles = Audit.of(grid, requirement, :cycles, cycles(grid, requirement))
  prove publishes_rows(request.kept_rows, by_cycles.hidden)
  prove publishes_rows(request.kept_rows, by_rectangles.hidden)
  if not by_cycles.passed()
      and not by_rectangles.passed()
      and (request.hide_totals or not needs_hidden_totals(grid, requirement)) {
    panic("both methods failed on a table that could be protected")
  }

  Comparison { sheet, requirement, audits: [by_cycles, by_rectangles] }
}

// Whether there's a table to release, and it has a blank.
pub fn Comparison.hides_any_cell(self) -> Bool {
  choose(@audits) is some(chosen) and not chosen.hidden.is_empty()
}

// The fields of the table to release.
pub fn Comparison.safe_table(self) -> List<List<Text>>? {
  // If neither method passes the audit, no table is released.
  claim (result is none) == not @audits.any(audit => audit.passed())

  // A table is refused only if no choice of hidden cells could protect it.
  claim if result is none { cannot_be_safe(@sheet.grid, @requirement) }

  // Otherwise it's the original with the chosen cells hidden, and those protect every sensitive
  // cell.
  claim if result is some(fields) {
    choose(@audits) is some(chosen)
      and is_safe(@sheet.grid, @requirement, chosen.hidden)
      and @sheet.is_shown_as(fields, chosen.hidden)
  }

  // Its reader can't see or narrow down any small count or total.
  claim if result is some(fields) {
    protects(@sheet.fields, fields, @requirement.request.threshold, @requirement.request.range)
  }

  claim if result is some(fields) and not @requirement.may_hide_totals {
    shows_every_total(@sheet.fields, fields)
  }

  claim if result is some(fields) {
    every row in @requirement.request.kept_rows {
      if row < @sheet.grid.height() { fields[row + 1] == @sheet.fields[row + 1] }
    }
  }

  chosen = try choose(@audits)
  shown = @sheet.hiding(chosen.hidden)
  proof safe_cells_protect(@sheet, @requirement, chosen.hidden, shown)
  shown
}
