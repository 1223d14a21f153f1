// What the user asked for, and what that requires of the cells that are hidden.
import ./grid { Count, Grid, Place }
import ./ranges { Exposure, Range, is_reached, publishes_rows, publishes_totals }

// The options, with each kept row's label looked up.
pub data Request {
  threshold: Count,
  range: Count,
  hide_totals: Bool,
  kept_rows: Set<Size>,  // these have to be published in full
}

// The claims spell this out for themselves, so that one slip can't change both.
pub fn Request.is_small(self, count: Count) -> Bool { 0 < count < @threshold }

pub fn Request.exposure(self, range: Range) -> Exposure? { range.exposure(@threshold, @range) }

// Each sensitive cell's lowest and highest possible counts have to be at least the request's
// `range` apart, and the highest has to be at least its `threshold`.
pub data Requirement {
  request: Request,
  sensitive: Set<Place>,
  may_hide_totals: Bool = false,  // only if the request allows it, and nothing less would do
}

pub fn Requirement.is_met_by(self, range: Range) -> Bool { @request.exposure(range) is none }

pub spec fn is_safe(grid: Grid, requirement: Requirement, hidden: Set<Place>) -> Bool {
  every place in requirement.sensitive {
    hidden.has(place) and any range: Range {
      range.place == place
        and is_reached(grid, hidden, range)
        and range.meets(requirement.request.threshold, requirement.request.range)
    }
  }
}

// Whether no choice of inner cells outside the kept rows is enough.
pub spec fn cannot_be_safe(grid: Grid, requirement: Requirement) -> Bool {
  every hidden: Set<Place> {
    if publishes_totals(grid, hidden) and publishes_rows(requirement.request.kept_rows, hidden) {
      not is_safe(grid, requirement, hidden)
    }
  }
}

pub spec fn is_small_total(grid: Grid, place: Place, threshold: Count) -> Bool {
  grid.has_total(place) and 1 <= grid.at(place) < threshold
}

// Lets totals be hidden, and makes the small ones sensitive.
pub fn Requirement.include_totals(edit self, grid: Grid) {
  claim @may_hide_totals and identical(@request, old @request)
  claim if cannot_be_safe(grid, old self) { cannot_be_safe(grid, self) }
  claim every place: Place {
    @sensitive.has(place)
      == ((old @sensitive).has(place) or is_small_total(grid, place, @request.threshold))
  }

  small = grid.totals().filter(total => @request.is_small(grid.at(total)))
  @sensitive.extend(small)
  @may_hide_totals = true
}
