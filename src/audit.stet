// Judges each method's hidden cells, and chooses between the methods.
import ./grid { Count, Grid, Place }
import ./ranges {
  Exposure, Range, is_reached, possible_ranges, publishes_rows, publishes_totals,
  ranges_survive_emptying, widest_range,
}
import ./requirement { Request, Requirement, cannot_be_safe, is_safe }

pub type Method = cycles | rectangles

// Whether the totals and the kept rows alone expose a sensitive cell.
pub fn is_exposed_by_totals(grid: Grid, requirement: Requirement) -> Bool {
  claim if result { cannot_be_safe(grid, requirement) }

  rest = grid.emptying(requirement.request.kept_rows) else grid
  proof ranges_survive_emptying(grid, rest, requirement.request.kept_rows)
  requirement.sensitive.any(place => not requirement.is_met_by(widest_range(rest, place)))
}

// Whether each small count would be protected if only the totals were published.
pub spec fn totals_leave_room(grid: Grid, threshold: Count, range: Count) -> Bool {
  every place: Place {
    if grid.has(place) and 1 <= grid.at(place) < threshold {
      widest_range(grid, place).meets(threshold, range)
    }
  }
}

// Whether there's a small count that no choice of inner cells outside the kept rows could protect.
pub spec fn has_unprotectable_count(grid: Grid, request: Request) -> Bool {
  any place: Place {
    grid.has(place) and 1 <= grid.at(place) < request.threshold and every hidden: Set<Place> {
      every found: Range {
        if publishes_totals(grid, hidden)
            and publishes_rows(request.kept_rows, hidden)
            and found.place == place
            and is_reached(grid, hidden, found) {
          not found.meets(request.threshold, request.range)
        }
      }
    }
  }
}

// Finds the first small count that the totals and the kept rows alone expose, and says how they do.
pub fn exposed_small_count(grid: Grid, request: Request) -> (Place, Exposure)? {
  claim if result is none {
    totals_leave_room(grid.emptying(request.kept_rows) else grid, request.threshold, request.range)
  } else {
    has_unprotectable_count(grid, request)
  }

  rest = grid.emptying(request.kept_rows) else grid
  proof ranges_survive_emptying(grid, rest, request.kept_rows)
  for row, counts in rest.counts {
    for column, count in counts {
      place = Place { row, column }
      if request.is_small(count)
          and widest_range(rest, place).exposure(request.threshold, request.range)
            is some(exposure) {
        return (place, exposure)
      }
    }
  }

  none
}

pub type Audit {
  pub readonly method: Method,
  pub readonly hidden: Set<Place>,
  pub readonly hidden_sum: Int,
  pub readonly ranges: List<Range>,
  // sensitive cells that are published, or whose range falls short
  pub readonly exposed: Set<Place>,
}

pub fn Audit.of(grid: Grid, requirement: Requirement, method: Method, hidden: Set<Place>) -> Audit {
  claim identical(result.hidden, hidden)
  claim result.hidden_sum == hidden.keys().sum(place => grid.at(place))
  claim if result.passed() { is_safe(grid, requirement, hidden) }

  // It fails only for a sensitive cell that's published, or whose range was found to fall short.
  claim every place in result.exposed {
    requirement.sensitive.has(place)
      and if hidden.has(place) {
        any range in result.ranges {
          range.place == place
            and not range.meets(requirement.request.threshold, requirement.request.range)
        }
      }
  }

  ranges = possible_ranges(grid, hidden)
  enough = ranges.filter(range => requirement.is_met_by(range))
  exposed = requirement.sensitive.difference(Set.of(enough.map(range => range.place)))
  hidden_sum = hidden.keys().sum(place => grid.at(place))
  Audit { method, hidden, hidden_sum, ranges, exposed }
}

pub fn Audit.passed(self) -> Bool { @exposed.is_empty() }

// The result that passed and hides least. In a tie it's the first.
pub fn choose(audits: [Audit]) -> read Audit? {
  claim (result is none) == not audits.any(audit => audit.passed())
  claim if result is some(chosen) {
    chosen.passed() and any audit in audits { identical(audit, chosen) }
  }

  claim if result is some(chosen) {
    every other in audits {
      if other.passed() {
        chosen.hidden.size < other.hidden.size
          or chosen.hidden.size == other.hidden.size and chosen.hidden_sum <= other.hidden_sum
      }
    }
  }

  best = try audits.min_by(audit => (not audit.passed(), audit.hidden.size, audit.hidden_sum))
  if best.passed() { best } else { none }
}
