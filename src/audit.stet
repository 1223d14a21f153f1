// Judges each method's hidden cells, and chooses between the methods.
import ./grid { Count, Grid, Place }
import ./ranges {
  Exposure, Range, is_reached, possible_ranges, publishes_rows, publishes_totals,
  ranges_survive_emptying, widest_range,
}

pub type Method = cycles | rectangles

// Each sensitive cell's lowest and highest possible counts have to be at least `range` apart, and
// the highest has to be at least `threshold`.
pub data Requirement {
  sensitive: Set<Place>,
  threshold: Count,
  range: Count,
  may_hide_totals: Bool = false,
  kept_rows: Set<Size> = Set(),  // these have to be published in full
}

pub fn Requirement.is_met_by(self, range: Range) -> Bool {
  range.exposure(@threshold, @range) is none
}

pub spec fn is_safe(grid: Grid, requirement: Requirement, hidden: Set<Place>) -> Bool {
  every place in requirement.sensitive {
    hidden.has(place) and any range: Range {
      range.place == place
        and is_reached(grid, hidden, range)
        and range.meets(requirement.threshold, requirement.range)
    }
  }
}

// Whether no choice of inner cells outside the kept rows is enough.
pub spec fn cannot_be_safe(grid: Grid, requirement: Requirement) -> Bool {
  every hidden: Set<Place> {
    if publishes_totals(grid, hidden) and publishes_rows(requirement.kept_rows, hidden) {
      not is_safe(grid, requirement, hidden)
    }
  }
}

// Whether the totals and the kept rows alone expose a sensitive cell.
pub fn is_exposed_by_totals(grid: Grid, requirement: Requirement) -> Bool {
  claim if result { cannot_be_safe(grid, requirement) }

  rest = grid.emptying(requirement.kept_rows) else grid
  proof ranges_survive_emptying(grid, rest, requirement.kept_rows)
  requirement.sensitive.any(place => not requirement.is_met_by(widest_range(rest, place)))
}

pub spec fn is_small_total(grid: Grid, place: Place, threshold: Count) -> Bool {
  grid.has_total(place) and 1 <= grid.at(place) < threshold
}

// Lets totals be hidden, and makes the small ones sensitive.
pub fn Requirement.include_totals(edit self, grid: Grid) {
  claim @may_hide_totals and @threshold == old @threshold and @range == old @range
  claim identical(@kept_rows, old @kept_rows)
  claim if cannot_be_safe(grid, old self) { cannot_be_safe(grid, self) }
  claim every place: Place {
    @sensitive.has(place)
      == ((old @sensitive).has(place) or is_small_total(grid, place, @threshold))
  }

  small = grid.totals().filter(total => 0 < grid.at(total) < @threshold)
  @sensitive.extend(small)
  @may_hide_totals = true
}

// Whether each small count would be protected if only the totals were published.
pub spec fn totals_leave_room(grid: Grid, threshold: Count, range: Count) -> Bool {
  every place: Place {
    if grid.has(place) and 1 <= grid.at(place) < threshold {
      widest_range(grid, place).meets(threshold, range)
    }
  }
}

// Whether there's a small count that no choice of inner cells outside the kept rows could protect.
pub spec fn has_unprotectable_count(
  grid: Grid,
  threshold: Count,
  range: Count,
  kept_rows: Set<Size>,
) -> Bool {
  any place: Place {
    grid.has(place) and 1 <= grid.at(place) < threshold and every hidden: Set<Place> {
      every found: Range {
        if publishes_totals(grid, hidden)
            and publishes_rows(kept_rows, hidden)
            and found.place == place
            and is_reached(grid, hidden, found) {
          not found.meets(threshold, range)
        }
      }
    }
  }
}

// Finds the first small count that the totals and the kept rows alone expose, and says how they do.
pub fn exposed_small_count(
  grid: Grid,
  threshold: Count,
  range: Count,
  kept_rows: Set<Size>,
) -> (Place, Exposure)? {
  claim if result is none {
    totals_leave_room(grid.emptying(kept_rows) else grid, threshold, range)
  } else {
    has_unprotectable_count(grid, threshold, range, kept_rows)
  }

  rest = grid.emptying(kept_rows) else grid
  proof ranges_survive_emptying(grid, rest, kept_rows)
  for row, counts in rest.counts {
    for column, count in counts {
      place = Place { row, column }
      if 0 < count < threshold
          and widest_range(rest, place).exposure(threshold, range) is some(exposure) {
        return (place, exposure)
      }
    }
  }

  none
}

pub type Audit {
  pub readonly method: Method,
  pub readonly hidden: Set<Place>,
  pub readonly hidden_sum: Int,
  pub readonly ranges: List<Range>,
  // sensitive cells that are published, or whose range falls short
  pub readonly exposed: Set<Place>,
}

pub fn Audit.of(grid: Grid, requirement: Requirement, method: Method, hidden: Set<Place>) -> Audit {
  claim identical(result.hidden, hidden)
  claim result.hidden_sum == hidden.keys().sum(place => grid.at(place))
  claim if result.passed() { is_safe(grid, requirement, hidden) }

  // It fails only for a sensitive cell that's published, or whose range was found to fall short.
  claim every place in result.exposed {
    requirement.sensitive.has(place)
      and if hidden.has(place) {
        any range in result.ranges {
          range.place == place and not range.meets(requirement.threshold, requirement.range)
        }
      }
  }

  ranges = possible_ranges(grid, hidden)
  enough = ranges.filter(range => requirement.is_met_by(range))
  exposed = requirement.sensitive.difference(Set.of(enough.map(range => range.place)))
  hidden_sum = hidden.keys().sum(place => grid.at(place))
  Audit { method, hidden, hidden_sum, ranges, exposed }
}

pub fn Audit.passed(self) -> Bool { @exposed.is_empty() }

// The result that passed and hides least. In a tie it's the first.
pub fn choose(audits: [Audit]) -> read Audit? {
  claim (result is none) == not audits.any(audit => audit.passed())
  claim if result is some(chosen) {
    chosen.passed() and any audit in audits { identical(audit, chosen) }
  }

  claim if result is some(chosen) {
    every other in audits {
      if other.passed() {
        chosen.hidden.size < other.hidden.size
          or chosen.hidden.size == other.hidden.size and chosen.hidden_sum <= other.hidden_sum
      }
    }
  }

  best = try audits.min_by(audit => (not audit.passed(), audit.hidden.size, audit.hidden_sum))
  if best.passed() { best } else { none }
}
