// Judges each method's hidden cells, and chooses between the methods.
import ./grid { Grid, Place }
import ./ranges { Range, possible_ranges }
import ./requirement { Requirement, is_safe }

pub type Method = cycles | rectangles

pub type Audit {
  pub readonly method: Method,
  pub readonly hidden: Set<Place>,
  pub readonly hidden_sum: Int,
  pub readonly ranges: List<Range>,
  // sensitive cells that are published, or whose range falls short
  pub readonly exposed: Set<Place>,
}

pub fn Audit.of(grid: Grid, requirement: Requirement, method: Method, hidden: Set<Place>) -> Audit {
  claim identical(result.hidden, hidden)
  claim result.hidden_sum == hidden.keys().sum(place => grid.at(place))
  claim if result.passed() { is_safe(grid, requirement, hidden) }

  // It fails only for a sensitive cell that's published, or whose range was found to fall short.
  claim every place in result.exposed {
    requirement.sensitive.has(place)
      and if hidden.has(place) {
        any range in result.ranges {
          range.place == place
            and not range.meets(requirement.request.threshold, requirement.request.range)
        }
      }
  }

  ranges = possible_ranges(grid, hidden)
  enough = ranges.filter(range => requirement.is_met_by(range))
  exposed = requirement.sensitive.difference(Set.of(enough.map(range => range.place)))
  hidden_sum = hidden.keys().sum(place => grid.at(place))
  Audit { method, hidden, hidden_sum, ranges, exposed }
}

pub fn Audit.passed(self) -> Bool { @exposed.is_empty() }

// The result that passed and hides least. In a tie it's the first.
pub fn choose(audits: [Audit]) -> read Audit? {
  claim (result is none) == not audits.any(audit => audit.passed())
  claim if result is some(chosen) {
    chosen.passed() and any audit in audits { identical(audit, chosen) }
  }

  claim if result is some(chosen) {
    every other in audits {
      if other.passed() {
        chosen.hidden.size < other.hidden.size
          or chosen.hidden.size == other.hidden.size and chosen.hidden_sum <= other.hidden_sum
      }
    }
  }

  best = try audits.min_by(audit => (not audit.passed(), audit.hidden.size, audit.hidden_sum))
  if best.passed() { best } else { none }
}
