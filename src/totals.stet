// Chooses the extra totals that the cycles hide. Readers value a total more than any number of
// inner cells, so each choice is judged as if every inner cell outside the kept rows were hidden.
import ./grid { Grid, Place }
import ./margins { Margins }
import ./requirement { Requirement }
import ./unprotectable { Remainder }

// Returns the totals to hide besides the sensitive ones.
pub fn extra_totals(grid: Grid, requirement: Requirement) -> List<Place> {
  claim every total in result {
    total == grid.corner() or not requirement.request.kept_rows.has(total.row)
  }

  remainder = Remainder(grid, requirement.request)
  var search = Search {
    grid,
    rest: remainder.grid(),
    requirement,
    settled: grid.totals().filter(total => requirement.sensitive.has(total)),
    candidates: grid.totals()
      .filter(total => total != grid.corner() and not requirement.sensitive.has(total))
      .filter(total => not requirement.request.kept_rows.has(total.row))
      .sorted_by(total => grid.at(total)),
    at_risk: requirement.sensitive.keys(),
  }

  search.at_risk = search.exposed(search.hiding([]))

  // The grand total is the last resort.
  if search.protects(search.hiding(search.candidates), search.at_risk) { return search.fewest() }

  search.settled.push(grid.corner())
  search.fewest() + [grid.corner()]
}

type Search {
  grid: read Grid,
  rest: read Grid,  // what's left once the kept rows are subtracted
  requirement: read Requirement,
  settled: List<Place>,     // totals that are hidden whatever is chosen
  candidates: List<Place>,  // totals to choose from, smallest first and then in reading order
  at_risk: List<Place>,     // the sensitive cells that may need them
}

// A kept row adds nothing to a small total, or it would have a sensitive count. So subtracting it
// changes no sensitive cell's range.
fn Search.hiding(self, chosen: [Place]) -> Margins { Margins(@rest, @settled + chosen) }

fn Search.exposed(self, margins: Margins) -> List<Place> {
  @at_risk.filter(place => not @requirement.is_met_by(margins.range(place)))
}

fn Search.protects(self, margins: Margins, cells: [Place]) -> Bool {
  cells.all(place => @requirement.is_met_by(margins.range(place)))
}

fn Search.fewest(self) -> List<Place> {
  claim every total in result { @candidates.has(total) }

  if @completed([]) is some(chosen) { return chosen }

  // Large totals give the most room, so publishing the small ones first tends to leave the fewest.
  // But where either rows or columns would do, the other order finds the smaller of the two.
  found = [@candidates, @candidates.reversed()].map(order => @needed(@shrunk(@needed(order))))
  found.min_by(chosen => (chosen.size, chosen.sum(total => @grid.at(total))))
    else panic("both orders have a result")
}

// Returns `chosen` if that's enough, or else adds the smallest total that makes it so, if one does.
fn Search.completed(self, chosen: [Place]) -> List<Place>? {
  claim if result is some(totals) {
    every total in totals { chosen.has(total) or @candidates.has(total) }
  }

  var margins = @hiding(chosen)
  exposed = @exposed(margins)
  if exposed.is_empty() { return chosen }

  for total in @candidates {
    if margins.hidden.has(total) { continue }
    margins.hide(total)
    if @protects(margins, exposed) { return chosen + [total] }
    margins.publish(total)
  }

  none
}

// Publishes each of `enough` in turn, unless that would expose a cell. Returns those that are left.
fn Search.needed(self, enough: [Place]) -> List<Place> {
  claim every total in result { enough.has(total) }

  var margins = @hiding(enough)
  for total in enough {
    margins.publish(total)
    if not @protects(margins, @at_risk) { margins.hide(total) }
  }

  enough.filter(total => margins.hidden.has(total))
}

// Swaps each of `enough` for the smallest total that can take its place, largest first.
fn Search.shrunk(self, enough: [Place]) -> List<Place> {
  claim every total in result { enough.has(total) or @candidates.has(total) }

  var chosen = copy enough
  for total in enough.sorted_by(each => -@grid.at(each)) {
    chosen = @completed(chosen.filter(other => other != total))
      else panic("a total can take its own place")
  }

  chosen
}
