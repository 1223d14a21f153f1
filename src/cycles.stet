// The new method: protect each sensitive cell with cheap cycles that reuse the blanks so far. This
// only proposes cells to hide, and the audit decides whether they're enough.
//
// The order in which cells are protected and hidden can move a blank, so it mustn't change.
// blanks.stet says why.
import ./blanks { Blanks }
import ./cheapest_cycle { Goal }
import ./flow { Shift, furthest_move }
import ./grid { Grid, Place }
import ./library_flow { library_move }
import ./nodes { Direction }
import ./ranges { publishes_rows, publishes_totals }
import ./requirement { Request, Requirement }
import ./totals { extra_totals }
import ./unprotectable { Remainder }

// Returns all the cells to hide, including the sensitive ones.
pub fn cycles(grid: Grid, requirement: Requirement) -> Set<Place> {
  claim if not requirement.may_hide_totals and publishes_totals(grid, requirement.sensitive) {
    publishes_totals(grid, result)
  }

  claim if publishes_rows(requirement.request.kept_rows, requirement.sensitive)
      and not requirement.request.kept_rows.has(grid.height()) {
    publishes_rows(requirement.request.kept_rows, result)
  }

  sensitive = requirement.sensitive
  var hidden = copy sensitive
  if requirement.may_hide_totals { hidden.extend(extra_totals(grid, requirement)) }

  var plan = Plan { grid, blanks: Blanks(grid, hidden), request: requirement.request }
  remainder = Remainder(grid, requirement.request)
  protectable = sensitive.keys().filter(place => {
    requirement.may_hide_totals or remainder.exposure(place) is none
  })

  for place in protectable { plan.protect(place) }
  plan.publish_unneeded(plan.blanks.cells.difference(sensitive).keys(), protectable)
  plan.blanks.cells
}

type Plan { grid: read Grid, blanks: Blanks, request: read Request }

spec fn Plan.adds_no_total_or_kept_cell_to(self, earlier: Plan) -> Bool {
  identical(@grid, earlier.grid)
    and identical(@request, earlier.request)
    and every place in @blanks.cells {
      earlier.blanks.cells.has(place) or @grid.has(place) and not @request.kept_rows.has(place.row)
    }
}

// A cell's moves toward being protected.
data Spread {
  down: Shift,
  up: Shift,
  shortfall: Int,       // how much further it has to move
  down_shortfall: Int,  // how much of that may be downward
}

// A cell has to rise to the threshold. The rest of its range may lie in either direction.
fn Plan.spread(self, place: Place, fixed: Place? = none) -> Spread {
  rise = max(@request.threshold - @grid.at(place), 0)
  either_way = max(@request.range - rise, 0)
  down = furthest_move(@blanks, place, :down, limit: either_way, fixed: fixed)
  rest = either_way - down[place].abs()
  up = furthest_move(@blanks, place, :up, limit: rise + rest, fixed: fixed)
  shortfall = rise + rest - up[place]
  Spread { down, up, shortfall, down_shortfall: min(shortfall, rest) }
}

// Adds cycles until the cell is protected, each time the one that hides least for what it gains.
fn Plan.protect(edit self, place: Place) {
  claim @adds_no_total_or_kept_cell_to(old self)

  loop {
    spread = @spread(place)
    if spread.shortfall == 0 { return }

    candidates = @candidates(place, spread)
    best = candidates.min_by(cells => {
      invariant @adds_no_total_or_kept_cell_to(old self)

      @cost_per_gain(place, spread, cells)
    }) else panic("a cell that's short of its widest range has a cycle")

    @blanks.hide_all(best)
  }
}

// How many cells, and then what sum, `cells` would hide for each unit of shortfall that they cover.
// They're hidden just for the trial. They go last, so publishing them leaves the others in order.
fn Plan.cost_per_gain(edit self, place: Place, spread: Spread, cells: Set<Place>) -> (F64, F64) {
  claim every cell in @blanks.cells { (old @blanks.cells).has(cell) }

  @blanks.hide_all(cells)
  gain = F64(spread.shortfall - @spread(place).shortfall)
  @blanks.publish_all(cells)
  (F64(cells.size) / gain, F64(cells.keys().sum(cell => @grid.at(cell))) / gain)
}

// The cheapest cycle of all may be so narrow that many are needed. So this looks for one that
// covers the whole shortfall, then half of it, and so on down to 1.
fn Plan.candidates(self, place: Place, spread: Spread) -> List<Set<Place>> {
  claim every cells in result {
    publishes_totals(@grid, cells) and publishes_rows(@request.kept_rows, cells)
  }

  var found = List<Set<Place>>()
  for direction in Direction.all {
    var amount = if direction is :up { spread.shortfall } else { spread.down_shortfall }
    if amount == 0 { continue }

    moved = if direction is :up { spread.up[place] } else { -spread.down[place] }
    shift = library_move(@grid, @blanks.cells, place, direction, limit: moved)
    while amount > 0 {
      goal = Goal { place, direction, amount, shift, kept_rows: @request.kept_rows }
      if cheapest_cycle.cells_to_hide(@grid, @blanks, goal) is some(cells) {
        found.push_unique(cells)
      }

      amount /= 2
    }
  }

  found
}

// A later cycle can make an earlier one's cells unnecessary. This publishes each of `extras` that
// the protected cells can do without, largest first.
fn Plan.publish_unneeded(edit self, extras: [Place], protected: [Place]) {
  claim @adds_no_total_or_kept_cell_to(old self)

  var spreads = Map.of(protected, place => (place, @spread(place)))
  for extra in extras.sorted_by(cell => -@grid.at(cell)) {
    if @reroute(edit spreads, extra) { @blanks.publish(extra) }
  }
}

// Finds new moves for the cells whose moves used `extra`, and returns whether all of them are
// protected without it. Either way, each entry is still right while `extra` is hidden.
fn Plan.reroute(self, edit spreads: Map<Place, Spread>, extra: Place) -> Bool {
  for place, edit spread in spreads {
    if not spread.down.has(extra) and not spread.up.has(extra) { continue }
    detour = @spread(place, fixed: extra)
    if detour.shortfall > 0 { return false }
    spread = detour
  }

  true
}
