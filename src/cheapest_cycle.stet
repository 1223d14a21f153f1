// Finds a cycle through a cell, as a shortest path from one of its ends back to the other.
// nodes.stet explains the nodes. Cells that are already hidden cost nothing. Totals are chosen
// beforehand, so a cycle passes only through those that are hidden.
import ./blanks { Blanks }
import ./flow { Shift }
import ./grid { Grid, Place }
import ./nodes { Direction, across, crossing, node_count, way_back }

// The cycle has to move the cell by `amount`, on top of the move that `shift` has already made, and
// to stay out of the kept rows.
pub data Goal {
  place: Place,
  direction: Direction,
  amount: Int,
  shift: read Shift,
  kept_rows: read Set<Size>,
}

// The number of cells that have to be hidden, and then the sum of their counts.
type Cost = (Int, Int)

fn plus(a: Cost, b: Cost) -> Cost { (a.0 + b.0, a.1 + b.1) }

// The cheapest known way to a node. It comes from the node `previous`, through a cell that's hidden
// already or else through `to_hide`.
data Route { cost: Cost, previous: Size, to_hide: Place? = none }

// Returns the cells of the cheapest cycle that aren't hidden yet, from the end of the way back to
// its start. They're hidden in that order, and another could move a blank (see blanks.stet).
pub fn cells_to_hide(grid: Grid, blanks: Blanks, goal: Goal) -> Set<Place>? {
  claim if result is some(cells) {
    every cell in cells { grid.has(cell) and not goal.kept_rows.has(cell.row) }
  }

  if not goal.has_room(grid, goal.place, goal.direction) { return none }

  way = way_back(grid, goal.place, goal.direction)
  var search = Search {
    grid,
    blanks,
    goal,
    finish: way.to,
    last_step: try cheapest_last_step(grid, blanks, goal, way.to),
    routes: List.filled(node_count(grid), none),
  }

  search.run(way.from)
  var cells = Set<Place>(), node = way.to
  while node != way.from {
    route = try search.routes[node]
    if route.to_hide is some(cell) { cells.add(cell) }
    node = route.previous
  }

  cells
}

// The least that any step to `finish` costs. It's none if there's no such step.
fn cheapest_last_step(grid: Grid, blanks: Blanks, goal: Goal, finish: Size) -> Cost? {
  if blanks.neighbours[finish].any(node => goal.allows(grid, node, finish)) { return (0, 0) }

  var least: Int? = none
  others = try across(grid, finish)
  for node in others.first..others.end {
    count = grid.at(crossing(grid, node, finish).0)
    if least is some(known) and known <= count { continue }
    if goal.allows(grid, node, finish) { least = count }
  }

  (1, try least)
}

type Search {
  grid: read Grid,
  blanks: read Blanks,
  goal: read Goal,
  finish: Size,
  last_step: Cost,
  routes: List<Route?>,
  queue: Heap<(Cost, Size)> = Heap(),
}
  claim every found in @routes {
    if found is some(route) and route.to_hide is some(cell) {
      @grid.has(cell) and not @goal.kept_rows.has(cell.row)
    }
  }

// This is Dijkstra's algorithm, but going along a whole row or column is slow. So each round
// follows all the hidden cells first, and then tries to finish, which often rules out any other
// step.
fn Search.run(edit self, start: Size) {
  @routes[start] = Route { cost: (0, 0), previous: @finish }
  @queue.push(((0, 0), start), (a, b) => a < b)
  loop {
    reached = @follow_blanks()
    if reached.is_empty() { return }

    for (spent, node) in reached {
      others = across(@grid, node) else continue
      if others.has(@finish) { @hide_between(node, @finish, spent) }
    }

    for (spent, node) in reached {
      if not @could_win(plus(spent, (1, 0))) { break }
      others = across(@grid, node) else continue
      for next in others.first..others.end { @hide_between(node, next, spent) }
    }
  }
}

// Returns the queued nodes and all that hidden cells lead to, cheapest first, with their costs.
fn Search.follow_blanks(edit self) -> List<(Cost, Size)> {
  var reached = List<(Cost, Size)>()
  while @queue.pop((a, b) => a < b) is some((spent, node)) and @could_win(spent) {
    // A cheaper route was found after this was queued.
    if @routes[node]?.cost != spent { continue }

    reached.push((spent, node))
    for next in @blanks.neighbours[node] { @offer(next, Route { cost: spent, previous: node }) }
  }

  reached
}

// Whether a route that has cost this much before its last step could beat the best so far.
fn Search.could_win(self, spent: Cost) -> Bool {
  best = @routes[@finish] else return true
  plus(spent, @last_step) < best.cost
}

// If the cell is hidden already, this changes nothing, since it was tried for free.
inline fn Search.hide_between(edit self, node: Size, next: Size, spent: Cost) {
  proved require across(@grid, node) is some(others) and others.has(next)

  // Most nodes have a route that even a 0 can't beat, so the count needn't be looked up.
  if @routes[next] is some(known) and known.cost <= plus(spent, (1, 0)) { return }

  (cell, _) = crossing(@grid, node, next)
  @offer(next, Route { cost: plus(spent, (1, @grid.at(cell))), previous: node, to_hide: cell })
}

inline fn Search.offer(edit self, node: Size, route: Route) {
  proved require if route.to_hide is some(cell) {
    @grid.has(cell) and cell == crossing(@grid, route.previous, node).0
  }

  if @routes[node] is some(known) and known.cost <= route.cost { return }
  if node != @finish and not @could_win(route.cost) { return }
  if not @goal.allows(@grid, route.previous, node) { return }

  @routes[node] = route
  @queue.push((route.cost, node), (a, b) => a < b)
}

fn Goal.allows(self, grid: Grid, from: Size, to: Size) -> Bool {
  (cell, direction) = crossing(grid, from, to)
  cell != @place and @has_room(grid, cell, direction) and not @kept_rows.has(cell.row)
}

fn Goal.has_room(self, grid: Grid, cell: Place, direction: Direction) -> Bool {
  direction is :up or grid.at(cell) + (@shift.get(cell) else 0) >= @amount
}
