// Finds a cycle through a cell, as a shortest path from one of its ends back to the other.
// blanks.stet explains the nodes. Cells that are already hidden cost nothing. Totals are chosen
// beforehand, so a cycle passes only through those that are hidden.
import ./blanks { Direction, Shift, direction_across, ends, first_column_node, node_count }
import ./grid { Grid, Place }

// The cycle has to move the cell by `amount`, on top of the move that `shift` has already made, and
// to stay out of the kept rows.
pub data Goal {
  place: Place,
  direction: Direction,
  amount: Int,
  shift: read Shift,
  kept_rows: read Set<Size>,
}

// The number of cells that have to be hidden, and then the sum of their counts.
type Cost = (Int, Int)

// The cheapest known way to a node, which comes from the node `previous` through `cell`.
data Route { cost: Cost, previous: Int, cell: Place }

// Returns the cells of the cheapest cycle that aren't hidden yet.
pub fn cells_to_hide(grid: Grid, hidden: Set<Place>, goal: Goal) -> Set<Place>? {
  require hidden.has(goal.place)
  claim if result is some(cells) {
    every cell in cells { grid.has(cell) and not goal.kept_rows.has(cell.row) }
  }

  if not goal.has_room(grid, goal.place, goal.direction) { return none }

  (finish, start) = ends(grid, goal.place, goal.direction)
  routes = search(grid, hidden, goal)
  var cells = Set<Place>(), node = finish
  while node != start {
    route = try routes[node]
    if not hidden.has(route.cell) { cells.add(route.cell) }
    node = route.previous
  }

  cells
}

// This is Dijkstra's algorithm.
fn search(grid: Grid, hidden: Set<Place>, goal: Goal) -> List<Route?> {
  claim every found in result {
    if found is some(route) {
      hidden.has(route.cell)
        or route.cell == goal.place
        or grid.has(route.cell) and not goal.kept_rows.has(route.cell.row)
    }
  }

  (finish, start) = ends(grid, goal.place, goal.direction)
  var routes: List<Route?> = List.filled(node_count(grid), none)
  routes[start] = Route { cost: (0, 0), previous: finish, cell: goal.place }
  var queue = Heap<(Cost, Int)>()
  queue.push(((0, 0), start), (a, b) => a < b)

  while queue.pop((a, b) => a < b) is some((spent, node)) and node != finish {
    if routes[node]?.cost != spent { continue }  // A cheaper route was found after this was queued.

    is_row = node < first_column_node(grid)
    for across in 0..=(if is_row { grid.width() } else { grid.height() }) {
      // Most nodes have a route that even a free cell can't beat, so the cell needn't be looked up.
      next = if is_row { first_column_node(grid) + across } else { across }
      if routes[next] is some(known) and known.cost <= spent { continue }

      cell = if is_row {
        Place { row: node, column: across }
      } else {
        Place { row: across, column: node - first_column_node(grid) }
      }

      if not grid.has(cell) and not hidden.has(cell) { continue }

      direction = direction_across(grid, cell, is_from_row: is_row)
      if cell == goal.place or not goal.has_room(grid, cell, direction) { continue }

      cost = if hidden.has(cell) { spent } else { (spent.0 + 1, spent.1 + grid.at(cell)) }
      if routes[next] is some(known) and known.cost <= cost { continue }
      if goal.kept_rows.has(cell.row) { continue }

      routes[next] = Route { cost, previous: node, cell }
      queue.push((cost, next), (a, b) => a < b)
    }
  }

  routes
}

fn Goal.has_room(self, grid: Grid, cell: Place, direction: Direction) -> Bool {
  direction is :up or grid.at(cell) + (@shift.get(cell) else 0) >= @amount
}
