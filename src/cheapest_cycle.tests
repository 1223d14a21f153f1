import random
import ./flow { furthest_move }
import ./grid { Count }
import ./nodes { Ends, edge }
import ./samples { places, random_grid, random_kept_rows }

// Plain Dijkstra, which tries every cell of each row and column that it reaches.
fn plain_cells_to_hide(grid: Grid, hidden: Set<Place>, goal: Goal) -> Set<Place>? {
  can_move = Map.of(places(grid) + grid.totals(), cell => {
    (cell, grid.at(cell) + (goal.shift.get(cell) else 0) >= goal.amount)
  })

  if goal.direction is :down and not can_move[goal.place] { return none }

  own = edge(grid, goal.place, goal.direction)
  (start, finish) = (own.to, own.from)
  var costs = Map.of_pairs([(start, (0, 0))]), cells = Map.of_pairs([(start, Set<Place>())])
  var done = Set<Int>()
  loop {
    node = try costs.keys().filter(each => not done.has(each)).min_by(each => (costs[each], each))
    if node == finish { return cells[node] }

    done.add(node)
    for cell, can_fall in can_move {
      for direction in Direction.all {
        Ends { from, to } = edge(grid, cell, direction)
        if from != node or cell == goal.place or goal.kept_rows.has(cell.row) { continue }
        if direction is :down and not can_fall { continue }
        if not hidden.has(cell) and not grid.has(cell) { continue }

        added = Set.of([cell]).difference(hidden)
        cost = (costs[node].0 + added.size, costs[node].1 + added.size * grid.at(cell))
        if costs.get(to) is some(known) and known <= cost { continue }
        costs[to] = cost
        cells[to] = cells[node].union(added)
      }
    }
  }
}

// The order matters too, since it's the order in which the library's flow is given the cells.
test "the search finds the plain one's cycle, even in a tie" (seed: u32) {
  var rng = random.new(seed)
  grid = random_grid(edit rng, max_side: 7, largest: each(2, 12))
  hidden = Set.of(
    rng.sample(places(grid), rng.between(1, 14)) + rng.sample(grid.totals(), rng.between(0, 3))
  )
  kept_rows = random_kept_rows(edit rng, grid, hidden)
  blanks = Blanks(grid, hidden)
  for place in hidden {
    for direction in Direction.all {
      shift = furthest_move(blanks, place, direction, limit: Count(rng.between(0, 3)))
      goal = Goal { place, direction, amount: rng.between(1, 4), shift, kept_rows }
      expect cells_to_hide(grid, blanks, goal)?.keys()
        == plain_cells_to_hide(grid, hidden, goal)?.keys().reversed()
    }
  }
}
