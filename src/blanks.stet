// How far hidden cells can move without changing anything that's published.
//
// Think of each row and each column as a node. Going from a row to a column raises the cell where
// they cross, and going from a column to a row lowers it. Around a cycle, every node gains what it
// loses, so the totals stay the same. The furthest that a cell can move is then a maximum flow from
// one of its ends back to the other, through the other hidden cells.
//
// The row and the column of totals are nodes too. A row's or a column's total has to rise when its
// cells do, so its edges run the other way. The grand total's run as an inner cell's do.
import ./grid { Count, Grid, Place, max_count }

pub type Direction = up | down

// What to add to each cell that changes.
pub type Shift = Map<Place, Int>

// Rows are numbered first, and then columns.
pub fn first_column_node(grid: Grid) -> Size { grid.height() + 1 }
pub fn node_count(grid: Grid) -> Size { first_column_node(grid) + grid.width() + 1 }

// Which way a cell moves when a cycle crosses it, from its row or else from its column.
pub fn direction_across(grid: Grid, place: Place, is_from_row: Bool) -> Direction {
  is_reversed = (place.row == grid.height()) != (place.column == grid.width())
  if is_from_row != is_reversed { :up } else { :down }
}

// The nodes that moving a cell leads from and to.
pub fn ends(grid: Grid, place: Place, direction: Direction) -> (Int, Int) {
  column_node = first_column_node(grid) + place.column
  if direction == direction_across(grid, place, is_from_row: true) {
    (place.row, column_node)
  } else {
    (column_node, place.row)
  }
}

// The cell between two nodes, and which way it moves on the way from the first to the second.
pub fn crossing(grid: Grid, from: Size, to: Size) -> (Place, Direction) {
  cell = Place { row: min(from, to), column: max(from, to) - first_column_node(grid) }
  (cell, direction_across(grid, cell, is_from_row: from < to))
}

// For each node, the others that a hidden cell joins it to.
pub type Blanks { grid: read Grid, pub readonly neighbours: List<List<Size>> }

pub fn Blanks.new(grid: Grid, hidden: Set<Place>) -> Blanks {
  from grid

  var blanks = Blanks { grid, neighbours: List.filled(node_count(grid), []) }
  for cell in hidden { blanks.hide(cell) }
  blanks
}

pub fn Blanks.hide(edit self, cell: Place) {
  (one, other) = ends(@grid, cell, :up)
  @neighbours[one].push(other)
  @neighbours[other].push(one)
}

pub fn Blanks.publish(edit self, cell: Place) {
  (one, other) = ends(@grid, cell, :up)
  @neighbours[one].retain(node => node != other)
  @neighbours[other].retain(node => node != one)
}

// Moves a hidden cell as far as it can go, but by no more than `limit`, and without moving `fixed`.
// The result has an entry for that cell even if it can't move. If anything bounds a cell, it can't
// rise by more than the grand total, so the default limit only stops one that's unbounded.
pub fn Blanks.move(
  self,
  place: Place,
  direction: Direction,
  limit: Count = max_count,
  fixed: Place? = none,
) -> Shift {
  (sink, source) = ends(@grid, place, direction)
  wanted = if direction is :up { limit } else { min(limit, @grid.at(place)) }
  var flow = Flow { blanks: self, place, fixed, source, sink, left: wanted }
  while flow.left > 0 and flow.distances() is some(distances) { flow.fill_paths(distances) }

  moved = wanted - flow.left
  flow.shift.retain((_, change) => change != 0)
  flow.shift[place] = if direction is :up { moved } else { -moved }
  flow.shift
}

// A maximum flow, by Dinic's algorithm. The graph library's goes over every hidden cell for each
// move, but this looks no further than its paths reach.
type Flow {
  blanks: read Blanks,
  place: Place,
  fixed: Place?,
  source: Size,
  sink: Size,
  left: Int,  // how much more is wanted
  shift: Shift = Map(),
}

const unreached = u32.max_value()

// How much more can go from a node to its neighbour.
fn Flow.room(self, from: Size, to: Size) -> Int {
  grid = @blanks.grid
  (cell, direction) = crossing(grid, from, to)
  if cell == @place or cell == @fixed { return 0 }
  if direction is :up { @left } else { grid.at(cell) + (@shift.get(cell) else 0) }
}

// How many steps from the sink the source is, and each node that's nearer. It's none if no path is
// left.
fn Flow.distances(self) -> List<u32>? {
  var distances = List.filled(@blanks.neighbours.size, unreached)
  distances[@sink] = 0
  var queue: List<Size> = [@sink], done = 0
  while done < queue.size {
    node = queue[done]
    done += 1
    for other in @blanks.neighbours[node] {
      if distances[other] != unreached or @room(other, node) == 0 { continue }
      distances[other] = distances[node] + 1
      if other == @source { return distances }
      queue.push(other)
    }
  }

  none
}

// Sends all that it can along the paths on which each step comes nearer to the sink.
fn Flow.fill_paths(edit self, distances: [u32]) {
  var used_up = List.filled(distances.size, u32(0))  // how many neighbours lead nowhere
  var path: List<Size> = [@source]
  while @left > 0 and path.last() is some(node) {
    if node == @sink {
      @send(path)
      path.truncate(1)
      continue
    }

    untried = @blanks.neighbours[node][used_up[node]..]
    nearer = distances[node] - 1
    if untried.find_where(next => distances[next] == nearer and @room(node, next) > 0) is some(at) {
      used_up[node] += u32(at)
      path.push(untried[at])
    } else {
      used_up[node] += u32(untried.size)
      _ = path.pop()
      if path.last() is some(previous) { used_up[previous] += 1 }
    }
  }
}

fn Flow.send(edit self, path: [Size]) {
  var amount = @left
  for at in 1..path.size { amount = min(amount, @room(path[at - 1], path[at])) }
  for at in 1..path.size {
    (cell, direction) = crossing(@blanks.grid, path[at - 1], path[at])
    @shift.get_or_insert(cell, 0) += if direction is :up { amount } else { -amount }
  }

  @left -= amount
}
