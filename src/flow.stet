// How far a hidden cell can move without changing anything that's published. That's a maximum flow
// from one of its ends back to the other, through the other hidden cells.
import ./blanks { Blanks }
import ./grid { Count, Place, max_count }
import ./nodes { Direction, crossing, way_back }

// What to add to each cell that changes.
pub type Shift = Map<Place, Int>

// Moves a hidden cell as far as it can go, but by no more than `limit`, and without moving `fixed`.
// The result has an entry for that cell even if it can't move. If anything bounds a cell, it can't
// rise by more than the grand total, so the default limit only stops one that's unbounded.
pub fn furthest_move(
  blanks: Blanks,
  place: Place,
  direction: Direction,
  limit: Count = max_count,
  fixed: Place? = none,
) -> Shift {
  way = way_back(blanks.grid, place, direction)
  wanted = if direction is :up { limit } else { min(limit, blanks.grid.at(place)) }
  var flow = Flow { blanks, place, fixed, source: way.from, sink: way.to, left: wanted }
  while flow.left > 0 and flow.distances() is some(distances) { flow.fill_paths(distances) }

  moved = wanted - flow.left
  flow.shift.retain((_, change) => change != 0)
  flow.shift[place] = if direction is :up { moved } else { -moved }
  flow.shift
}

// A maximum flow, by Dinic's algorithm. The graph library's goes over every hidden cell for each
// move, but this looks no further than its paths reach.
type Flow {
  blanks: read Blanks,
  place: Place,
  fixed: Place?,
  source: Size,
  sink: Size,
  left: Int,  // how much more is wanted
  shift: Shift = Map(),
}

const unreached = u32.max_value()

// How much more can go from a node to its neighbour.
fn Flow.room(self, from: Size, to: Size) -> Int {
  grid = @blanks.grid
  (cell, direction) = crossing(grid, from, to)
  if cell == @place or cell == @fixed { return 0 }
  if direction is :up { @left } else { grid.at(cell) + (@shift.get(cell) else 0) }
}

// How many steps from the sink the source is, and each node that's nearer. It's none if no path is
// left.
fn Flow.distances(self) -> List<u32>? {
  var distances = List.filled(@blanks.neighbours.size, unreached)
  distances[@sink] = 0
  var queue: List<Size> = [@sink], done = 0
  while done < queue.size {
    node = queue[done]
    done += 1
    for other in @blanks.neighbours[node] {
      if distances[other] != unreached or @room(other, node) == 0 { continue }
      distances[other] = distances[node] + 1
      if other == @source { return distances }
      queue.push(other)
    }
  }

  none
}

// Sends all that it can along the paths on which each step comes nearer to the sink.
fn Flow.fill_paths(edit self, distances: [u32]) {
  var used_up = List.filled(distances.size, u32(0))  // how many neighbours lead nowhere
  var path: List<Size> = [@source]
  while @left > 0 and path.last() is some(node) {
    if node == @sink {
      @send(path)
      path.truncate(1)
      continue
    }

    untried = @blanks.neighbours[node][used_up[node]..]
    nearer = distances[node] - 1
    if untried.find_where(next => distances[next] == nearer and @room(node, next) > 0) is some(at) {
      used_up[node] += u32(at)
      path.push(untried[at])
    } else {
      used_up[node] += u32(untried.size)
      _ = path.pop()
      if path.last() is some(previous) { used_up[previous] += 1 }
    }
  }
}

fn Flow.send(edit self, path: [Size]) {
  var amount = @left
  for at in 1..path.size { amount = min(amount, @room(path[at - 1], path[at])) }
  for at in 1..path.size {
    (cell, direction) = crossing(@blanks.grid, path[at - 1], path[at])
    @shift.get_or_insert(cell, 0) += if direction is :up { amount } else { -amount }
  }

  @left -= amount
}
