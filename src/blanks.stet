// How far hidden cells can move without changing anything that's published.
//
// Think of each row and each column as a node. Going from a row to a column raises the cell where
// they cross, and going from a column to a row lowers it. Around a cycle, every node gains what it
// loses, so the totals stay the same. The furthest that a cell can move is then a maximum flow from
// one of its ends back to the other, through the other hidden cells.
//
// The row and the column of totals are nodes too. A row's or a column's total has to rise when its
// cells do, so its edges run the other way. The grand total's run as an inner cell's do.
import graph
import ./grid { Count, Grid, Place, max_count }

pub type Direction = up | down

// What to add to each cell that changes.
pub type Shift = Map<Place, Int>

// Rows are numbered first, and then columns.
pub fn first_column_node(grid: Grid) -> Size { grid.height() + 1 }
pub fn node_count(grid: Grid) -> Size { first_column_node(grid) + grid.width() + 1 }

// Which way a cell moves when a cycle crosses it, from its row or else from its column.
pub fn direction_across(grid: Grid, place: Place, is_from_row: Bool) -> Direction {
  is_reversed = (place.row == grid.height()) != (place.column == grid.width())
  if is_from_row != is_reversed { :up } else { :down }
}

// The nodes that moving a cell leads from and to.
pub fn ends(grid: Grid, place: Place, direction: Direction) -> (Int, Int) {
  column_node = first_column_node(grid) + place.column
  if direction == direction_across(grid, place, is_from_row: true) {
    (place.row, column_node)
  } else {
    (column_node, place.row)
  }
}

// Each hidden cell has an edge for going up, followed by one for going down. Before those, edge n
// leads from an extra source node to node n, and is opened to limit a flow that starts there.
pub type Blanks {
  grid: read Grid,
  up_edges: Map<Place, Size>,
  network: graph.Network,
  capacities: List<u32>,
  source: Size,
}

pub fn Blanks.new(grid: Grid, hidden: Set<Place>) -> Blanks {
  from grid

  source = node_count(grid)
  var edges: List<(Int, Int)> = List.filled_by(source, node => (source, node))
  var capacities = List.filled(source, u32(0))
  var up_edges = Map<Place, Size>()
  for place in hidden {
    up_edges[place] = edges.size
    edges.extend([ends(grid, place, :up), ends(grid, place, :down)])

    // No move is by more than max_count, so that is as good as no limit.
    capacities.extend([max_count, u32(grid.at(place))])
  }

  network = graph.Network.from_edges(source + 1, edges) else panic("over 2^29 cells are hidden")
  Blanks { grid, up_edges, network, capacities, source }
}

// Moves a hidden cell as far as it can go, but by no more than `limit`. The result has an entry for
// that cell even if it can't move. If anything bounds a cell, it can't rise by more than the grand
// total, so the default limit only stops one that's unbounded.
pub fn Blanks.move(self, place: Place, direction: Direction, limit: Count = max_count) -> Shift {
  (from, to) = ends(@grid, place, direction)
  own_edge = @up_edges.get(place) else panic("only a hidden cell can move")
  var capacities = copy @capacities
  capacities[own_edge] = 0
  capacities[own_edge + 1] = 0
  capacities[to] = u32(if direction is :up { limit } else { min(limit, @grid.at(place)) })

  flow = @network.max_flow(@source, from, capacities)
  var shift = Map.of_pairs([(place, if direction is :up { flow.total } else { -flow.total })])
  for other, edge in @up_edges {
    change = Int(flow.edge_flows[edge]) - flow.edge_flows[edge + 1]
    if change != 0 { shift[other] = change }
  }

  shift
}
