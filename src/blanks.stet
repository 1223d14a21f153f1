// How far hidden cells can move without changing any total.
//
// Think of each row and each column as a node. Going from a row to a column raises the cell where
// they cross, and going from a column to a row lowers it. Around a cycle, every node gains what it
// loses, so the totals stay the same. The furthest that a cell can move is then a maximum flow from
// one of its ends back to the other, through the other hidden cells.
import graph
import ./grid { Count, Grid, Place, max_count }

pub type Direction = up | down

// What to add to each cell that changes.
pub type Shift = Map<Place, Int>

// The nodes that moving a cell leads from and to. Rows are numbered first, and then columns.
pub fn ends(grid: Grid, place: Place, direction: Direction) -> (Int, Int) {
  column_node = grid.height() + place.column
  match direction {
    :up => (place.row, column_node)
    :down => (column_node, place.row)
  }
}

// Each hidden cell has an edge for going up, followed by one for going down. Before those, edge n
// leads from an extra source node to node n, and is opened to limit a flow that starts there.
pub type Blanks {
  grid: read Grid,
  up_edges: Map<Place, Size>,
  network: graph.Network,
  capacities: List<u32>,
  source: Size,
}

pub fn Blanks.new(grid: Grid, hidden: Set<Place>) -> Blanks {
  from grid

  source = grid.height() + grid.width()
  var edges = List.filled_by(source, node => (source, node))
  var capacities = List.filled(source, u32(0))
  var up_edges = Map<Place, Size>()
  for place in hidden {
    up_edges[place] = edges.size
    edges.extend([ends(grid, place, :up), ends(grid, place, :down)])

    // No cell can exceed the grand total, so max_count is as good as no limit.
    capacities.extend([max_count, u32(grid.at(place))])
  }

  network = graph.Network.from_edges(source + 1, edges) else panic("over 2^29 cells are hidden")
  Blanks { grid, up_edges, network, capacities, source }
}

// Moves a hidden cell as far as it can go, but by no more than `limit`. The result has an entry for
// that cell even if it can't move.
pub fn Blanks.move(self, place: Place, direction: Direction, limit: Count = max_count) -> Shift {
  (from, to) = ends(@grid, place, direction)
  own_edge = @up_edges.get(place) else panic("only a hidden cell can move")
  var capacities = copy @capacities
  capacities[own_edge] = 0
  capacities[own_edge + 1] = 0
  capacities[to] = u32(if direction is :up { limit } else { min(limit, @grid.at(place)) })

  flow = @network.max_flow(@source, from, capacities)
  var shift = Map.of_pairs([(place, if direction is :up { flow.total } else { -flow.total })])
  for other, edge in @up_edges {
    change = Int(flow.edge_flows[edge]) - flow.edge_flows[edge + 1]
    if change != 0 { shift[other] = change }
  }

  shift
}
