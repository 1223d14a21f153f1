// A cell can often make the same move in several ways, and the way that it has taken so far decides
// which cycle is cheapest. The cycles go by the graph library's way, since a release that's run
// again mustn't move a blank. That takes time for every hidden cell, so nothing else uses it.
import graph
import ./flow { Shift }
import ./grid { Count, Grid, Place, max_count }
import ./nodes { Direction, edge, node_count, way_back }

// Moves a hidden cell as far as it can go, but by no more than `limit`.
pub fn library_move(
  grid: Grid,
  hidden: Set<Place>,
  place: Place,
  direction: Direction,
  limit: Count,
) -> Shift {
  if limit == 0 { return Map.of_pairs([(place, 0)]) }

  // Edge n leads from an extra source node to node n, and is opened to limit a flow that starts
  // there. Then each hidden cell has an edge for going up, followed by one for going down.
  source = node_count(grid)
  var edges: List<(Int, Int)> = List.filled_by(source, node => (source, node))
  var capacities = List.filled(source, u32(0))
  for cell in hidden {
    up = edge(grid, cell, :up)
    edges.extend([(up.from, up.to), (up.to, up.from)])

    // No move is by more than max_count, so that is as good as no limit.
    capacities.extend(if cell == place { [0, 0] } else { [max_count, u32(grid.at(cell))] })
  }

  way = way_back(grid, place, direction)
  capacities[way.from] = u32(if direction is :up { limit } else { min(limit, grid.at(place)) })
  network = graph.Network.from_edges(source + 1, edges) else panic("over 2^29 cells are hidden")
  flow = network.max_flow(source, way.to, capacities)
  var shift = Map.of_pairs([(place, if direction is :up { flow.total } else { -flow.total })])
  for at in 0..hidden.size {
    change = Int(flow.edge_flows[source + 2 * at]) - flow.edge_flows[source + 2 * at + 1]
    if change != 0 { shift[hidden.key_at(at)] = change }
  }

  shift
}
