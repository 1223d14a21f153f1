// The hidden cells, as edges between the nodes that nodes.stet explains.
import ./grid { Grid, Place }
import ./nodes { edge, node_count }

// For each node, the others that a hidden cell joins it to.
pub type Blanks { pub readonly grid: read Grid, pub readonly neighbours: List<List<Size>> }

pub fn Blanks.new(grid: Grid, hidden: Set<Place>) -> Blanks {
  from grid

  var blanks = Blanks { grid, neighbours: List.filled(node_count(grid), []) }
  for cell in hidden { blanks.hide(cell) }
  blanks
}

pub fn Blanks.hide(edit self, cell: Place) {
  ends = edge(@grid, cell, :up)
  @neighbours[ends.from].push(ends.to)
  @neighbours[ends.to].push(ends.from)
}

pub fn Blanks.publish(edit self, cell: Place) {
  ends = edge(@grid, cell, :up)
  @neighbours[ends.from].retain(node => node != ends.to)
  @neighbours[ends.to].retain(node => node != ends.from)
}
