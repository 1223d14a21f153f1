// The hidden cells, both as a set and as edges between the nodes that nodes.stet explains.
import ./grid { Grid, Place }
import ./nodes { edge, node_count }

// The order of `cells` can move a blank, which a release that's run again mustn't do. The library's
// flow is given them in that order, and the cycles go by it to break ties between extra cells.
pub type Blanks {
  pub readonly grid: read Grid,
  pub readonly cells: Set<Place>,
  // for each node, the others that a hidden cell joins it to
  pub readonly neighbours: List<List<Size>>,
}

pub fn Blanks.new(grid: Grid, hidden: Set<Place>) -> Blanks {
  from grid
  claim every place: Place { result.cells.has(place) == hidden.has(place) }

  var blanks = Blanks { grid, cells: Set(), neighbours: List.filled(node_count(grid), []) }
  blanks.hide_all(hidden)
  blanks
}

// The cell goes last in the order.
pub fn Blanks.hide(edit self, cell: Place) {
  require not @cells.has(cell)

  @cells.add(cell)
  ends = edge(@grid, cell, :up)
  @neighbours[ends.from].push(ends.to)
  @neighbours[ends.to].push(ends.from)
}

// The last cell takes this one's place in the order.
pub fn Blanks.publish(edit self, cell: Place) {
  @cells.swap_remove(cell)
  ends = edge(@grid, cell, :up)
  @neighbours[ends.from].retain(node => node != ends.to)
  @neighbours[ends.to].retain(node => node != ends.from)
}

pub fn Blanks.hide_all(edit self, cells: Set<Place>) {
  claim every cell: Place {
    @cells.has(cell) == ((old @cells).has(cell) or cells.has(cell))
  }

  for cell in cells { @hide(cell) }
}

pub fn Blanks.publish_all(edit self, cells: Set<Place>) {
  claim every cell: Place {
    @cells.has(cell) == ((old @cells).has(cell) and not cells.has(cell))
  }

  for cell in cells { @publish(cell) }
}
