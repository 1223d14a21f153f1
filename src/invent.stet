// Makes up tables of people by area and group, to try the methods on.
import random
import ./grid { Count, Grid }

// No count is above 400, so the totals of this many cells fit in a Count.
pub const max_cells = 10_000_000

// Returns the fields of a table. The same seed always gives the same table.
pub fn invented_table(rows: Size, columns: Size, seed: Int) -> List<List<Text>> {
  require rows >= 1 and columns >= 1 and rows <= max_cells / columns

  grid = invented_grid(rows, columns, seed)
  groups = List.filled_by(columns, column => "Group {column + 1}")
  var fields: List<List<Text>> = [line("Area", groups, "Total")]
  for row, counts in grid.counts {
    fields.push(line("Area {row + 1}", counts, grid.row_totals[row]))
  }

  fields.push(line("Total", grid.column_totals, grid.grand_total))
  fields
}

// Areas and groups differ in size, so small counts gather in small areas and rare groups.
fn invented_grid(rows: Size, columns: Size, seed: Int) -> Grid {
  var rng = random.new(seed)
  areas = List.filled_by(rows, _ => rng.between(3, 20))
  groups = List.filled_by(columns, _ => rng.between(3, 20))
  Grid.of(areas.map(area => groups.map(group => Count(rng.between(0, area * group)))))
}

fn line<T: Shown>(label: Str, cells: [T], total: T) -> List<Text> {
  var fields: List<Text> = [label]
  for cell in cells { fields.push("{cell}") }
  fields.push("{total}")
  fields
}
