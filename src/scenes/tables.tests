// The tables and helpers that the scenes share.
import ../grid { Grid, Place }

pub const commuters: Str = embed "../../examples/commuters.csv"

pub const west_coast: Str = embed "../../examples/west_coast.csv"

pub const haast =
  "Area,Bus,Bicycle,Walk,Total\nHaast,2,3,40,45\nHokitika,20,30,50,100\nTotal,22,33,90,145\n"

pub const three_areas =
  "Area,Bus,Bicycle,Total\nHaast,3,40,43\nHokitika,20,30,50\nGreymouth,200,300,500\n"
    + "Total,223,370,593\n"

// The table as CSV, with an S for each hidden cell. Its rows are labelled r0, r1 and so on.
pub fn written(grid: Grid, hidden: Set<Place>) -> Text {
  var text = "{",c".repeat(grid.width())},Total\n"
  for row in 0..=grid.height() {
    text.add(if row < grid.height() { "r{row}" } else { "Total" })
    for column in 0..=grid.width() {
      place = Place { row, column }
      text.add(if hidden.has(place) { ",S" } else { ",{grid.at(place)}" })
    }

    text.add("\n")
  }

  text
}

// The options that keep these rows of a `written` table.
pub fn keeping(rows: Set<Size>) -> Text { rows.map(row => "--keep-row r{row}").join(" ") }

pub fn blanks_in(output: Str, among: [Place]) -> Set<Place> {
  fields = output.lines().map(line => line.split(',').list())
  Set.of(among.filter(place => fields[place.row + 1][place.column + 1] == "S"))
}
