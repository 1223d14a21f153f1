// A table as its CSV file has it: labels in the first row and column, and totals in the last.
import csv
import system
import ./grid { Count, Grid, Place, max_count }

// The fields are kept as they were written, so that they can be published unchanged.
pub type Sheet { pub readonly fields: List<List<Text>>, pub readonly grid: Grid }
  claim @fields.size == @grid.height() + 2
  claim every line in @fields { line.size == @grid.width() + 2 }
  // The numbers that are audited are the ones that the fields spell.
  claim spells_grid(@fields, @grid)

spec fn spells_grid(fields: [List<Text>], grid: Grid) -> Bool {
  fields.size == grid.height() + 2
    and spells_row(fields[fields.size - 1], grid.column_totals, grid.grand_total)
    and every row, counts in grid.counts {
      spells_row(fields[row + 1], counts, grid.row_totals[row])
    }
}

spec fn spells_row(line: [Text], counts: [Count], total: Count) -> Bool {
  line.size == counts.size + 2
    and spells(line[line.size - 1], total)
    and every column, count in counts { spells(line[column + 1], count) }
}

spec fn spells(field: [u8], count: Count) -> Bool { field.trim().parse_digits(10) == count }

// Whether a reader of CSV finds just these fields in `text`.
pub spec fn is_csv_of(text: [u8], fields: [List<Text>]) -> Bool {
  body = csv.without_bom(text, true)
  csv.is_table(body, ',', system.no_limit) and csv.has_same_cells(fields, csv.table_of(body, ','))
}

pub data InvalidTable { reason: Text }

pub fn Sheet.parse(text: Str) -> Sheet {
  claim if succeeds { is_csv_of(text, result.fields) }

  fields = csv.rows(text, ',') catch e { fail InvalidTable { reason: "{e}" } }
  check_shape(fields)
  Sheet { grid: read_grid(fields), fields }
}

fn check_shape(fields: [List<Text>]) {
  if fields.size < 3 or fields[0].size < 3 {
    fail InvalidTable { reason: "a table needs labels, counts and totals, both across and down" }
  }

  width = fields[0].size
  if fields.first_where(line => line.size != width) is some(line) {
    found = line.size.with_noun("field", "fields")
    fail InvalidTable { reason: "row \"{line[0]}\" has {found}, but the header has {width}" }
  }
}

fn read_grid(fields: [List<Text>]) -> Grid {
  proved require every line in fields { line.size >= 2 }
  claim if succeeds { spells_grid(fields, result) }

  header = fields[0]
  var counts = List<List<Count>>(), row_totals = List<Count>()
  for line in fields[1..fields.size - 1] {
    (row, total) = read_row(header, line)
    counts.push(row)
    row_totals.push(total)
  }

  (column_totals, grand_total) = read_row(header, fields[fields.size - 1])
  Grid.with_totals(counts, row_totals, column_totals, grand_total) catch wrong {
    reason = match wrong {
      :row(row) => "row \"{fields[row + 1][0]}\" doesn't add up to the total in the last column"
      :column(column) =>
        "column \"{header[column + 1]}\" doesn't add up to the total in the last row"
      :grand => "the totals don't add up to the grand total"
    }

    fail InvalidTable { reason }
  }
}

// Returns a row's counts and its total.
fn read_row(header: [Text], line: [Text]) -> (List<Count>, Count) {
  claim if succeeds and line.size >= 2 { spells_row(line, result.0, result.1) }

  last = line.size - 1
  var counts = List<Count>()
  for at in 1..last { counts.push(read_count(header, line, at)) }
  (counts, read_count(header, line, last))
}

fn read_count(header: [Text], line: [Text], at: Size) -> Count {
  claim if succeeds { spells(line[at], result) }

  if line[at].trim().parse_digits(10) is some(number) and Count.of(number) is some(count) {
    return count
  }

  cell = "row \"{line[0]}\", column \"{header[at]}\""
  fail InvalidTable { reason: "{cell} isn't a whole number from 0 to {max_count}" }
}

// The labels of a cell's row and column.
pub fn Sheet.labels(self, place: Place) -> (Str, Str) {
  (@fields[place.row + 1][0], @fields[0][place.column + 1])
}

// Every hidden cell gets the same mark, so that it doesn't show which ones are sensitive.
const suppressed = "S"

// Whether `shown` has an S for each hidden cell, and is the original everywhere else.
pub spec fn Sheet.is_shown_as(self, shown: [List<Text>], hidden: Set<Place>) -> Bool {
  shown.size == @fields.size and every row, line in @fields {
    shown[row].size == line.size and every column, original in line {
      if row > 0 and column > 0 and hidden.has(Place { row: row - 1, column: column - 1 }) {
        shown[row][column] == "S"
      } else {
        shown[row][column] == original
      }
    }
  }
}

pub fn Sheet.hiding(self, hidden: Set<Place>) -> List<List<Text>> {
  claim @is_shown_as(result, hidden)

  List.filled_by(@fields.size, row => {
    List.filled_by(@fields[row].size, column => @shown_field(hidden, row, column))
  })
}

fn Sheet.shown_field(self, hidden: Set<Place>, row: Size, column: Size) -> Text {
  if row > 0 and column > 0 and hidden.has(Place { row: row - 1, column: column - 1 }) {
    return suppressed
  }

  @fields[row][column]
}

pub fn to_csv(fields: [List<Text>]) -> Text {
  // Every field reads back as it was.
  claim if every line in fields { line.size > 0 } { is_csv_of(result, fields) }

  // `for_people` would change a label such as "+65".
  var writer = csv.Writer.for_programs(',', line_ending: :lf)
  for at, line in fields {
    invariant if csv.has_valid_row_sizes(fields) {
      csv.is_written_table(writer.pending_text(), fields[..at], ',', false)
    }

    spec before = writer.pending_text()
    writer.write_row(line)
    prove if csv.has_valid_row_sizes(fields) {
      csv.is_written_table(writer.pending_text(), fields[..at + 1], ',', false)
    } by {
      csv.written_table_grows(writer.pending_text(), before, fields, at, writer)
    }
  }

  prove if csv.has_valid_row_sizes(fields) { is_csv_of(writer.pending_text(), fields) } by {
    csv.written_table_reads_back(writer.pending_text(), fields, ',', false)
  }

  writer.take_text()
}
