// Finds the rows that --keep-row names, and refuses any that couldn't be shown in full.
import ./grid { Count, Place }
import ./requirement { Request }
import ./rules { is_named }
import ./sheet { Sheet }

pub data CannotKeep { label: Text, reason: Text }

// Whether `rows` are just the rows of counts that have these labels.
pub spec fn are_named(rows: Set<Size>, sheet: Sheet, labels: [List<u8>]) -> Bool {
  every row: Size { rows.has(row) == is_named(sheet.fields, row + 1, labels) }
}

spec fn is_only_match(sheet: Sheet, row: Int, label: [u8]) -> Bool {
  0 <= row < sheet.grid.height() and every other in 0..sheet.grid.height() {
    (sheet.fields[other + 1][0].bytes == label) == (other == row)
  }
}

pub fn rows_labelled(sheet: Sheet, labels: [List<u8>]) -> Set<Size> {
  claim if succeeds { are_named(result, sheet, labels) }

  var rows = Set<Size>()
  for label in labels { rows.add(row_labelled(sheet, label)) }
  rows
}

fn row_labelled(sheet: Sheet, label: [u8]) -> Size {
  claim if succeeds { is_only_match(sheet, result, label) }

  var matches = List<Size>()
  for row in 0..sheet.grid.height() {
    invariant every other: Size {
      matches.has(other) == (other < row and sheet.fields[other + 1][0].bytes == label)
    }

    if sheet.fields[row + 1][0].bytes == label { matches.push(row) }
  }

  if matches is [row] { return row }

  rows = if matches.is_empty() { "no row has" } else { "{matches.size} rows have" }
  fail CannotKeep {
    label: label.utf8_lossy(),
    reason: "{rows} that label between the header and the last row",
  }
}

// A sensitive count has to be hidden, whoever asks for its row. The small ones are looked for
// first, since `release` may refuse a table as unsafe before Python has flagged any.
pub fn check_no_small_count_is_kept(sheet: Sheet, request: Request) {
  require every row in request.kept_rows { row < sheet.grid.height() }
  claim succeeds == every row in request.kept_rows {
    every count in sheet.grid.counts[row] { not (1 <= count < request.threshold) }
  }

  check_kept_cells(sheet, request.kept_rows, (_, count) => request.is_small(count))
}

// Python may flag more than the small counts.
pub fn check_no_flagged_cell_is_kept(sheet: Sheet, request: Request, flagged: Set<Place>) {
  require every row in request.kept_rows { row < sheet.grid.height() }
  claim succeeds == every row in request.kept_rows {
    every column, _ in sheet.grid.counts[row] { not flagged.has(Place { row, column }) }
  }

  check_kept_cells(sheet, request.kept_rows, (place, _) => flagged.has(place))
}

// Fails for the first sensitive cell in these rows, in reading order.
fn check_kept_cells(sheet: Sheet, rows: Set<Size>, is_sensitive: fn(Place, Count) -> Bool) {
  claim succeeds == every row, counts in sheet.grid.counts {
    if rows.has(row) {
      every column, count in counts { not is_sensitive(Place { row, column }, count) }
    }
  }

  for row, counts in sheet.grid.counts {
    if not rows.has(row) { continue }

    for column, count in counts {
      place = Place { row, column }
      if is_sensitive(place, count) {
        (label, heading) = sheet.labels(place)
        fail CannotKeep {
          label,
          reason: "its count in column \"{heading}\" is sensitive, and has to be hidden",
        }
      }
    }
  }
}
