// Finds the rows that --keep-row names, and refuses any that couldn't be shown in full.
import ./grid { Place }
import ./sheet { Sheet }

pub data CannotKeep { label: Text, reason: Text }

pub fn rows_labelled(sheet: Sheet, labels: [List<u8>]) -> Set<Size> {
  var rows = Set<Size>()
  for label in labels { rows.add(row_labelled(sheet, label)) }
  rows
}

fn row_labelled(sheet: Sheet, label: [u8]) -> Size {
  var matches = List<Size>()
  for row in 0..sheet.grid.height() {
    if sheet.fields[row + 1][0].bytes == label { matches.push(row) }
  }

  if matches is [row] { return row }

  rows = if matches.is_empty() { "no row has" } else { "{matches.size} rows have" }
  fail CannotKeep {
    label: label.utf8_lossy(),
    reason: "{rows} that label between the header and the last row",
  }
}

// A sensitive count has to be hidden, whoever asks for its row.
pub fn check_keepable(sheet: Sheet, rows: Set<Size>, is_sensitive: fn(Place) -> Bool) {
  for row in rows.keys().sorted() {
    for column in 0..sheet.grid.width() {
      place = Place { row, column }
      if is_sensitive(place) {
        (label, heading) = sheet.labels(place)
        fail CannotKeep {
          label,
          reason: "its count in column \"{heading}\" is sensitive, and has to be hidden",
        }
      }
    }
  }
}
