// Helpers that the tests share.
import ./grid { Count, Grid, Place }

// The cells that a picture such as "x. .x" marks with an x. Each word is a row.
pub fn marked(picture: Str) -> Set<Place> {
  var places = Set<Place>()
  for row, word in picture.words().list() {
    for column, mark in word.bytes {
      if mark == 'x' { places.add(Place { row, column }) }
    }
  }

  places
}
