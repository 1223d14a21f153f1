// What a release has to be, in terms of the fields that a reader sees. This calls none of the
// code that it judges, so that one slip can't change both.

// Only counts and totals have changed, and those have become an S.
pub spec fn only_hides(original: [List<Text>], shown: [List<Text>]) -> Bool {
  shown.size == original.size and every row, line in original {
    shown[row].size == line.size and every column, field in line {
      shown[row][column] == field or not is_label(row, column) and shown[row][column] == "S"
    }
  }
}

pub spec fn shows_every_total(original: [List<Text>], shown: [List<Text>]) -> Bool {
  shown.size == original.size and every row, line in original {
    shown[row].size == line.size and every column, field in line {
      if row == original.size - 1 or column == line.size - 1 { shown[row][column] == field }
    }
  }
}

// Whether a row between the header and the last row has one of these labels.
pub spec fn is_named(original: [List<Text>], row: Int, labels: [List<u8>]) -> Bool {
  0 < row < original.size - 1 and any label in labels { original[row][0].bytes == label }
}

pub spec fn shows_named_rows(
  original: [List<Text>],
  shown: [List<Text>],
  labels: [List<u8>],
) -> Bool {
  shown.size == original.size and every row, line in original {
    if is_named(original, row, labels) { shown[row] == line }
  }
}

// Every small count or total is hidden, and a reader can't narrow it to less than `range`, or tell
// that it's small. No small count or total is shown.
pub spec fn protects(
  original: [List<Text>],
  shown: [List<Text>],
  threshold: Int,
  range: Int,
) -> Bool {
  only_hides(original, shown)
    and shows_nothing_small(shown, threshold)
    and every row, line in original {
      every column, field in line {
        if not is_label(row, column) and number(field) is some(count) and 1 <= count < threshold {
          shown[row][column] == "S"
            and is_uncertain(shown, row - 1, column - 1, range)
            and could_reach(shown, row - 1, column - 1, threshold)
        }
      }
    }
}

// Outside the labels, no field is a number from 1 to just below the threshold.
pub spec fn shows_nothing_small(shown: [List<Text>], threshold: Int) -> Bool {
  every row in 1..shown.size {
    every column in 1..shown[row].size {
      if number(shown[row][column]) is some(value) { not (1 <= value < threshold) }
    }
  }
}

spec fn is_label(row: Int, column: Int) -> Bool { row == 0 or column == 0 }

spec fn number(field: [u8]) -> Int? { field.trim().parse_digits(10) }

// Two tables fit what's shown, and are at least `range` apart at this position among their numbers.
pub spec fn is_uncertain(shown: [List<Text>], row: Int, column: Int, range: Int) -> Bool {
  any low: Size {
    any high: Size {
      could_hold(shown, row, column, low)
        and could_hold(shown, row, column, high)
        and high - low >= range
    }
  }
}

// A table fits what's shown, and has at least `threshold` at this position among its numbers.
pub spec fn could_reach(shown: [List<Text>], row: Int, column: Int, threshold: Int) -> Bool {
  any value: Size { could_hold(shown, row, column, value) and value >= threshold }
}

pub spec fn could_hold(shown: [List<Text>], row: Int, column: Int, value: Int) -> Bool {
  totals = shown.last() else return false
  width = totals.size - 2
  any guess: List<List<Size>> {
    fits(guess, shown)
      and 0 <= row <= guess.size
      and 0 <= column <= width
      and value_at(guess, width, row, column) == value
  }
}

// What a guess at the inner cells has at a position. Its totals follow its rows and its columns.
pub spec fn value_at(guess: [List<Size>], width: Int, row: Int, column: Int) -> Int {
  if row == guess.size {
    if column == width {
      guess.sum(counts => counts.sum())
    } else {
      guess.sum(counts => counts[column])
    }
  } else {
    if column == width { guess[row].sum() } else { guess[row][column] }
  }
}

// Whether a guess at the counts agrees with every count and total that's shown.
pub spec fn fits(guess: [List<Size>], shown: [List<Text>]) -> Bool {
  if shown.size != guess.size + 2 { return false }

  totals = shown[guess.size + 1]
  width = totals.size - 2
  width >= 0
    and every row, counts in guess { counts.size == width and fits_row(counts, shown[row + 1]) }
    and every column in 0..width {
      allows(totals[column + 1], guess.sum(counts => counts[column]))
    }
    and allows(totals[width + 1], guess.sum(counts => counts.sum()))
}

spec fn fits_row(counts: [Size], line: [Text]) -> Bool {
  line.size == counts.size + 2
    and allows(line[counts.size + 1], counts.sum())
    and every column, count in counts { allows(line[column + 1], count) }
}

spec fn allows(field: Text, value: Int) -> Bool { field == "S" or number(field) == value }
