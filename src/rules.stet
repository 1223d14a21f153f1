// What a release has to be, in terms of the fields that a reader sees. This calls none of the
// code that it judges, so that one slip can't change both.
import ./grid { Count }

// Only counts have changed, and those have become an S.
pub spec fn only_hides(original: [List<Text>], shown: [List<Text>]) -> Bool {
  shown.size == original.size and every row, line in original {
    shown[row].size == line.size and every column, field in line {
      shown[row][column] == field or is_count(original, row, column) and shown[row][column] == "S"
    }
  }
}

// Every small count is hidden, and a reader can't narrow it to less than `range`, or tell that
// it's small. No small count or total is shown.
pub spec fn protects(
  original: [List<Text>],
  shown: [List<Text>],
  threshold: Int,
  range: Int,
) -> Bool {
  only_hides(original, shown)
    and shows_nothing_small(shown, threshold)
    and every row, line in original {
      every column, field in line {
        if is_count(original, row, column)
            and number(field) is some(count)
            and 1 <= count < threshold {
          shown[row][column] == "S"
            and is_uncertain(shown, row - 1, column - 1, range)
            and could_reach(shown, row - 1, column - 1, threshold)
        }
      }
    }
}

// Outside the labels, no field is a number from 1 to just below the threshold.
pub spec fn shows_nothing_small(shown: [List<Text>], threshold: Int) -> Bool {
  every row in 1..shown.size {
    every column in 1..shown[row].size {
      if number(shown[row][column]) is some(value) { not (1 <= value < threshold) }
    }
  }
}

spec fn is_count(fields: [List<Text>], row: Int, column: Int) -> Bool {
  0 < row < fields.size - 1 and 0 < column < fields[row].size - 1
}

spec fn number(field: [u8]) -> Int? { field.trim().parse_digits(10) }

// Two tables fit what's shown, and are at least `range` apart at this position among their counts.
pub spec fn is_uncertain(shown: [List<Text>], row: Int, column: Int, range: Int) -> Bool {
  any low: List<List<Count>> {
    any high: List<List<Count>> {
      fits(low, shown)
        and fits(high, shown)
        and 0 <= row < low.size
        and 0 <= column < low[row].size
        and high[row][column] - low[row][column] >= range
    }
  }
}

// A table fits what's shown, and has at least `threshold` at this position among its counts.
pub spec fn could_reach(shown: [List<Text>], row: Int, column: Int, threshold: Int) -> Bool {
  any guess: List<List<Count>> {
    fits(guess, shown)
      and 0 <= row < guess.size
      and 0 <= column < guess[row].size
      and guess[row][column] >= threshold
  }
}

// What a guess at the inner cells has at a position. Its totals follow its rows and its columns.
pub spec fn value_at(guess: [List<Size>], width: Int, row: Int, column: Int) -> Int {
  if row == guess.size {
    if column == width {
      guess.sum(counts => counts.sum())
    } else {
      guess.sum(counts => counts[column])
    }
  } else {
    if column == width { guess[row].sum() } else { guess[row][column] }
  }
}

// Whether a guess at the counts agrees with every count and total that's shown.
pub spec fn fits(guess: [List<Count>], shown: [List<Text>]) -> Bool {
  if shown.size != guess.size + 2 { return false }

  totals = shown[guess.size + 1]
  width = totals.size - 2
  width >= 0
    and every row, counts in guess { counts.size == width and fits_row(counts, shown[row + 1]) }
    and every column in 0..width {
      number(totals[column + 1]) == guess.sum(counts => counts[column])
    }
    and number(totals[width + 1]) == guess.sum(counts => counts.sum())
}

spec fn fits_row(counts: [Count], line: [Text]) -> Bool {
  line.size == counts.size + 2
    and number(line[counts.size + 1]) == counts.sum()
    and every column, count in counts {
      line[column + 1] == "S" or number(line[column + 1]) == count
    }
}
