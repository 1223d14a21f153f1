// Words the audits for the person who runs the command. None of this is fit to publish.
import csv
import unicode
import ./audit { Audit, choose }
import ./grid { Place }
import ./release { Comparison }

pub const warning =
  "warning: give out no other release of this table, since two can together reveal a hidden count"

// A sum can give away an exact count, so it's only for `audit`, which prints the counts anyway.
pub fn summary(comparison: Comparison, with_sums: Bool = false) -> Text {
  winner = choose(comparison.audits)?.method
  var lines: List<List<Text>> = [["method", "hidden cells", "audit"]]
  var alignments: List<unicode.Align> = [:left, :right]
  for audit in comparison.audits {
    outcome = if audit.method == winner { "passed, chosen" } else { verdict(audit) }
    lines.push([audit.method.name, "{audit.hidden.size}", outcome])
  }

  if with_sums {
    lines[0].insert(2, "their sum")
    for at, audit in comparison.audits { lines[at + 1].insert(2, "{audit.hidden_sum}") }
    alignments.push(:right)
  }

  cells = comparison.requirement.sensitive.size.with_noun("sensitive cell", "sensitive cells")
  "{cells}, required range {comparison.requirement.request.range}\n"
    + unicode.format_table(lines, alignments).trim_end()
}

fn verdict(audit: Audit) -> Text {
  if audit.passed() { "passed" } else { "failed, {audit.exposed.size} exposed" }
}

// CSV with a line for each cell that each method hides.
pub fn cell_ranges(comparison: Comparison) -> Text {
  sheet = comparison.sheet
  var writer = csv.Writer.for_people(',', line_ending: :lf)
  writer.write_row(["method", "row", "column", "count", "low", "high", "status"])
  for audit in comparison.audits {
    for range in audit.ranges {
      (row, column) = sheet.labels(range.place)
      count = sheet.grid.at(range.place)
      writer.write_row([
        audit.method.name,
        row,
        column,
        "{count}",
        "{range.low}",
        if range.high is some(high) { "{high}" } else { "unbounded" },
        status(comparison, audit, range.place),
      ])
    }
  }

  writer.take_text()
}

fn status(comparison: Comparison, audit: Audit, place: Place) -> Text {
  if audit.exposed.has(place) { return "exposed" }
  if comparison.requirement.sensitive.has(place) { "protected" } else { "extra" }
}
