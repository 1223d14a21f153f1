// Words the audits, the warning and the refusals for the person who runs the command. None of this
// is fit to publish.
import csv
import unicode
import ./audit { Audit, choose }
import ./grid { Place }
import ./release { Comparison }
import ./unprotectable { UnprotectableCount }

pub const second_release_warning =
  "warning: give out no other release of this table, since two can together reveal a hidden count"

pub const no_safe_table = refusal("neither method passed the audit")

pub fn unprotectable_count(count: UnprotectableCount) -> Text {
  culprits = if count.has_kept_rows { "the totals and the kept rows" } else { "the totals alone" }
  cell = "row \"{count.row}\", column \"{count.column}\""
  match count.exposure {
    :too_narrow => refusal("{culprits} leave {cell} too little range")
    :below_threshold => refusal("{culprits} show that {cell} is below the threshold")
  }
}

fn refusal(reason: Str) -> Text { "{reason}, so no table can be released; try --hide-totals" }

table Column   | heading: Str   | alignment: unicode.Align {
  method       | "method"       | :left
  hidden_cells | "hidden cells" | :right
  hidden_sum   | "their sum"    | :right
  outcome      | "audit"        | :left
}

// A sum can give away an exact count, so it's only for `audit`, which prints the counts anyway.
pub fn release_summary(comparison: Comparison) -> Text {
  summary(comparison, [:method, :hidden_cells, :outcome])
}

pub fn audit_summary(comparison: Comparison) -> Text { summary(comparison, Column.all) }

fn summary(comparison: Comparison, columns: [Column]) -> Text {
  var lines: List<List<Text>> = [columns.map(column => Text(column.heading))]
  for audit in comparison.audits {
    lines.push(columns.map(column => entry(comparison, audit, column)))
  }

  requirement = comparison.requirement
  cells = requirement.sensitive.size.with_noun("sensitive cell", "sensitive cells")
  "{cells}, required range {requirement.request.range}\n"
    + unicode.format_table(lines, columns.map(column => column.alignment)).trim_end()
}

fn entry(comparison: Comparison, audit: Audit, column: Column) -> Text {
  match column {
    :method => audit.method.name
    :hidden_cells => "{audit.hidden.size}"
    :hidden_sum => "{audit.hidden_sum}"
    :outcome => outcome(comparison, audit)
  }
}

fn outcome(comparison: Comparison, audit: Audit) -> Text {
  if not audit.passed() { return "failed, {audit.exposed.size} exposed" }
  if choose(comparison.audits)?.method == audit.method { "passed, chosen" } else { "passed" }
}

// CSV with a line for each cell that each method hides.
pub fn cell_ranges(comparison: Comparison) -> Text {
  sheet = comparison.sheet
  var writer = csv.Writer.for_people(',', line_ending: :lf)
  writer.write_row(["method", "row", "column", "count", "low", "high", "status"])
  for audit in comparison.audits {
    for range in audit.ranges {
      (row, column) = sheet.labels(range.place)
      count = sheet.grid.at(range.place)
      writer.write_row([
        audit.method.name,
        row,
        column,
        "{count}",
        "{range.low}",
        if range.high is some(high) { "{high}" } else { "unbounded" },
        status(comparison, audit, range.place),
      ])
    }
  }

  writer.take_text()
}

fn status(comparison: Comparison, audit: Audit, place: Place) -> Text {
  if audit.exposed.has(place) { return "exposed" }
  if comparison.requirement.sensitive.has(place) { "protected" } else { "extra" }
}
