// The command line: reads a table, prints the result and chooses the exit code.
import cli
import io
import system
import ./audit { choose }
import ./grid { max_count }
import ./invent { invented_table, max_cells }
import ./keep { CannotKeep, are_named, check_no_small_count_is_kept, rows_labelled }
import ./old_module { PythonFailed }
import ./release { Comparison }
import ./report
import ./requirement { Request, cannot_be_safe }
import ./rules { protects, shows_every_total, shows_named_rows }
import ./sheet { InvalidTable, Sheet, is_csv_of, to_csv }
import ./unprotectable {
  UnprotectableCount, check_protectable, has_unprotectable_count, leaves_room,
}

// Hides cells of a two-way table so that its small counts can't be recovered from the totals.
type Command =
  | release(Options)   // print the safe table that hides less
  | audit(Options)     // print each hidden cell's true count and range, under both methods
  | invent(Invention)  // print a made-up table

data Options {
  file: cli.File?,          // CSV, with totals in the last row and column (default: standard input)
  threshold: Positive = 6,  // counts from 1 to N - 1 are sensitive
  range: Positive = 5,      // a sensitive cell's possible counts must span at least N
  hide_totals: Bool,        // hide totals too, if nothing less can protect the table
  // show the row with this label in full; keep every customer's row in one release
  keep_row: List<cli.AnyText>,
}

data Invention {
  rows: Positive = 12,    // how many areas
  columns: Positive = 8,  // how many groups
  seed: Int = 1,          // the same seed gives the same table
} where rows <= max_cells / columns, "the totals of over 10,000,000 cells could be too large"

type Positive = Int where 1 <= it <= max_count

Command is cli.Cli
Options is cli.Cli { file as "TABLE", keep_row as "--keep-row LABEL" }
Invention is cli.Cli

data NoSafeTable {}

// A run prints once at most, and in no other way.
claim never uses Stdout except [io.write_stdout, cli.read, cli.report]
claim before io.write_stdout(_) { not io.write_stdout called }

// Whatever `release` prints is the table that was chosen for its input and its options, and gives
// away no small count or total. It shows each kept row in full. It hides a total only if that's
// allowed, and nothing less would do.
claim before io.write_stdout(output) {
  any cli.read<Command>(_, _, _, _, _) returned command {
    if command is :release(options) { is_safe_release(output, options) }
  }
}

// `release` refuses a table as unsafe only if no choice of inner cells outside the kept rows could
// protect it.
claim before io.report(exit_code, _) {
  if exit_code == 1 {
    any cli.read<Command>(_, _, _, _, _) returned command {
      if command is :release(options) {
        cannot_protect_counts(options) or cannot_protect_flags(options)
      }
    }
  }
}

// With --hide-totals, neither command refuses a table as unsafe.
claim before io.report(exit_code, _) {
  if exit_code == 1 {
    any cli.read<Command>(_, _, _, _, _) returned command {
      if command is :release(options) | :audit(options) { not options.hide_totals }
    }
  }
}

spec fn is_safe_release(output: [u8], options: Options) -> Bool {
  any Comparison.of(sheet, _) returned comparison {
    is_as_given(options, sheet, comparison.requirement.request)
      and comparison.safe_table() is some(shown)
      and is_csv_of(output, shown)
      and protects(sheet.fields, shown, options.threshold, options.range)
      and shows_named_rows(sheet.fields, shown, options.kept_labels())
      and (shows_every_total(sheet.fields, shown)
        or options.hide_totals and cannot_be_safe(sheet.grid, comparison.requirement))
  }
}

spec fn cannot_protect_counts(options: Options) -> Bool {
  any read_input(_) returned (sheet, request) {
    is_as_given(options, sheet, request) and has_unprotectable_count(sheet.grid, request)
  }
}

// Python may flag more than the small counts.
spec fn cannot_protect_flags(options: Options) -> Bool {
  any Comparison.of(sheet, _) returned comparison {
    is_as_given(options, sheet, comparison.requirement.request)
      and cannot_be_safe(sheet.grid, comparison.requirement)
  }
}

// Whether these are the table and the request that the command line gave.
spec fn is_as_given(options: Options, sheet: Sheet, request: Request) -> Bool {
  was_read(options.file, sheet.fields)
    and request.threshold == options.threshold
    and request.range == options.range
    and request.hide_totals == options.hide_totals
    and are_named(request.kept_rows, sheet, options.kept_labels())
}

spec fn was_read(file: cli.File?, fields: [List<Text>]) -> Bool {
  any io.reader_or_stdin(path) returned opened {
    identical(path, file?.path()) and any io.Reader.read_all(reader, _) returned input {
      identical(reader, opened) and is_csv_of(input, fields)
    }
  }
}

fn print_release(options: Options) {
  // Nothing is printed but the safe table.
  claim never uses Stdout except [io.write_stdout]
  claim before io.write_stdout(output) {
    any Comparison.safe_table(_) returned some(fields) { output == to_csv(fields).bytes }
  }

  // The methods can take minutes, so they aren't run if nothing could protect a small count.
  claim before Comparison.of(searched, asked) {
    is_as_given(options, searched, asked)
      and (options.hide_totals or leaves_room(searched.grid, asked))
  }

  (sheet, request) = read_input(options)
  if not request.hide_totals { check_protectable(sheet, request) }

  comparison = Comparison.of(sheet, request)
  io.print_error(report.release_summary(comparison))
  fields = comparison.safe_table() else fail NoSafeTable {}
  io.write_stdout(to_csv(fields))
  if not request.kept_rows.is_empty() and comparison.hides_any_cell() {
    io.print_error(report.second_release_warning)
  }
}

fn print_audit(options: Options) {
  (sheet, request) = read_input(options)
  comparison = Comparison.of(sheet, request)
  io.print_error(report.audit_summary(comparison))
  io.write_stdout(report.cell_ranges(comparison))
  if choose(comparison.audits) is none { fail NoSafeTable {} }
}

fn read_input(options: Options) -> (Sheet, Request) {
  sheet = read_sheet(options.file)
  request = Request {
    threshold: options.threshold,
    range: options.range,
    hide_totals: options.hide_totals,
    kept_rows: rows_labelled(sheet, options.kept_labels()),
  }

  check_no_small_count_is_kept(sheet, request)
  (sheet, request)
}

fn read_sheet(file: cli.File?) -> Sheet {
  bytes = io.reader_or_stdin(file?.path()).read_all() catch e {
    fail InvalidTable { reason: "{e}" }
  }

  text = bytes.utf8() else fail InvalidTable { reason: "the table isn't UTF-8 text" }
  Sheet.parse(text)
}

// Each label as it was typed.
fn Options.kept_labels(self) -> List<List<u8>> {
  @keep_row.map(label => system.raw_name_bytes(label.text()))
}

fn run(command: Command) {
  claim if succeeds { io.write_stdout returned _ }

  match command {
    :release(options) => print_release(options)
    :audit(options) => print_audit(options)
    :invent(wanted) =>
      io.write_stdout(to_csv(invented_table(wanted.rows, wanted.columns, wanted.seed)))
  }
}

fn complain(exit_code: u8, message: Str) -> u8 {
  io.report(exit_code, "withhold: {system.unquoted_line(message)}")
}

fn main() -> u8 {
  // A command reports success only if its output was written.
  claim if result == 0 { io.write_stdout returned _ or cli.read failed _ }

  // Exit code 1 is only for a refusal, which the claim on `io.report` covers.
  claim if result == 1 { io.report(code: 1) called or cli.read failed _ }

  command = cli.read<Command>("withhold") catch e { return cli.report(e) }
  run(command) catch failure {
    return match failure {
      NoSafeTable(_) => complain(1, report.no_safe_table)
      UnprotectableCount(e) => complain(1, report.unprotectable_count(e))
      CannotKeep(e) => complain(2, "--keep-row \"{e.label}\": {e.reason}")
      InvalidTable(e) => complain(2, e.reason)
      PythonFailed(e) => complain(3, "the Python module failed: {e.reason}")
      io.Error(e) => complain(3, "the output is incomplete: {e}")
    }
  }

  0
}
