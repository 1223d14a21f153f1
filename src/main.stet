// withhold [TABLE]
import cli
import io
import system
import ./sheet { InvalidTable, Sheet }

// Checks that a table adds up.
data Options { file: cli.File? }

Options is cli.Cli { file as "TABLE" }

// Reads standard input if there's no file.
fn read_sheet(file: cli.File?) -> Sheet {
  bytes = io.reader_or_stdin(file?.path()).read_all()
  Sheet.parse(bytes.utf8() else fail InvalidTable { reason: "the table isn't UTF-8 text" })
}

fn complain(exit_code: u8, message: Str) -> u8 {
  io.report(exit_code, "withhold: {system.unquoted_line(message)}")
}

fn main() -> u8 {
  options = cli.read<Options>("withhold") catch e { return cli.report(e) }
  _ = read_sheet(options.file) catch failure {
    return match failure {
      InvalidTable(e) => complain(2, e.reason)
      io.Error(e) => complain(2, "{e}")
    }
  }

  0
}
