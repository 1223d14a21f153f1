// What happens if the old module fails. test/broken_python.py breaks the real one.
import glue
import server/scenarios { CommandResult, run_command }
import ../grid { Count, Place }
import ../main { with_tool }
import ../old_module { OldModule }

// Python that raises an error, either at once or after it has flagged the first cell.
shared type FailingPython { can_flag: Bool }

FailingPython is OldModule {
  fn flag_sensitive(self, _counts: [List<Count>], _threshold: Count) -> List<Place>
      fails glue.LibraryError {
    if not @can_flag { fail glue.LibraryError { message: "no flags" } }
    [Place { row: 0, column: 0 }]
  }

  fn hide_rectangles(
    self,
    _counts: [List<Count>],
    _sensitive: [Place],
    _required_range: Count,
  ) -> List<Place> fails glue.LibraryError {
    fail glue.LibraryError { message: "no rectangles" }
  }
}

test "an error in Python exits with 3, and prints no table"
    with scenarios, OldModule = FailingPython { can_flag: each(false, true) } {
  message = if OldModule.can_flag { "no rectangles" } else { "no flags" }
  command =
    each("release", "audit", "release --hide-totals --range 99", "audit --hide-totals --range 99")
  with_tool(() => {
    expect run_command(command, input: ",a,b,T\nx,2,10,12\ny,20,30,50\nT,22,40,62")
      == CommandResult { exit_code: 3, stderr: "withhold: the Python module failed: {message}\n" }
  })
}
