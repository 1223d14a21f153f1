import ./grid { Count }
import ./samples { asking, marked }

// Only the 2 at the top left is sensitive.
fn audit_of(
  picture: Str,
  threshold: Count = 6,
  range: Count = 5,
  method: Method = :cycles,
) -> Audit {
  grid = Grid.of([[2, 50, 7], [60, 70, 80], [8, 90, 9]])
  requirement = Requirement { request: asking(threshold, range), sensitive: marked("x") }
  Audit.of(grid, requirement, method, marked(picture))
}

fn winner(cycles: Str, rectangles: Str) -> Method? {
  audits = [audit_of(cycles), audit_of(rectangles, method: :rectangles)]
  choose(audits)?.method
}

test "exactly the required range is enough" {
  expect audit_of("x.x ... x.x", range: 9).passed()
  expect audit_of("x.x ... x.x", range: 10).exposed == marked("x")
}

test "a highest count of exactly the threshold is enough, whatever the range" {
  range = Count(each(1, 5, 9))
  expect audit_of("x.x ... x.x", threshold: 9, range: range).passed()
  expect audit_of("x.x ... x.x", threshold: 10, range: range).exposed == marked("x")
}

test "a published sensitive cell fails" { expect audit_of("... .xx .xx").exposed == marked("x") }

test "an extra blank needs no range of its own" { expect audit_of("x.x .x. x.x").passed() }

test "fewer cells win, even with a larger sum" {
  expect winner("x.x x.. x.x", "xx. xx. ...") == :rectangles
  expect winner("xx. xx. ...", "x.x x.. x.x") == :cycles
}

test "with as many cells, the smaller sum wins, and then the first" {
  expect winner("xx. xx. ...", "x.x ... x.x") == :rectangles
  expect winner("x.x ... x.x", "x.x ... x.x") == :cycles
}

test "a result that fails never wins" {
  expect winner("x", "xxx xxx xxx") == :rectangles
  expect winner("x", "xx") is none
}
