fn refusal(text: Str) -> Text {
  _ = Sheet.parse(text) catch e { return e.reason }
  "accepted"
}

test "counts and totals are read, whatever the totals are called" {
  sheet =
    Sheet.parse("\u{feff}Rohe,a,b,Tapeke\r\n\"Taupō, east\",1, 2,3\r\ny,30,0,30\r\nNZ,31,2,33")
  expect sheet.grid.counts == [[1, 2], [30, 0]]
  expect sheet.grid.row_totals == [3, 30] and sheet.grid.column_totals == [31, 2]
  expect sheet.fields[1] == ["Taupō, east", "1", " 2", "3"]
}

test "a total that doesn't add up is refused" {
  expect refusal(",a,b,T\nx,1,2,4\nT,1,2,3")
    == `row "x" doesn't add up to the total in the last column`
  expect refusal(",a,b,T\nx,1,2,3\nT,1,3,3")
    == `column "b" doesn't add up to the total in the last row`
  expect refusal(",a,b,T\nx,1,2,3\nT,1,2,4") == "the totals don't add up to the grand total"
}

// README.md warns of this, since the audit doesn't know what a subtotal gives away.
test "a subtotal is read as any other row, so the totals have to count it again" {
  expect refusal(",a,T\nx,1,1\ny,7,7\nx and y,8,8\nz,9,9\nT,25,25") == "accepted"
  expect refusal(",a,T\nx,1,1\ny,7,7\nx and y,8,8\nz,9,9\nT,17,17")
    == `column "a" doesn't add up to the total in the last row`
}

test "only counts are accepted" {
  field = each("", "S", "-1", "1.5", "\"1,000\"", "4294967296", "99999999999999999999")
  expect refusal(",a,T\nx,{field},1\nT,1,1")
    == `row "x", column "a" isn't a whole number from 0 to 4294967295`
}

test "a table with no counts is refused" {
  expect refusal(each("", ",a,T\nT,0,0", ",T\nx,0\nT,0"))
    == "a table needs labels, counts and totals, both across and down"
}

expect refusal(",a,T\nx\nT,1,1") == `row "x" has 1 field, but the header has 3`
expect refusal(",a,T\nx,4294967295,4294967295\nT,4294967295,4294967295") == "accepted"

test "damaged input is read or refused, without a panic" (position: u8, new_byte: u8?) {
  var input = copy ",a,b,T\n\"x\",1,2,3\ny,30,0,30\nT,31,2,33\n".bytes
  at = Int(position) % input.size
  if new_byte is some(byte) { input[at] = byte } else { input.truncate(at) }
  _ = refusal(input.utf8_lossy())
}
