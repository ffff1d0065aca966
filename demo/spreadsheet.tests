import system { FakeLog, FakeStdout }

test "the example of a spreadsheet prints what README.md says" {
  var stdout = FakeStdout.new()
  code = with Console = edit stdout, Log = FakeLog.new() { main() }
  expect code == 0
  expect stdout.out.utf8_lossy() == "X: 282534.24657534\n"
}

test "a column of prices is refused, however it's spelled" {
  [header, row] = sheet.lines() else panic("the sheet has one row")
  priced = "{header},{each("prices", "Prices", "price", "")}\n{row},0"
  expect csv.decode<Treaty>(priced, ',') fails csv.RecordError { line: 2, .. }
}
