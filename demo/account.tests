import system { FakeLog, FakeStdout }

test "the account's example prints what README.md says" {
  var stdout = FakeStdout.new()
  code = with Console = edit stdout, Log = FakeLog.new() { main() }
  expect code == 0
  expect stdout.out.utf8_lossy() == """
    B: recovery 5000000.00000000, premium 29109.58904110
    A: recovery 5000000.00000000, premium 601027.39726027
    B: recovery 0.00000000, premium -29109.58904110
    A: recovery -4000000.00000000, premium -480821.91780822
    B: recovery 0.00000000, premium 23287.67123288
    B: recovery -5000000.00000000, premium -23287.67123288
    2027-01-15 A leaves 9000000.00000000
    Total premium: 120205.47945205

    """
}
