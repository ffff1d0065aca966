import system { FakeLog, FakeStdout }

test "the demo prints the year's statement" {
  var stdout = FakeStdout.new()
  code = with Console = edit stdout, Log = FakeLog.new() { main() }
  expect code == 0
  expect stdout.out.utf8_lossy() == """
    Original premium: 625,000
          date        loss    recovery  reinstated  cover left           premium
    2027-02-14     800,000           0           0  10,000,000        0.00000000
    2027-04-01   4,000,000   3,000,000   3,000,000   7,000,000  282,534.24657534
    2027-09-09   7,500,000   5,000,000   2,000,000   2,000,000   78,082.19178082
    2027-11-30   4,250,000   2,000,000           0           0        0.00000000
    2028-01-02   2,000,000  refused: the loss is dated outside the contract period

    """
}
