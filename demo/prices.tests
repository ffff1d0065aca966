import system { FakeLog, FakeStdout }

test "the example of prices prints what README.md says" {
  var stdout = FakeStdout.new()
  code = with Console = edit stdout, Log = FakeLog.new() { main() }
  expect code == 0
  expect stdout.out.utf8_lossy() == "0.00000000\n94178.08219178\n"
}
