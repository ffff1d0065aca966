import system { FakeLog, FakeStdout }

test "the example of strict reading prints what README.md says" {
  var stdout = FakeStdout.new()
  with Console = edit stdout, Log = FakeLog.new() { main() }
  expect stdout.out.utf8_lossy() == """
    625000.00000000
    0.00000000
    Refused: line 1: price isn't allowed here. Did you mean prices?

    """
}
