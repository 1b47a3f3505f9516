import system { FakeLog, FakeStdout }

test "the hunt finds the three packets that leaked, in two pages" {
  var stdout = FakeStdout.new()
  code = with Console = edit stdout, Log = FakeLog.new() { main() }
  expect code == 0
  expect stdout.out.utf8_lossy() == """
    3 left, of 23 live
      200 bytes at 2032, of owner 1
      200 bytes at 4048, of owner 1
    1 left, of 21 live
      200 bytes at 1360, of owner 1
    0 left, of 20 live

    """
}
