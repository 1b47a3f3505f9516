import system { FakeLog, FakeStdout }

test "the census has the packet at the size that it started with" {
  var stdout = FakeStdout.new()
  code = with Console = edit stdout, Log = FakeLog.new() { main() }
  expect code == 0 and stdout.out.utf8_lossy() == "owner 1 had 100 bytes\n"
}
