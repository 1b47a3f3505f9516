import system { FakeLog, FakeStdout }

test "the hunt finds the block that leaked" {
  var stdout = FakeStdout.new()
  code = with Console = edit stdout, Log = FakeLog.new() { main() }
  expect code == 0 and stdout.out.utf8_lossy() == "blocks left: 1\nowner 2 leaked 30 bytes\n"
}
