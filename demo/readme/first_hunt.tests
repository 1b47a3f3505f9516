import census
import system { FakeLog, FakeStdout }

test "the hunt finds the block that leaked" {
  var stdout = FakeStdout.new()
  code = with Console = edit stdout, Log = FakeLog.new() { main() }
  expect code == 0 and stdout.out.utf8_lossy() == "blocks left: 1\nowner 2 leaked 30 bytes\n"
}

test "however little room there is, the hunt ends just its own search" {
  capacity = 16 * each(8..30)
  var heap = Heap.new(capacity)
  var packet = heap.allocate(100, 1)
  other = heap.start_census()
  cursor = heap.start_search(10, after: heap.mark())
  with Console = FakeStdout.new() {
    hunt(edit heap, cursor, edit packet) catch census.OutOfMemory { expect capacity < 320 }
  }

  expect heap.census_count() == 1
  heap.cancel_census(other)
}
