import census
import system { FakeLog, FakeStdout }

test "the hunt finds the three packets that leaked, in two pages" {
  var stdout = FakeStdout.new()
  code = with Console = edit stdout, Log = FakeLog.new() { main() }
  expect code == 0
  expect stdout.out.utf8_lossy() == """
    3 left, of 23 live
      200 bytes at 2032, of owner 1
      200 bytes at 4048, of owner 1
    1 left, of 21 live
      200 bytes at 1360, of owner 1
    0 left, of 20 live

    """
}

test "whichever tick runs out of room, the hunt ends just its own search" {
  var controller = Controller { heap: Heap.new(512 + 64 * each(0..50)) }
  start = controller.heap.mark()
  for _ in 0..3 { _ = controller.heap.allocate(0, radio) }
  end = controller.heap.mark()
  for _ in 0..20 { _ = controller.heap.allocate(0, radio) }
  other = controller.heap.start_census()
  with Console = FakeStdout.new() {
    controller.hunt(start, end) catch census.OutOfMemory {}
  }

  expect controller.heap.census_count() == 1
  controller.heap.cancel_census(other)
}
