import census
import system { FakeLog, FakeStdout }

test "the census has the packet at the size that it started with" {
  var stdout = FakeStdout.new()
  code = with Console = edit stdout, Log = FakeLog.new() { main() }
  expect code == 0 and stdout.out.utf8_lossy() == "owner 1 had 100 bytes\n"
}

test "no census is left running after 1,000 allocations that fail" {
  var heap = Heap.new(64 * 1024)
  _ = heap.allocate(10, 255)
  for _ in 0..1000 {
    expect take_census(edit heap, (edit busy) => {
      _ = busy.allocate(1 << 20, 0)
    }) fails census.OutOfMemory { size: 1_048_576 }
  }

  expect heap.census_count() == 0
}
