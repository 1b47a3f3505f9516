import census
import /tests/helpers { take_census }
import ./printing { leak_with_damage, printed }

test "the hunt finds the three packets that leaked, in two pages" {
  expect main() == 0
  expect printed().join("\n") == """
    3 left, of 23 live
      200 bytes at 2032, of owner 1
      200 bytes at 4048, of owner 1
    1 left, of 21 live
      200 bytes at 1360, of owner 1
    0 left, of 20 live
    """
}

test "whichever tick runs out of room, the hunt ends just its own search" {
  var controller = Controller { heap: Heap.new(512 + 64 * each(0..50)) }
  start = controller.heap.mark()
  for _ in 0..3 { _ = controller.heap.allocate(0, radio) }
  end = controller.heap.mark()
  for _ in 0..20 { _ = controller.heap.allocate(0, radio) }
  other = controller.heap.start_census()
  controller.hunt(start, end) catch census.OutOfMemory {}
  expect controller.heap.census_count() == 1
  controller.heap.cancel_census(other)
}

// The radio frees those in use while the first page is being found, so no later page has them.
test "whichever blocks are still in use, the hunt frees just the leaks, and explains the rest" (
  is_in_use: [Bool; 4],
) {
  var controller = Controller { heap: Heap.new(64 * 1024) }, expected = List<Text>()
  start = controller.heap.mark()
  for size in 0..4 {
    block = controller.heap.allocate(size, 2)
    entry = "{size} bytes at {block.offset()}, of owner 2"
    if not is_in_use[size] {
      expected.push("  {entry}")
    } else {
      controller.packets.push_back(block)
      if size < 2 {
        expected.push("  couldn't free {entry}: the block has been freed, resized or handed over")
      }
    }
  }

  end = controller.heap.mark()
  while controller.packets.size < 20 { controller.tick() }

  // With these, a page takes a tick for each of the four.
  for _ in 0..16 { _ = controller.heap.allocate(0, 3) }
  controller.hunt(start, end)
  expect printed().filter(line => line.starts_with("  ")) == expected
  expect take_census(edit controller.heap).by_owner(2).blocks == 0
}

test "whichever headers are broken, the hunt frees each leak or warns of it on every page" (
  is_broken: [Bool; 5],
) {
  var controller = Controller { heap: Heap.new(64 * 1024) }
  start = controller.heap.mark()
  warnings = leak_with_damage(edit controller.heap, is_broken)
  controller.hunt(start, controller.heap.mark())
  pages = printed().filter(line => line.contains(" left, "))
  expect printed().filter(line => line.contains("unreadable")) == pages.flat_map(_ => warnings)
  expect take_census(edit controller.heap).by_owner(2).blocks == 0
}
