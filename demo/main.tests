import census
import ./printing { printed }

test "each census shows the heap as it was at the start, and the second finds the overrun" {
  expect main() == 0
  expect printed().join("\n") == """
    At startup: 796 bytes in 7 blocks
      radio: 240 bytes in 4 blocks
      sensors: 56 bytes in 2 blocks
      log: 500 bytes in 1 block
      sizes under 32: 1
      sizes under 64: 5
      sizes under 512: 1
    After the overrun: 1756 bytes in 7 blocks
      radio: 800 bytes in 4 blocks
      sensors: 32 bytes in 1 block
      log: 900 bytes in 1 block
      sizes under 64: 1
      sizes under 256: 4
      sizes under 1024: 1
      broken header at 48
      unreadable: 24 bytes
    """
}

test "whichever tick runs out of room, the controller ends just its own census" {
  var heap = Heap.new(512 + 64 * each(0..40))
  for _ in 0..10 { _ = heap.allocate(0, Part.sensors.owner) }
  log = heap.allocate(0, Part.log.owner)
  other = heap.start_census()
  var controller = Controller { heap, packets: Deque(), log }
  _ = controller.take_census() catch census.OutOfMemory {}
  expect controller.heap.census_count() == 1
  controller.heap.cancel_census(other)
}
