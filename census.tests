// Tests that reach inside the heap. Those of the public calls alone are in tests/.

import ./src/arena { skip_to_stamp }
import ./tests/helpers { finish, run_search }

test "a census tells older blocks from newer ones as each bit of the stamp comes into use" {
  var heap = Heap.new(1024)
  _ = heap.allocate(1, 0)
  skip_to_stamp(edit heap.arena, (1 << each(3..56)) - each(0..4))
  _ = heap.allocate(20, 0)
  freed = heap.allocate(300, 0)
  cursor = heap.start_census()
  _ = heap.allocate(4, 1)
  heap.free(freed)
  found = finish(edit heap, cursor)
  expect found.by_owner(0) == Total { blocks: 3, bytes: 321 } and found.by_owner(1) == Total {}
}

test "a block is stale though its successor's stamp differs in only one bit" {
  var heap = Heap.new(1024)
  block = heap.allocate(8, 0)
  heap.free(block)
  skip_to_stamp(edit heap.arena, 1 + (1 << each(1..56)))
  successor = heap.allocate(8, 0)
  expect successor.offset() == block.offset()
  expect heap.free(block) fails :stale
  expect heap.resize(block, 1) fails :stale
  expect heap.hand_over(block, 1) fails :stale
  expect heap.bytes(block) fails :stale
  heap.free(successor)
}

test "a search lists blocks by age as each bit of the stamp comes into use" {
  var heap = Heap.new(1024)
  lowest = heap.allocate(1, 0)
  beginning = heap.mark()
  skip_to_stamp(edit heap.arena, (1 << each(3..56)) - each(0..3))
  older = heap.allocate(20, 0)
  newer = heap.resize(lowest, 2)
  report = run_search(edit heap, after: beginning)
  expect report.survivors()?.oldest.map(found => found.block) == [older, newer]
}

test "the last stamp works like any other" {
  var heap = Heap.new(1024)
  skip_to_stamp(edit heap.arena, (1 << 56) - 2)
  block = heap.allocate(8, 0)
  cursor = heap.start_census()
  report = run_search(edit heap, limit: 1)
  expect report.survivors()?.oldest[0].mark() == heap.mark()
  heap.free(block)
  expect finish(edit heap, cursor).by_owner(0) == Total { blocks: 1, bytes: 8 }
}
