import census { Heap, Total, WrongHeap }
import ./helpers { finish }

test "a heap refuses another's block and cursor, though they're in the same place as its own" {
  var a = Heap.new(1024, id: 1), b = Heap.new(1024, id: 2)
  block_a = a.allocate(100, 0)
  _ = b.allocate(40, 0)
  cursor_a = a.start_census()
  cursor_b = b.start_census()

  expect b.free(block_a) fails WrongHeap {}
  expect b.resize(block_a, 8) fails WrongHeap {}
  expect b.bytes(block_a) fails WrongHeap {}
  expect b.advance(cursor_a, 1) fails WrongHeap {}
  expect b.position(cursor_a) fails WrongHeap {}
  expect b.cancel_census(cursor_a) fails WrongHeap {}

  expect finish(edit b, cursor_b).by_owner(0) == Total { blocks: 1, bytes: 40 }
  expect finish(edit a, cursor_a).by_owner(0) == Total { blocks: 1, bytes: 100 }
  a.free(block_a)
  expect b.free(block_a) fails WrongHeap {}
}
