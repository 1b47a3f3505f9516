import census { Heap, Total, WrongHeap }
import ./helpers { finish }

test "a heap refuses another's block and cursor, though they're in the same place as its own" {
  var a = Heap.new(1024, id: 1), b = Heap.new(1024, id: 2)
  block_a = a.allocate(100, 0)
  _ = b.allocate(40, 0)
  cursor_a = a.start_census()
  cursor_b = b.start_census()

  expect b.free(block_a) fails WrongHeap {}
  expect b.resize(block_a, 8) fails WrongHeap {}
  expect b.hand_over(block_a, 1) fails WrongHeap {}
  expect b.bytes(block_a) fails WrongHeap {}
  expect b.advance(cursor_a, 1) fails WrongHeap {}
  expect b.position(cursor_a) fails WrongHeap {}
  expect b.cancel_census(cursor_a) fails WrongHeap {}

  expect finish(edit b, cursor_b).by_owner(0) == Total { blocks: 1, bytes: 40 }
  expect finish(edit a, cursor_a).by_owner(0) == Total { blocks: 1, bytes: 100 }
  a.free(block_a)
  expect b.free(block_a) fails WrongHeap {}
}

test "another heap's block or cursor is refused ahead of any other failure" {
  var a = Heap.new(1024, id: 1 << each(0..8)), b = Heap.new(64)
  _ = b.allocate(8, 0)
  b.memory()[0] ^= 1

  // In b, the first is at a broken header, the second at a free one, and the third past the end.
  blocks = [a.allocate(8, 0), a.allocate(100, 0), a.allocate(8, 0)]
  for block in blocks {
    expect b.free(block) fails WrongHeap {}
    expect b.resize(block, 2000) fails WrongHeap {}
    expect b.hand_over(block, 1) fails WrongHeap {}
    expect b.bytes(block) fails WrongHeap {}
  }

  cursor = a.start_census()
  expect b.advance(cursor, 1) fails WrongHeap {}
  expect b.position(cursor) fails WrongHeap {}
  expect b.cancel_census(cursor) fails WrongHeap {}
}

test "an id that's left out is 0, and heaps with the same id can't be told apart" {
  var a = Heap.new(1024), b = Heap.new(1024, id: 0), c = Heap.new(1024, id: 255)
  block = a.allocate(100, 0)
  _ = b.allocate(40, 0)
  _ = c.allocate(40, 0)
  expect b.bytes(block).size == 40
  expect c.bytes(block) fails WrongHeap {}
}
