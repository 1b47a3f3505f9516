import census { BrokenHeader, Heap, Total, WrongHeap }
import ./helpers { break_header, finish, take_census }

test "a heap refuses another's block and cursor, though they're in the same place as its own" {
  var a = Heap.new(1024, id: 1), b = Heap.new(1024, id: 2)
  block_a = a.allocate(100, 0)
  _ = b.allocate(40, 0)
  cursor_a = a.start_census()
  cursor_b = b.start_census()

  expect b.free(block_a) fails WrongHeap {}
  expect b.resize(block_a, 8) fails WrongHeap {}
  expect b.hand_over(block_a, 1) fails WrongHeap {}
  expect b.bytes(block_a) fails WrongHeap {}
  expect b.advance(cursor_a, 1) fails WrongHeap {}
  expect b.position(cursor_a) fails WrongHeap {}
  expect b.cancel_census(cursor_a) fails WrongHeap {}

  expect finish(edit b, cursor_b).by_owner(0) == Total { blocks: 1, bytes: 40 }
  expect finish(edit a, cursor_a).by_owner(0) == Total { blocks: 1, bytes: 100 }
  a.free(block_a)
  expect b.free(block_a) fails WrongHeap {}
}

test "another heap's block or cursor is refused ahead of any other failure" {
  var a = Heap.new(1024, id: 1 << each(0..8)), b = Heap.new(64)
  _ = b.allocate(8, 0)
  break_header(edit b, 0)

  // In b, the first is at a broken header, the second at a free one, and the third past the end.
  blocks = [a.allocate(8, 0), a.allocate(100, 0), a.allocate(8, 0)]
  for block in blocks {
    expect b.free(block) fails WrongHeap {}
    expect b.resize(block, 2000) fails WrongHeap {}
    expect b.hand_over(block, 1) fails WrongHeap {}
    expect b.bytes(block) fails WrongHeap {}
  }

  cursor = a.start_census()
  expect b.advance(cursor, 1) fails WrongHeap {}
  expect b.position(cursor) fails WrongHeap {}
  expect b.cancel_census(cursor) fails WrongHeap {}
}

test "an id that's left out is 0, and heaps with the same id can't be told apart" {
  var a = Heap.new(1024), b = Heap.new(1024, id: 0), c = Heap.new(1024, id: 255)
  block = a.allocate(100, 0)
  _ = b.allocate(40, 0)
  _ = c.allocate(40, 0)
  expect b.bytes(block).size == 40
  expect c.bytes(block) fails WrongHeap {}
}

test "a live header that an overrun copies from another heap is broken" {
  var a = Heap.new(1024, id: 1), b = Heap.new(1024, id: 2)
  for size in [32, 100] { _ = a.allocate(size, 1) }
  _ = b.allocate(32, 2)
  overrun = b.allocate(110, 2)
  b.memory()[16..64].copy_from(a.memory()[16..64])

  report = take_census(edit b)
  expect report.broken_headers == [BrokenHeader { at: 48, span: 128, is_free: false }]
  expect report.by_owner(2) == Total { blocks: 1, bytes: 32 } and report.by_owner(1) == Total {}
  expect report.unreadable() == Total { blocks: 1, bytes: 110 }
  expect b.bytes(overrun) fails :broken_header
  expect b.free(overrun) fails :broken_header
}

test "a free header from another heap is broken and then erased, unless the ids are the same" {
  id = each(1, 2)
  var heap = Heap.new(1024, id: 2)
  heap.memory().copy_from(Heap.new(1024, id).memory())
  broken: List<BrokenHeader> = if id == 2 {
    []
  } else {
    [BrokenHeader { at: 0, span: 1024, is_free: true }]
  }

  first = take_census(edit heap)
  expect first.broken_headers == broken and first.erased_count == 0
  expect heap.allocate(8, 0).offset() == 16
  second = take_census(edit heap)
  expect second.broken_headers.is_empty() and second.erased_count == broken.size
}

fn full_of_empty_blocks(id: census.HeapId) -> Heap {
  var heap = Heap.new(1024, id)
  for _ in 0..64 { _ = heap.allocate(0, 0) }
  heap
}

test "no other id makes up for a header's being at another offset" {
  first = full_of_empty_blocks(0)
  var heap = full_of_empty_blocks(each(1..=255))
  for at in 0..1024 by 16 { heap.memory()[at..at + 16].copy_from(first.memory()[..16]) }
  report = take_census(edit heap)
  expect report.broken_headers.size == 64 and report.unreadable().blocks == 64
}

// Frees each block whose size is odd, so that there are free headers among the live ones.
fn laid_out(id: census.HeapId, sizes: [u8]) -> Heap {
  var heap = Heap.new(4096, id)
  blocks = sizes.filter_map(size => some(heap.allocate(size, 1)) catch _ { none })
  for block in blocks {
    if heap.bytes(block).size % 2 == 1 { heap.free(block) }
  }

  heap
}

test "a twin's headers are all broken, just if its id is different" (
  id: census.HeapId,
  twin_id: census.HeapId,
  sizes: List<u8>,
) {
  var heap = laid_out(id, sizes), wiped = laid_out(id, sizes)
  heap.memory().copy_from(laid_out(twin_id, sizes).memory())
  if id != twin_id { wiped.memory().fill(0xff) }
  expect take_census(edit heap).broken_headers == take_census(edit wiped).broken_headers
}
