// A call that uses a free block writes over its header. If that was broken, the heap remembers.

import census { Block, BrokenHeader, Heap, OutOfMemory, Report, Total }
import ./helpers { break_header, entries_in, finish, repair_header, take_census }

fn free_header(at: Int, span: Int) -> BrokenHeader { BrokenHeader { at, span, is_free: true } }

fn expect_damage(report: Report, listed: [BrokenHeader], erased: Int, last: BrokenHeader?) {
  expect report.broken_headers == listed
  expect report.erased_count == erased
  expect report.last_erased == last
}

// A driver writes 36 bytes to a block of 32.
fn overrun(edit heap: Heap) {
  block = heap.allocate(32, 0)
  heap.memory()[block.offset()..][..36].fill(0xa5)
}

// Leaves live blocks at 32 and 96, and gaps with broken headers at 0, 64 and 128. Returns the
// first.
fn break_three_gaps(edit heap: Heap) -> Block {
  blocks = List.filled_by(4, _ => heap.allocate(16, 0))
  heap.free(blocks[0])
  heap.free(blocks[2])
  for at in [0, 64, 128] { break_header(edit heap, at) }
  blocks[1]
}

test "an overrun is still reported after an allocation has overwritten the header that it broke" {
  var heap = Heap.new(1024)
  overrun(edit heap)
  expect_damage(take_census(edit heap), [free_header(48, 976)], 0, none)
  expect heap.allocate(8, 0).offset() == 64
  for _ in 0..2 {
    expect_damage(take_census(edit heap), [], 1, free_header(48, 976))
  }
}

test "a header that's erased during a census is listed by that one, and counted by the next" {
  var heap = Heap.new(1024)
  overrun(edit heap)
  cursor = heap.start_census()
  _ = heap.allocate(8, 0)
  expect_damage(finish(edit heap, cursor), [free_header(48, 976)], 0, none)
  expect_damage(take_census(edit heap), [], 1, free_header(48, 976))
}

test "a call that fails erases nothing, and a free erases the headers on both sides" {
  var heap = Heap.new(1024)
  block = break_three_gaps(edit heap)
  expect heap.allocate(2000, 0) fails OutOfMemory { size: 2000 }
  expect heap.resize(block, 2000) fails OutOfMemory { size: 2000 }
  all_three = [free_header(0, 32), free_header(64, 32), free_header(128, 896)]
  expect_damage(take_census(edit heap), all_three, 0, none)

  heap.free(block)
  expect_damage(take_census(edit heap), [free_header(128, 896)], 2, free_header(64, 32))
}

test "a block that moves erases the headers beside it, and the one where it lands" {
  var heap = Heap.new(1024)
  block = break_three_gaps(edit heap)
  expect heap.resize(block, 200).offset() == 144
  expect_damage(take_census(edit heap), [], 3, free_header(128, 896))
}

test "a block that's resized where it is erases only the header after it" {
  var heap = Heap.new(1024)
  block = break_three_gaps(edit heap)
  expect heap.resize(block, each(40, 16, 0)).offset() == 48
  kept = [free_header(0, 32), free_header(128, 896)]
  expect_damage(take_census(edit heap), kept, 1, free_header(64, 32))
}

test "the last header erased is a call's highest, but a later call's though it's lower" {
  var heap = Heap.new(1024)
  blocks = [200, 16, 16, 16, 16].map(size => heap.allocate(size, 0))
  heap.free(blocks[0])
  heap.free(blocks[3])
  for at in [0, 288] { break_header(edit heap, at) }
  expect heap.resize(blocks[2], 100).offset() == 16
  expect_damage(take_census(edit heap), [], 2, free_header(288, 32))

  break_header(edit heap, 128)
  _ = heap.allocate(0, 0)
  expect_damage(take_census(edit heap), [], 3, free_header(128, 96))
}

test "a header that's repaired in time isn't counted" {
  var heap = Heap.new(1024)
  break_header(edit heap, 0)
  repair_header(edit heap, 0)
  _ = heap.allocate(8, 0)
  expect_damage(take_census(edit heap), [], 0, none)
}

test "a header that's erased ahead of the cursor is listed before a lower one" {
  var heap = Heap.new(1024)
  for _ in 0..4 { _ = heap.allocate(10, 1) }
  for at in [0, 128] { break_header(edit heap, at) }
  cursor = heap.start_census()
  expect heap.allocate(10, 1).offset() == 144
  lowest = BrokenHeader { at: 0, span: 32, is_free: false }
  expect_damage(finish(edit heap, cursor), [free_header(128, 896), lowest], 0, none)
  expect_damage(take_census(edit heap), [lowest], 1, free_header(128, 896))
}

test "a search lists the headers that a resize and a free erase, and the next census counts them" {
  var heap = Heap.new(1024)
  blocks = [100, 10, 10, 10].map(size => heap.allocate(size, 1))
  heap.free(blocks[0])
  for at in [0, 224] { break_header(edit heap, at) }
  cursor = heap.start_search(10)
  expect heap.resize(blocks[2], 50).offset() == 16
  heap.free(heap.hand_over(blocks[3], 9))
  report = finish(edit heap, cursor)
  expect entries_in(report) == [(144, 1, 10), (176, 1, 10), (208, 1, 10)]
  expect_damage(report, [free_header(0, 128), free_header(224, 800)], 0, none)

  next = take_census(edit heap)
  expect next.live == Total { blocks: 2, bytes: 60 }
  expect_damage(next, [], 2, free_header(224, 800))
}
