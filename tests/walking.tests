import census { Heap, Report, Total }
import ./helpers { allocate_row, finish, take_census }

fn expect_row(report: Report, count: Size) {
  for owner in 0..count {
    expect report.by_owner(u8(owner)) == Total { blocks: 1, bytes: 10 + owner }
  }

  expect report.live.blocks == count and report.unreadable() == Total {}
  expect report.broken_headers.is_empty()
}

test "an empty heap has an empty census" {
  var heap = Heap.new(16)
  expect_row(take_census(edit heap), 0)
}

test "each header takes one unit of the budget, whether it's live or free" {
  var heap = Heap.new(1024)
  _ = allocate_row(edit heap, 4)
  cursor = heap.start_census()
  expect heap.advance(cursor, 0) is none and heap.position(cursor) == 0
  expect heap.advance(cursor, 3) is none and heap.position(cursor) == 96
  expect heap.advance(cursor, 1) is none and heap.position(cursor) == 128
  expect heap.advance(cursor, 1) is some(report) and report.live == Total { blocks: 4, bytes: 46 }
}

test "a block that's freed is counted once, wherever the cursor is" {
  var heap = Heap.new(1024)
  blocks = allocate_row(edit heap, 4)
  cursor = heap.start_census()
  _ = heap.advance(cursor, each(0..5))
  heap.free(blocks[each(0..4)])
  _ = heap.allocate(1, 0)
  expect_row(finish(edit heap, cursor), 4)
}

test "a block that's resized twice is counted once at its first size, wherever the cursor is" {
  var heap = Heap.new(1024)
  blocks = allocate_row(edit heap, 4)
  cursor = heap.start_census()
  _ = heap.advance(cursor, each(0..5))
  resized = heap.resize(blocks[each(0..4)], each(0, 16, 100))
  _ = heap.resize(resized, 200)
  expect_row(finish(edit heap, cursor), 4)
}

test "a cursor on a block that's merged moves to the header after the merge" {
  var heap = Heap.new(1024)
  blocks = allocate_row(edit heap, 5)
  cursor = heap.start_census()
  _ = heap.advance(cursor, each(2, 3))
  for index in [1, 3, 2] { heap.free(blocks[index]) }
  expect heap.position(cursor) == 128
  expect_row(finish(edit heap, cursor), 5)
}

test "a cursor on a gap that its neighbor grows over moves past it" {
  var heap = Heap.new(1024)
  blocks = allocate_row(edit heap, 3)
  heap.free(blocks[1])
  cursor = heap.start_census()
  _ = heap.advance(cursor, 1)
  _ = heap.resize(blocks[0], 40)
  expect heap.position(cursor) == 64
}

test "censuses that overlap each report their own start" {
  var heap = Heap.new(1024)
  block = heap.allocate(10, 1)
  first = heap.start_census()
  resized = heap.resize(block, 20)
  second = heap.start_census()
  heap.free(resized)
  third = heap.start_census()
  expect finish(edit heap, first).by_owner(1) == Total { blocks: 1, bytes: 10 }
  expect finish(edit heap, third).by_owner(1) == Total {}
  expect finish(edit heap, second).by_owner(1) == Total { blocks: 1, bytes: 20 }
}

test "a census finishes though the heap grows faster than it walks" {
  var heap = Heap.new(1 << 16)
  _ = allocate_row(edit heap, 3)
  cursor = heap.start_census()
  for _ in 0..3 {
    for _ in 0..10 { _ = heap.allocate(1, 0) }
    expect heap.advance(cursor, 1) is none
  }

  expect heap.advance(cursor, 1) is not none
}

test "a cursor is refused once its census has ended, and other censuses go on" {
  var heap = Heap.new(1024)
  _ = allocate_row(edit heap, 2)
  cursor = heap.start_census()
  if each(true, false) { heap.cancel_census(cursor) } else { _ = finish(edit heap, cursor) }
  later = heap.start_census()
  expect heap.advance(cursor, 1) fails census.CensusEnded {}
  expect heap.position(cursor) fails census.CensusEnded {}
  expect heap.cancel_census(cursor) fails census.CensusEnded {}
  expect_row(finish(edit heap, later), 2)
}

test "a free can take a cursor to the end, and then a budget of 0 finishes its census" {
  var heap = Heap.new(1024)
  block = heap.allocate(10, 1)
  cursor = heap.start_census()
  heap.free(block)
  expect heap.position(cursor) == 1024
  report = heap.advance(cursor, 0) else panic("the census had nothing left to read")
  expect report.live == Total { blocks: 1, bytes: 10 } and report.by_owner(1) == report.live
  expect heap.census_count() == 0
}

test "a resize that fails leaves a cursor alone, and one that moves its block takes it past" {
  var heap = Heap.new(1024)
  blocks = List.filled_by(2, _ => heap.allocate(10, 1))
  cursor = heap.start_census()
  expect heap.resize(blocks[0], 2000) fails census.OutOfMemory { size: 2000 }
  expect heap.position(cursor) == 0
  expect heap.resize(blocks[0], 100).offset() == 80
  expect heap.position(cursor) == 32
  report = finish(edit heap, cursor)
  expect report.live == Total { blocks: 2, bytes: 20 } and report.by_owner(1) == report.live
}
