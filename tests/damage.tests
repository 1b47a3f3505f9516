import census { BrokenHeader, Heap, Total }
import ./helpers { allocate_row, break_header, finish, repair_header, take_census }

test "a broken header is reported, and the blocks after it are still counted" {
  var heap = Heap.new(1024)
  _ = allocate_row(edit heap, 3)
  break_header(edit heap, 32, byte: each(0..16), bit: 4)
  report = take_census(edit heap)
  expect report.broken_headers == [BrokenHeader { at: 32, span: 32, is_free: false }]
  expect report.unreadable() == Total { blocks: 1, bytes: 11 }
  expect report.by_owner(1) == Total {} and report.by_owner(2) == Total { blocks: 1, bytes: 12 }
}

test "a header with three flipped bits is reported, and its block isn't taken for a newer one" {
  var heap = Heap.new(1024)
  block = heap.allocate(100, 1)
  for byte in [3, 5, 7] { break_header(edit heap, 0, byte, bit: 7) }
  expect take_census(edit heap).broken_headers
    == [BrokenHeader { at: 0, span: 128, is_free: false }]
  expect heap.free(block) fails :broken_header
}

test "every header is reported when all of memory is wiped" {
  var heap = Heap.new(1024)
  _ = allocate_row(edit heap, 3)
  heap.memory().fill(each(0, 0xff))
  report = take_census(edit heap)
  expect report.broken_headers.map(header => header.at) == [0, 32, 64, 96]
  expect report.unreadable() == Total { blocks: 3, bytes: 33 }
}

test "a live block with a broken header is refused, and its neighbors still work" {
  var heap = Heap.new(96)
  blocks = allocate_row(edit heap, 3)
  break_header(edit heap, 32)
  expect heap.free(blocks[1]) fails :broken_header
  expect heap.resize(blocks[1], 1) fails :broken_header
  expect heap.bytes(blocks[1]) fails :broken_header

  heap.free(blocks[0])
  heap.free(blocks[2])
  expect heap.allocate(17, 0) fails census.OutOfMemory { size: 17 }
  expect [heap.allocate(16, 0).offset(), heap.allocate(16, 0).offset()] == [16, 80]
}

test "a broken free header is reported before it's overwritten, and its space isn't lost" {
  var heap = Heap.new(1024)
  blocks = allocate_row(edit heap, 2)
  heap.memory()[64..80].fill(0xaa)
  cursor = heap.start_census()
  match each("split", "merge", "grow") {
    "split" => _ = heap.allocate(944, 0)
    "merge" => heap.free(blocks[1])
    else => _ = heap.resize(blocks[1], 900)
  }

  expect finish(edit heap, cursor).broken_headers
    == [BrokenHeader { at: 64, span: 960, is_free: true }]
  expect take_census(edit heap).broken_headers.is_empty()
}

test "a census doesn't mend a header" {
  var heap = Heap.new(1024)
  break_header(edit heap, 0)
  for _ in 0..2 { expect take_census(edit heap).broken_headers.size == 1 }
}

test "an old header that's put back is broken if the block's span or use has changed" {
  var heap = Heap.new(1024)
  blocks = allocate_row(edit heap, 2)
  old_header = copy heap.memory()[..16]
  heap.free(blocks[0])
  is_reused = each(true, false)
  if is_reused { _ = heap.allocate(0, 0) }
  heap.memory()[..16].copy_from(old_header)
  expect take_census(edit heap).broken_headers.map(header => header.at) == [0]
  if is_reused {
    expect heap.free(blocks[0]) fails :broken_header
  } else {
    expect heap.free(blocks[0]) fails :stale
  }
}

test "a block that looks like headers inside isn't walked into" {
  var heap = Heap.new(1024)
  blocks = allocate_row(edit heap, 4)
  for block in blocks { heap.free(block) }
  _ = heap.allocate(112, 9)
  break_header(edit heap, 0)
  report = take_census(edit heap)
  expect report.broken_headers == [BrokenHeader { at: 0, span: 128, is_free: false }]
  expect report.unreadable() == report.live
}

test "a large block's broken header is listed once" {
  var heap = Heap.new(1 << 20)
  _ = heap.allocate(100_000, 0)
  break_header(edit heap, 0)
  expect take_census(edit heap).broken_headers
    == [BrokenHeader { at: 0, span: 100_016, is_free: false }]
}

test "a header that breaks behind the cursor is left for the next census" {
  var heap = Heap.new(1024)
  for _ in 0..3 { _ = heap.allocate(10, 1) }
  cursor = heap.start_census()
  _ = heap.advance(cursor, 2)
  break_header(edit heap, 0)
  report = finish(edit heap, cursor)
  expect report.broken_headers.is_empty() and report.by_owner(1) == Total { blocks: 3, bytes: 30 }

  next = take_census(edit heap)
  expect next.broken_headers == [BrokenHeader { at: 0, span: 32, is_free: false }]
  expect next.by_owner(1) == Total { blocks: 2, bytes: 20 }
  expect next.unreadable() == Total { blocks: 1, bytes: 10 }
}

test "a header that's repaired behind the cursor stays listed, though its block can be freed" {
  var heap = Heap.new(1024)
  block = heap.allocate(10, 1)
  break_header(edit heap, 0)
  cursor = heap.start_census()
  _ = heap.advance(cursor, 1)
  repair_header(edit heap, 0)
  heap.free(block)
  report = finish(edit heap, cursor)
  expect report.broken_headers == [BrokenHeader { at: 0, span: 32, is_free: false }]
  expect report.by_owner(1) == Total {} and report.unreadable() == Total { blocks: 1, bytes: 10 }

  next = take_census(edit heap)
  expect next.live == Total {} and next.broken_headers.is_empty() and next.erased_count == 0
}
