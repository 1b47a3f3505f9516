// What the heap's calls ask of the host's memory.

import census { Heap, Report, Total }
import random
import sim
import ./helpers { allocate_row, break_header, finish, take_census }

test "a census of a million blocks asks for no memory once it has started" {
  set_time_limit(120s)
  var heap = Heap.new(64 << 20), report: Report? = none
  blocks = List.filled_by(1_000_000, _ => heap.allocate(16, 0))
  cursor = heap.start_census()
  asked = sim.bytes_allocated(() => {
    for index in 0..blocks.size by 2 { heap.free(blocks[index]) }
    report = finish(edit heap, cursor)
  })

  expect asked == 0
  expect report?.by_owner(0) == Total { blocks: 1_000_000, bytes: 16_000_000 }
}

test "no call asks for memory while censuses and searches run, whatever the owners and sizes" (
  seed: u32,
) {
  var heap = Heap.new(8 << 20), rng = random.new(seed)
  var blocks = List.filled_by(30, _ => heap.allocate(random_size(edit rng), u8(rng.below(256))))
  var cursors = List.filled_by(3, _ => heap.start_census())
  for limit in [0, 1, 7, 1000] {
    cursors.insert(rng.below(cursors.size), heap.start_search(limit))
  }

  asked = sim.bytes_allocated(() => {
    while cursors.last() is some(cursor) {
      edit block = blocks[rng.below(blocks.size)]
      if rng.chance(0.5) {
        block = heap.resize(block, random_size(edit rng))
      } else {
        heap.free(block)
        block = heap.allocate(random_size(edit rng), u8(rng.below(256)))
      }

      _ = heap.position(cursor)
      if heap.advance(cursor, rng.below(4)) is not none { _ = cursors.pop() }
    }
  })

  expect asked == 0
}

test "a hand-over asks for no memory, even to an owner that no running table has room for" {
  var heap = Heap.new(1024)
  blocks = allocate_row(edit heap, 3)
  cursors = [heap.start_census(), heap.start_search(10)]
  asked = sim.bytes_allocated(() => {
    for block in blocks { _ = heap.hand_over(block, 255) }
    for cursor in cursors { _ = finish(edit heap, cursor) }
  })

  expect asked == 0 and take_census(edit heap).by_owner(255).blocks == 3
}

fn random_size(edit rng: random.Rng) -> Size { rng.below(1 << rng.below(18)) }

test "a census that has listed a broken header asks for no more memory until it meets another" {
  var heap = Heap.new(1 << 16)
  for _ in 0..1000 { _ = heap.allocate(1, 0) }
  break_header(edit heap, 0)
  cursor = if each(true, false) { heap.start_census() } else { heap.start_search(1000) }
  expect sim.bytes_allocated(() => { _ = heap.advance(cursor, 1) }) > 0
  expect sim.bytes_allocated(() => { _ = finish(edit heap, cursor) }) == 0
}

test "counting erased headers asks for no memory" {
  var heap = Heap.new(1024)
  blocks = allocate_row(edit heap, 6)
  for index in [0, 2, 4] { heap.free(blocks[index]) }
  for at in [0, 64, 128, 192] { break_header(edit heap, at) }
  asked = sim.bytes_allocated(() => {
    _ = heap.allocate(1, 0)
    heap.free(blocks[1])
    _ = heap.resize(blocks[3], 500)
  })

  expect asked == 0 and take_census(edit heap).erased_count == 4
}

test "a plain census asks for just its table and its place among the running censuses" {
  // A new heap's table has one owner's row, which is 16 bytes for each of the 33 size classes.
  table_size = 528

  // This is what one running census takes today. A search's extra state mustn't add to it.
  place_size = 176

  var heap = Heap.new(1024)
  expect sim.bytes_allocated(() => { _ = heap.start_census() }) <= table_size + place_size
}

test "a search of a million blocks, newest first, asks for no memory once it has started" {
  set_time_limit(120s)
  var heap = Heap.new(64 << 20), report: Report? = none
  var blocks = List.filled_by(1_000_000, _ => heap.allocate(16, 0))
  for index in reverse 0..blocks.size { blocks[index] = heap.resize(blocks[index], 15) }
  cursor = heap.start_search(1000)
  asked = sim.bytes_allocated(() => {
    for index in 0..blocks.size by 2 { heap.free(blocks[index]) }
    while report is none { report = heap.advance(cursor, 8) }
    _ = report?.survivors()
  })

  expect asked == 0
  found = report?.survivors() else panic("it was a search")
  expect found.total() == Total { blocks: 1_000_000, bytes: 15_000_000 }
  offsets = found.oldest.map(entry => entry.block.offset())
  expect offsets == List.filled_by(1000, index => 31_999_984 - 32 * index)
  expect offsets.last() == 31_968_016
}

test "a search asks for no more memory in a full heap than in an empty one" {
  var empty = Heap.new(1024), full = Heap.new(1 << 20)
  for _ in 0..1 << 15 { _ = full.allocate(16, 0) }
  limit = each(0, 10, 1000)
  expect sim.bytes_allocated(() => { _ = full.start_search(limit) })
    == sim.bytes_allocated(() => { _ = empty.start_search(limit) })
}

test "taking a mark asks for no memory, and nor does a search that's refused" {
  var heap = Heap.new(1024)
  asked = sim.bytes_allocated(() => {
    first = heap.mark()
    _ = heap.allocate(1, 0)
    _ = heap.start_search(1000, heap.mark(), first) catch census.MarksOutOfOrder { return }
    panic("the marks were out of order")
  })

  expect asked == 0
}
