// What the heap's calls ask of the host's memory.

import census { Heap, Report, Total }
import random
import sim
import ./helpers { allocate_row, finish, take_census }

test "a census of a million blocks asks for no memory once it has started" {
  set_time_limit(120s)
  var heap = Heap.new(64 << 20), report: Report? = none
  blocks = List.filled_by(1_000_000, _ => heap.allocate(16, 0))
  cursor = heap.start_census()
  asked = sim.bytes_allocated(() => {
    for index in 0..blocks.size by 2 { heap.free(blocks[index]) }
    report = finish(edit heap, cursor)
  })

  expect asked == 0
  expect report?.by_owner(0) == Total { blocks: 1_000_000, bytes: 16_000_000 }
}

test "no call asks for memory while censuses run, whatever the owners and sizes" (seed: u32) {
  var heap = Heap.new(8 << 20), rng = random.new(seed)
  var blocks = List.filled_by(30, _ => heap.allocate(random_size(edit rng), u8(rng.below(256))))
  var cursors = List.filled_by(3, _ => heap.start_census())
  asked = sim.bytes_allocated(() => {
    while cursors.last() is some(cursor) {
      edit block = blocks[rng.below(blocks.size)]
      if rng.chance(0.5) {
        block = heap.resize(block, random_size(edit rng))
      } else {
        heap.free(block)
        block = heap.allocate(random_size(edit rng), u8(rng.below(256)))
      }

      _ = heap.position(cursor)
      if heap.advance(cursor, rng.below(4)) is not none { _ = cursors.pop() }
    }
  })

  expect asked == 0
}

fn random_size(edit rng: random.Rng) -> Size { rng.below(1 << rng.below(18)) }

test "a census that has listed a broken header asks for no more memory until it meets another" {
  var heap = Heap.new(1 << 16)
  for _ in 0..1000 { _ = heap.allocate(1, 0) }
  heap.memory()[0] ^= 1
  cursor = heap.start_census()
  expect sim.bytes_allocated(() => { _ = heap.advance(cursor, 1) }) > 0
  expect sim.bytes_allocated(() => { _ = finish(edit heap, cursor) }) == 0
}

test "counting erased headers asks for no memory" {
  var heap = Heap.new(1024)
  blocks = allocate_row(edit heap, 6)
  for index in [0, 2, 4] { heap.free(blocks[index]) }
  for at in [0, 64, 128, 192] { heap.memory()[at] ^= 1 }
  asked = sim.bytes_allocated(() => {
    _ = heap.allocate(1, 0)
    heap.free(blocks[1])
    _ = heap.resize(blocks[3], 500)
  })

  expect asked == 0 and take_census(edit heap).erased_count == 4
}

test "a plain census asks for no more memory than it did before there were searches" {
  var heap = Heap.new(1024)
  expect sim.bytes_allocated(() => { _ = heap.start_census() }) <= 704
}
