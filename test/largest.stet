// Runs the largest heap there can be, where offsets and sizes need all of their 32 bits. Most of
// its bytes are never touched, so it needs far less than 4 GiB.

import census { Block, BrokenHeader, Cursor, Heap, Report, Survivor, Total }
import random

const capacity = (1 << 32) - 16

fn check(is_true: Bool, what: Str) {
  if not is_true { panic("expected that {what}") }
}

fn finish(edit heap: Heap, cursor: Cursor) -> Report {
  heap.advance(cursor, capacity) else panic("no heap has that many headers")
}

fn check_extremes(edit heap: Heap) {
  whole = heap.allocate(capacity - 16, 255)
  cursor = heap.start_census()
  search = heap.start_search(1, owner: 255, class: 32)
  shrunk = heap.resize(whole, capacity - 32)
  top = heap.allocate(0, 0)
  check(top.offset() == capacity, "an empty block fits at the very top")
  total = finish(edit heap, cursor).by_owner_and_size(255, 32)
  check(total == Total { blocks: 1, bytes: capacity - 16 }, "the largest block is counted")
  largest = Survivor { block: whole, owner: 255, size: u32(capacity - 16) }
  check(finish(edit heap, search).survivors()?.oldest == [largest], "the largest block is listed")
  highest = Survivor { block: top, owner: 0, size: 0 }
  report = finish(edit heap, heap.start_search(1, class: 0))
  check(report.survivors()?.oldest == [highest], "the highest block is listed")
  heap.free(shrunk)
  heap.free(top)
}

// The first header has the longest span there can be, and the second the highest offset.
fn check_erasures(edit heap: Heap) {
  heap.memory()[0] ^= 1  // This breaks the first header.
  block = heap.allocate(capacity - 32, 0)
  longest = BrokenHeader { at: 0, span: capacity, is_free: true }
  check(finish(edit heap, heap.start_census()).last_erased == longest, "the span is kept")

  heap.memory()[capacity - 1] ^= 1  // This breaks the last header.
  heap.free(block)
  report = finish(edit heap, heap.start_census())
  highest = BrokenHeader { at: capacity - 16, span: 16, is_free: true }
  check(report.erased_count == 2 and report.last_erased == highest, "the offset is kept")
}

// A twin's headers have the longest span and the highest offset, and its id differs in one half.
fn check_twin(edit heap: Heap, id: census.HeapId) {
  var twin = Heap.new(capacity, id)
  blocks = [heap.allocate(capacity - 32, 0), heap.allocate(0, 0)]
  for size in [capacity - 32, 0] { _ = twin.allocate(size, 0) }
  swap_headers(edit heap, edit twin)
  broken = finish(edit heap, heap.start_census()).broken_headers.map(header => header.at)
  check(broken == [0, capacity - 16], "the headers of heap {id} are broken")
  swap_headers(edit heap, edit twin)
  for block in blocks { heap.free(block) }
}

fn swap_headers(edit a: Heap, edit b: Heap) {
  for start in [0, capacity - 16] {
    for at in start..start + 16 { swap(edit a.memory()[at], edit b.memory()[at]) }
  }
}

// If a hand-over copied the block, a million of these would take days.
fn check_hand_overs(edit heap: Heap) {
  var large = heap.allocate(capacity - 32, 1)
  top = heap.allocate(0, 1)
  heap.bytes(large)[capacity - 33] = 7
  cursor = heap.start_census()
  for _ in 0..1_000_000 { large = heap.hand_over(large, 254) }
  handed = heap.hand_over(top, 254)
  check(large.offset() == 16 and handed.offset() == capacity, "neither block moves")
  check(heap.bytes(large)[capacity - 33] == 7, "the last byte is kept")

  both = Total { blocks: 2, bytes: capacity - 32 }
  check(finish(edit heap, cursor).by_owner(1) == both, "a running census has the first owner")
  check(finish(edit heap, heap.start_census()).by_owner(254) == both, "a new one has the second")
  heap.free(large)
  heap.free(handed)
}

data Held { block: Block, size: Size, owner: u8 }

fn allocate_random(edit heap: Heap, edit rng: random.Rng) -> Held {
  (size, owner) = (rng.below(100), u8(rng.below(256)))
  Held { block: heap.allocate(size, owner), size, owner }
}

// A million blocks above the 4 GB mark keep changing while a census and a search each read four
// headers at a time.
fn check_turnover(edit heap: Heap) {
  ballast = heap.allocate(4_000_000_000, 0)
  after_ballast = heap.mark()
  var rng = random.new(1)
  var blocks = List.filled_by(1_000_000, _ => allocate_random(edit heap, edit rng))
  var expected = List.filled(256, Total {})
  expected[0] = Total { blocks: 1, bytes: heap.bytes(ballast).size }
  for held in blocks {
    expected[held.owner] = expected[held.owner].plus(Total { blocks: 1, bytes: held.size })
  }

  oldest = blocks[..1000].map(held => Survivor {
    block: held.block,
    owner: held.owner,
    size: u32(held.size),
  })

  survivors = Total { blocks: blocks.size, bytes: blocks.sum(held => held.size) }
  search = heap.start_search(1000, after: after_ballast)
  cursor = heap.start_census()
  loop {
    edit held = blocks[rng.below(blocks.size)]
    if rng.chance(0.5) {
      held.block = heap.resize(held.block, rng.below(200))
    } else {
      heap.free(held.block)
      held = allocate_random(edit heap, edit rng)
    }

    searched = heap.advance(search, 4)
    report = heap.advance(cursor, 4) else continue
    found = searched?.survivors() else panic("a search should finish when a census does")
    check(found.total() == survivors and found.oldest == oldest, "the survivors are found")
    for owner, total in expected {
      check(report.by_owner(u8(owner)) == total, "owner {owner} adds up")
    }

    check(report.broken_headers.is_empty(), "no header is broken")
    return
  }
}

fn main() {
  var heap = Heap.new(capacity + 15, id: 255)
  check_extremes(edit heap)
  check_erasures(edit heap)
  for id in [15, 240] { check_twin(edit heap, id) }
  check_hand_overs(edit heap)
  check_turnover(edit heap)
}
