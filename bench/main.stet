// Times the heap under a steady turnover of blocks, with and without censuses running.

import census { Block, Cursor, Heap }
import random

const rounds = 2_000_000

// Most blocks are small, and a few are up to 2 KiB.
fn random_size(bits: u64) -> Size {
  Size((bits >> 4) & if (bits & 15) == 0 { 2047 } else { 127 })
}

fn nanoseconds_each(start: MonotonicTime, count: Int) -> Text {
  ((Clock.monotonic() - start).float_seconds() * 1e9 / F64(count)).to_fixed(1)
}

// Each round frees a random block and allocates another, and each census reads one header.
fn time_turnover(edit heap: Heap, edit blocks: [Block], census_count: Size) {
  var rng = random.new(census_count), cursors = List<Cursor>()
  for _ in 0..census_count { cursors.push(heap.start_census()) }

  start = Clock.monotonic()
  for _ in 0..rounds {
    edit block = blocks[rng.below(blocks.size)]
    heap.free(block)
    block = heap.allocate(random_size(rng.next()), 0)
    for edit cursor in cursors {
      if heap.advance(cursor, 1) is not none { cursor = heap.start_census() }
    }
  }

  Console.print(
    "  free and allocate, {census_count} censuses: {nanoseconds_each(start, rounds)} ns"
  )
  for cursor in cursors { heap.cancel_census(cursor) }
}

fn time_censuses(edit heap: Heap, block_count: Size) {
  walks = rounds.ceil_div(block_count)
  var start = Clock.monotonic()
  for _ in 0..walks {
    cursor = heap.start_census()
    while heap.advance(cursor, 16) is none {}
  }

  Console.print("  walk, for each live block: {nanoseconds_each(start, walks * block_count)} ns")

  start = Clock.monotonic()
  for _ in 0..1000 { heap.cancel_census(heap.start_census()) }
  Console.print("  start and cancel a census: {nanoseconds_each(start, 1000)} ns")
}

// This is the worst order for a search, since each block is older than all that it has listed.
fn time_search(limit: census.Limit) {
  var heap = Heap.new(64 << 20)
  blocks = List.filled_by(1_000_000, _ => heap.allocate(16, 0))
  for _, block in reverse blocks { _ = heap.resize(block, 15) }
  start = Clock.monotonic()
  cursor = heap.start_search(limit)
  while heap.advance(cursor, 16) is none {}
  Console.print(
    "search with a limit of {limit}, for each block: {nanoseconds_each(start, blocks.size)} ns"
  )
}

fn time_heap(block_count: Size) {
  Console.print("{block_count.with_commas()} live blocks")
  var heap = Heap.new(block_count * 400), rng = random.new(99)
  start = Clock.monotonic()
  var blocks = List.filled_by(block_count, _ => heap.allocate(random_size(rng.next()), 0))
  Console.print("  allocate, while filling: {nanoseconds_each(start, block_count)} ns")
  for census_count in [0, 1, 4] { time_turnover(edit heap, edit blocks, census_count) }
  time_censuses(edit heap, block_count)
}

fn main() {
  for block_count in [1_000, 100_000, 10_000_000] { time_heap(block_count) }
  for limit in [0, 10, 1000] { time_search(limit) }
}
