// Ages a heap by real calls, until its stamps no longer fit in the header's first word.

import census { BadBlock, Heap, Total }

fn main() {
  var heap = Heap.new(1024)
  _ = heap.allocate(100, 1)
  first = heap.allocate(8, 2)
  var latest = first
  for _ in 0..1 << 24 { latest = heap.resize(latest, 8) }

  // The two have the same place, and stamps that are alike in their low 24 bits.
  is_refused = (some(heap.bytes(first).size) catch BadBlock.stale { none }) is none
  if not is_refused { panic("a stale block was accepted") }

  report = heap.advance(heap.start_census(), 3) else panic("the heap has only three headers")
  if report.by_owner(1).plus(report.by_owner(2)) != (Total { blocks: 2, bytes: 108 }) {
    panic("the census missed a live block")
  }
}
