import census { Block, Cursor, Heap, Report, Survivors }

// Allocates blocks of 10, 11, 12... bytes for owners 0, 1, 2... Their headers are 32 bytes apart.
pub fn allocate_row(edit heap: Heap, count: Size) -> List<Block> {
  require count <= 7

  List.filled_by(count, index => heap.allocate(10 + index, u8(index)))
}

pub fn finish(edit heap: Heap, cursor: Cursor) -> Report {
  heap.advance(cursor, 1 << 56) else panic("no heap has that many headers")
}

pub fn take_census(edit heap: Heap) -> Report { finish(edit heap, heap.start_census()) }

pub fn survivors_in(report: Report) -> Survivors {
  report.survivors() else panic("it wasn't a search")
}

pub fn handles_in(report: Report) -> List<Block> {
  survivors_in(report).oldest.map(found => found.block)
}

// Returns the offset, owner and size of each that's listed.
pub fn entries_in(report: Report) -> List<(Int, Int, Int)> {
  survivors_in(report).oldest
    .map(found => (found.block.offset(), Int(found.owner), Int(found.size)))
}

// Leaks a block of 0, 1, 2... bytes for each flag, and breaks its header if the flag is set.
// Returns the warnings that a hunt should give, of which there's at most one.
pub fn leak_with_damage(edit heap: Heap, is_broken: [Bool]) -> List<Text> {
  var count = 0, bytes = 0
  for size, breaks in is_broken {
    block = heap.allocate(size, 2)
    if breaks {
      heap.memory()[block.offset() - 1] ^= 1
      count += 1
      bytes += size
    }
  }

  match count {
    0 => []
    1 => ["1 block of {bytes} bytes was unreadable and may be a leak"]
    else => ["{count} blocks of {bytes} bytes were unreadable and may be leaks"]
  }
}
