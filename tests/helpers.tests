import census { Block, Cursor, Heap, Report, Survivors }

// Allocates blocks of 10, 11, 12... bytes for owners 0, 1, 2... Their headers are 32 bytes apart.
pub fn allocate_row(edit heap: Heap, count: Size) -> List<Block> {
  require count <= 7

  List.filled_by(count, index => heap.allocate(10 + index, u8(index)))
}

pub fn finish(edit heap: Heap, cursor: Cursor) -> Report {
  heap.advance(cursor, 1 << 56) else panic("no heap has that many headers")
}

pub fn take_census(edit heap: Heap) -> Report { finish(edit heap, heap.start_census()) }

pub fn survivors_in(report: Report) -> Survivors {
  report.survivors() else panic("it wasn't a search")
}

pub fn handles_in(report: Report) -> List<Block> {
  survivors_in(report).oldest.map(found => found.block)
}

// Returns the offset, owner and size of each that's listed.
pub fn entries_in(report: Report) -> List<(Int, Int, Int)> {
  survivors_in(report).oldest
    .map(found => (found.block.offset(), Int(found.owner), Int(found.size)))
}
