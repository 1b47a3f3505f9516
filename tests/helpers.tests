import census { Block, Cursor, Heap, Limit, Mark, Owner, Report, SizeClass, Survivors }

// Allocates blocks of 10, 11, 12... bytes for owners 0, 1, 2... Their headers are 32 bytes apart.
pub fn allocate_row(edit heap: Heap, count: Size) -> List<Block> {
  require count <= 7

  List.filled_by(count, index => heap.allocate(10 + index, u8(index)))
}

// Flips one bit of the header that starts at `at`.
pub fn break_header(edit heap: Heap, at: Size, byte: Size = 0, bit: Size = 0) {
  require at % 16 == 0, byte < 16, bit < 8

  heap.memory()[at + byte] ^= u8(1) << bit
}

// Flips the bit back.
pub fn repair_header(edit heap: Heap, at: Size, byte: Size = 0) {
  break_header(edit heap, at, byte)
}

pub fn finish(edit heap: Heap, cursor: Cursor) -> Report {
  heap.advance(cursor, 1 << 56) else panic("no heap has that many headers")
}

pub fn take_census(edit heap: Heap) -> Report { finish(edit heap, heap.start_census()) }

pub fn run_search(
  edit heap: Heap,
  after: Mark? = none,
  before: Mark? = none,
  owner: Owner? = none,
  class: SizeClass? = none,
  limit: Limit = 10,
) -> Report {
  finish(edit heap, heap.start_search(limit, after, before, owner, class))
}

pub fn survivors_in(report: Report) -> Survivors {
  report.survivors() else panic("it wasn't a search")
}

pub fn handles_in(report: Report) -> List<Block> {
  survivors_in(report).oldest.map(found => found.block)
}

// Returns the offset, owner and size of each that's listed.
pub fn entries_in(report: Report) -> List<(Int, Int, Int)> {
  survivors_in(report).oldest
    .map(found => (found.block.offset(), Int(found.owner), Int(found.size)))
}
