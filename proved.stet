// Laws about several calls. This file is only here for its proofs, and users can't import it.

import ./census { Block, Heap, Offset, Owner, Report, SizeClass, Total, WrongHeap }
import ./src/arena { contents_are_no_header }
import ./src/ledger { Ledger, is_in_class, is_total_of, is_total_where }
import ./src/walk { counted_all, is_census_of }

// `bytes` lends exactly the bytes of a live block, and refuses any other.
pub fn read_block(heap: Heap, block: Block) -> List<u8> {
  claim (fails WrongHeap(_)) == not heap.arena.owns(block)
  claim if heap.arena.is_sound() { succeeds == heap.arena.accepts(block) }
  claim if succeeds and heap.arena.is_sound() {
    heap.arena.ledger.get(block.header_start()) is some(header)
      and result == heap.arena.memory[block.header_start() + 16..][..header.size]
  }

  claim never panics

  copy heap.bytes(block)
}

// Whatever is written to a block, it damages or mends no header, and changes no other block.
pub fn write_block(edit heap: Heap, block: Block, contents: [u8]) {
  spec others = (old heap).arena.ledger.without(block.header_start())
  claim heap.arena.has_no_new_damage(old heap.arena), heap.arena.keeps_bytes(old heap.arena, others)
  claim every at: Offset { heap.arena.is_broken(at) == (old heap).arena.is_broken(at) }
  claim identical(heap.arena.ledger, (old heap).arena.ledger)
  claim if (old heap).is_accurate() { heap.is_accurate() }
  claim if (old heap).is_undamaged() { heap.is_undamaged() }

  heap.bytes(block).copy_from(contents)
  proof contents_are_no_header(
    old heap.arena,
    heap.arena,
    heap.arena.layout.block_at(block.header_start()),
  )
}

// `memory` lends all of the heap.
pub fn read_memory(heap: Heap) -> List<u8> {
  claim result == heap.arena.memory
  claim never panics

  copy heap.memory()
}

// A stray write can break any number of headers. Unless it forges one, the censuses stay accurate.
pub fn write_anywhere(edit heap: Heap, contents: [u8]) {
  claim identical(heap.arena.ledger, (old heap).arena.ledger)
  claim if (old heap).is_accurate() {
    heap.is_accurate() or any at: Offset { heap.arena.is_forged(at) }
  }

  heap.memory().copy_from(contents)
}

// If it lists no broken header, a finished census has the exact totals of what was live at its
// start.
pub proof fn totals_are_exact(report: Report, live: Ledger, owner: Owner, class: SizeClass) {
  require is_census_of(report, live), report.broken_headers.is_empty()
  claim is_total_of(report.live, live), report.unreadable() == Total {}
  claim is_total_where(report.by_owner(owner), live, header => header.owner == owner)
  claim is_total_where(report.by_size(class), live, header => is_in_class(header.size, class))
  claim is_total_where(
    report.by_owner_and_size(owner, class),
    live,
    header => header.owner == owner and is_in_class(header.size, class),
  )

  counted_all(report, live)
}

// Live blocks are inside the heap and don't overlap, even if every header is broken or forged.
pub proof fn blocks_are_apart(heap: Heap, low: Offset, high: Offset) {
  claim if heap.arena.ledger.get(low) is some(header) {
    low % 16 == 0
      and low + 16 + header.size <= heap.arena.memory.size
      and if low < high and heap.arena.ledger.has(high) { low + 16 + header.size <= high }
  }
}

// Each of the next three laws takes two heaps that differ only in their censuses, and makes the
// same call on both. They answer alike, and still differ only in their censuses. Starting,
// advancing or canceling a census keeps that true as well, so no run of calls can tell whether one
// was taken.

pub fn allocate_in_both(edit a: Heap, edit b: Heap, size: Size, owner: Owner) -> (Block?, Block?) {
  claim if (old a).has_same_blocks(old b) { result.0 == result.1 and a.has_same_blocks(b) }

  (some(a.allocate(size, owner)) catch _ { none }, some(b.allocate(size, owner)) catch _ { none })
}

pub fn resize_in_both(edit a: Heap, edit b: Heap, block: Block, size: Size) -> (Block?, Block?) {
  claim if (old a).has_same_blocks(old b) { result.0 == result.1 and a.has_same_blocks(b) }

  (some(a.resize(block, size)) catch _ { none }, some(b.resize(block, size)) catch _ { none })
}

pub fn free_in_both(edit a: Heap, edit b: Heap, block: Block) -> (Bool, Bool) {
  claim if (old a).has_same_blocks(old b) { result.0 == result.1 and a.has_same_blocks(b) }

  (try_free(edit a, block), try_free(edit b, block))
}

fn try_free(edit heap: Heap, block: Block) -> Bool {
  heap.free(block) catch _ { return false }
  true
}
