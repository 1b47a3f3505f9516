// The rules that can't be claims on `Heap` or on one of its methods. They're in three groups: what
// a caller can do with lent bytes, what follows from the claims, and how several calls compare.
//
// This file is only here for its proofs, and users can't import it.

import ./census {
  BadBlock, Block, Heap, Offset, Owner, Report, SizeClass, Survivor, Total, WrongHeap,
}
import ./src/arena { contents_are_no_header }
import ./src/header { copies_are_noticed }
import ./src/ledger {
  Ledger, is_total_by_owner, is_total_by_owner_and_size, is_total_by_size, is_total_of,
}
import ./src/report { query_of }
import ./src/search { Query, has_entry_at }
import ./src/walk { counted_all, found_all, is_census_of, is_search_of }

// ---- Lent bytes ----
//
// The claims on `Heap` leave out `bytes` and `memory`. Each of these makes one of those calls, and
// reads or writes all that it lends.

// `bytes` lends exactly the bytes of a live block, and refuses any other.
pub fn read_block(heap: Heap, block: Block) -> List<u8> {
  claim (fails WrongHeap(_)) == not heap.arena.owns(block)
  claim if heap.arena.is_sound() { succeeds == heap.arena.accepts(block) }
  claim if succeeds and heap.arena.is_sound() {
    heap.arena.ledger.get(block.header_start()) is some(header)
      and result == heap.arena.memory[block.header_start() + 16..][..header.size]
  }

  claim never panics

  copy heap.bytes(block)
}

// Whatever is written to a block, it damages or mends no header, and changes no other block.
pub fn write_block(edit heap: Heap, block: Block, contents: [u8]) {
  spec others = (old heap).arena.ledger.without(block.header_start())
  claim heap.arena.has_no_new_damage(old heap.arena), heap.arena.keeps_bytes(old heap.arena, others)
  claim every at: Offset { heap.arena.is_broken(at) == (old heap).arena.is_broken(at) }
  claim heap.differs_only_in_bytes(old heap)
  claim if (old heap).is_accurate() { heap.is_accurate() }
  claim if (old heap).is_undamaged() { heap.is_undamaged() }

  heap.bytes(block).copy_from(contents)
  proof contents_are_no_header(
    old heap.arena,
    heap.arena,
    heap.arena.layout.block_at(block.header_start()),
  )
}

// `memory` lends all of the heap.
pub fn read_memory(heap: Heap) -> List<u8> {
  claim result == heap.arena.memory
  claim never panics

  copy heap.memory()
}

// A stray write can break any number of headers. Unless it forges one, the censuses stay accurate.
pub fn write_anywhere(edit heap: Heap, contents: [u8]) {
  claim heap.differs_only_in_bytes(old heap)
  claim if (old heap).is_accurate() {
    heap.is_accurate() or any at: Offset { heap.arena.is_forged(at) }
  }

  heap.memory().copy_from(contents)
}

// ---- What follows from the claims ----
//
// These lemmas change no heap. Each turns the terms that the claims use into a rule about any heap,
// or any finished report.

// Live blocks are inside the heap and don't overlap, even if every header is broken or forged.
pub proof fn blocks_are_apart(heap: Heap, low: Offset, high: Offset) {
  claim if heap.arena.ledger.get(low) is some(header) {
    low % 16 == 0
      and low + 16 + header.size <= heap.arena.memory.size
      and if low < high and heap.arena.ledger.has(high) { low + 16 + header.size <= high }
  }
}

// Heaps with different ids never believe the same header at the same offset, live or free. A heap
// believes each header that it writes, so a copy of one is broken in any heap with another id.
pub proof fn headers_keep_to_their_heap(writer: Heap, reader: Heap, at: Offset) {
  require writer.arena.id != reader.arena.id, writer.arena.believed(at) is not none
  require at + 16 <= writer.arena.memory.size, at + 16 <= reader.arena.memory.size
  require reader.arena.memory[at..at + 16] == writer.arena.memory[at..at + 16]
  claim reader.arena.believed(at) is none

  copies_are_noticed(
    writer.arena.memory, writer.arena.id, at, reader.arena.memory, reader.arena.id, at,
  )
}

// If it lists no broken header, a finished census has the exact totals of what was live at its
// start.
pub proof fn totals_are_exact(report: Report, live: Ledger, owner: Owner, class: SizeClass) {
  require is_census_of(report, live), report.broken_headers.is_empty()
  claim is_total_of(report.live, live), report.unreadable() == Total {}
  claim is_total_by_owner(report.by_owner(owner), live, owner)
  claim is_total_by_size(report.by_size(class), live, class)
  claim is_total_by_owner_and_size(report.by_owner_and_size(owner, class), live, owner, class)

  counted_all(report, live)
}

// A finished census has survivors just if it was a search, and then they're the right ones.
pub proof fn searches_are_true(report: Report, live: Ledger) {
  require is_census_of(report, live)
  claim if query_of(report) is some(query) {
    is_search_of(report, live, query)
  } else {
    report.survivors() is none
  }
}

// If it lists no broken header, a finished search has the exact totals of the survivors, and lists
// the oldest of them.
pub proof fn survivors_are_exact(
  report: Report,
  live: Ledger,
  query: Query,
  owner: Owner,
  class: SizeClass,
) {
  require is_search_of(report, live, query), report.broken_headers.is_empty()

  spec survivors = live.filter((_, header) => query.wants(header))
  claim report.survivors() is some(found)
    and query.lists(survivors, found.oldest)
    and is_total_of(found.total(), survivors)
    and is_total_by_owner(found.by_owner(owner), survivors, owner)
    and is_total_by_size(found.by_size(class), survivors, class)
    and is_total_by_owner_and_size(found.by_owner_and_size(owner, class), survivors, owner, class)

  found_all(report, live, query, survivors)
}

// `heap` is as it was when the search started. A listed handle is the very one that its block had
// then, so it's refused for good once that block is freed, resized or handed over.
pub proof fn handles_are_genuine(heap: Heap, report: Report, query: Query, block: Block) {
  require is_search_of(report, heap.arena.ledger, query), query.is_for(heap.arena.id)
  claim report.survivors() is some(found) and every entry in found.oldest {
    heap.arena.owns(entry.block)
      and heap.arena.holds(entry.block)
      and if heap.arena.owns(block) and heap.arena.holds(block) {
        (block == entry.block) == (block.header_start() == entry.block.header_start())
      }
  }
}

// No leak falls between two pages, or is on both. A search from the last entry's mark wants just
// the survivors that weren't listed.
pub proof fn pages_meet(heap: Heap, query: Query, page: [Survivor]) {
  spec survivors = heap.arena.ledger.filter((_, header) => query.wants(header))

  require query.lists(survivors, page), not page.is_empty()

  claim every at, header in heap.arena.ledger {
    (Query { ..query, after: page[page.size - 1].mark() }).wants(header)
      == (query.wants(header) and not has_entry_at(page, at))
  }
}

// ---- Laws about several calls ----
//
// Each makes calls on two heaps that have the same blocks, and compares their answers.

// A hand-over fails just when a free would, and in the same way, even if headers are forged.
pub fn hand_over_or_free(
  edit a: Heap,
  edit b: Heap,
  block: Block,
  owner: Owner,
) -> (Refusal?, Refusal?) {
  claim if (old a).has_same_blocks(old b) { result.0 == result.1 }

  (refusal_of_hand_over(edit a, block, owner), refusal_of_free(edit b, block))
}

// The next allocation lands in the same place, or fails, whether or not a block was handed over.
pub fn allocate_after_hand_over(
  edit a: Heap,
  edit b: Heap,
  block: Block,
  owner: Owner,
  size: Size,
) -> (Int?, Int?) {
  claim if (old a).has_same_blocks(old b) { result.0 == result.1 }

  _ = refusal_of_hand_over(edit a, block, owner)
  (landing(edit a, size), landing(edit b, size))
}

// Each of the next four laws takes two heaps that differ only in their censuses, and makes the
// same call on both. They answer alike, and still differ only in their censuses. Starting,
// advancing or canceling a census keeps that true as well, so no run of calls can tell whether one
// was taken.

pub fn allocate_in_both(edit a: Heap, edit b: Heap, size: Size, owner: Owner) -> (Block?, Block?) {
  claim if (old a).has_same_blocks(old b) { result.0 == result.1 and a.has_same_blocks(b) }

  (some(a.allocate(size, owner)) catch _ { none }, some(b.allocate(size, owner)) catch _ { none })
}

pub fn resize_in_both(edit a: Heap, edit b: Heap, block: Block, size: Size) -> (Block?, Block?) {
  claim if (old a).has_same_blocks(old b) { result.0 == result.1 and a.has_same_blocks(b) }

  (some(a.resize(block, size)) catch _ { none }, some(b.resize(block, size)) catch _ { none })
}

pub fn hand_over_in_both(
  edit a: Heap,
  edit b: Heap,
  block: Block,
  owner: Owner,
) -> (Block?, Block?) {
  claim if (old a).has_same_blocks(old b) { result.0 == result.1 and a.has_same_blocks(b) }

  (
    some(a.hand_over(block, owner)) catch _ { none },
    some(b.hand_over(block, owner)) catch _ { none },
  )
}

pub fn free_in_both(edit a: Heap, edit b: Heap, block: Block) -> (Refusal?, Refusal?) {
  claim if (old a).has_same_blocks(old b) { result.0 == result.1 and a.has_same_blocks(b) }

  (refusal_of_free(edit a, block), refusal_of_free(edit b, block))
}

type Refusal = wrong_heap | bad_block(BadBlock)

fn refusal_of_hand_over(edit heap: Heap, block: Block, owner: Owner) -> Refusal? {
  _ = heap.hand_over(block, owner) catch e {
    return match e {
      WrongHeap(_) => Refusal.wrong_heap
      BadBlock(why) => Refusal.bad_block(why)
    }
  }

  none
}

fn refusal_of_free(edit heap: Heap, block: Block) -> Refusal? {
  heap.free(block) catch e {
    return match e {
      WrongHeap(_) => Refusal.wrong_heap
      BadBlock(why) => Refusal.bad_block(why)
    }
  }

  none
}

fn landing(edit heap: Heap, size: Size) -> Int? {
  some(heap.allocate(size, 0).offset()) catch _ { none }
}
