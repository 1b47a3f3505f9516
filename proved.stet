// Laws about several calls. This file is only here for its proofs, and users can't import it.
//
// Each law takes two heaps that differ only in their censuses, and makes the same call on both.
// They answer alike, and still differ only in their censuses. Starting, advancing or canceling a
// census keeps that true as well, so no run of calls can tell whether a census was taken.

import ./census { Block, Heap, Owner }

pub fn allocate_in_both(edit a: Heap, edit b: Heap, size: Size, owner: Owner) -> (Block?, Block?) {
  claim if (old a).has_same_blocks(old b) { result.0 == result.1 and a.has_same_blocks(b) }

  (some(a.allocate(size, owner)) catch _ { none }, some(b.allocate(size, owner)) catch _ { none })
}

pub fn resize_in_both(edit a: Heap, edit b: Heap, block: Block, size: Size) -> (Block?, Block?) {
  claim if (old a).has_same_blocks(old b) { result.0 == result.1 and a.has_same_blocks(b) }

  proof unfold Heap.resize
  (some(a.resize(block, size)) catch _ { none }, some(b.resize(block, size)) catch _ { none })
}

pub fn free_in_both(edit a: Heap, edit b: Heap, block: Block) -> (Bool, Bool) {
  claim if (old a).has_same_blocks(old b) { result.0 == result.1 and a.has_same_blocks(b) }

  (try_free(edit a, block), try_free(edit b, block))
}

fn try_free(edit heap: Heap, block: Block) -> Bool {
  heap.free(block) catch _ { return false }
  true
}
