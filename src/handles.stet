// The names that a caller keeps for a heap's blocks and for moments in its life.

import ./header { Header, HeapId, Stamp, header_size }
import ./layout { Offset }

// Names a live block until it's freed, resized or handed over, and nothing after that.
// The id and the start are narrow, so that a Block takes 16 bytes.
pub type Block {
  internal readonly heap_id: u8,
  internal readonly start: u32,
  internal readonly stamp: Stamp,
}

Block is Equal

// Returns the same Block as the call that wrote this header did.
internal fn Block.at(heap_id: HeapId, start: Offset, header: Header) -> Block {
  Block { heap_id: u8(heap_id), start: u32(start), stamp: header.stamp }
}

// Returns where the block's bytes are in the heap's memory. Its header is the 16 bytes before.
pub fn Block.offset(self) -> Int { @start + header_size }

// Names a moment in a heap's life, by the stamp that the next block to be made would take.
pub type Mark { internal readonly heap_id: HeapId, internal readonly next_stamp: Stamp }

Mark is Equal

internal fn Mark.at(heap_id: HeapId, next_stamp: Stamp) -> Mark { Mark { heap_id, next_stamp } }

internal fn Mark.just_after(block: Block) -> Mark {
  Mark { heap_id: block.heap_id, next_stamp: block.stamp + 1 }
}

// The rest are terms for claims.

// The block's key in a ledger.
pub spec fn Block.header_start(self) -> Offset { @start }

internal spec fn Block.is_from(self, heap_id: HeapId) -> Bool { @heap_id == heap_id }

// Whether a block was made after the other mark was taken, and before this one.
pub spec fn Mark.is_later_than(self, other: Mark) -> Bool { @next_stamp > other.next_stamp }

// Whether the mark is of `block`'s heap, and `block` was the last to be made before it.
internal spec fn Mark.is_just_after(self, block: Block) -> Bool {
  @heap_id == block.heap_id and @next_stamp == block.stamp + 1
}

// Whether the block with this header was made before the mark was taken.
internal spec fn Mark.follows(self, header: Header) -> Bool { header.stamp < @next_stamp }
