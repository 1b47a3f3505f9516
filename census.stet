// A heap that can be walked a few blocks at a time while allocation continues, and yet reports
// exactly what was live when the walk began.

pub module

import ./src/arena { Arena }
import ./src/header
import ./src/layout { alignment }

pub type Block = arena.Block
pub type Owner = header.Owner
pub type OutOfMemory = arena.OutOfMemory
pub type BadBlock = arena.BadBlock

// A heap needs room for one header, and its offsets have 32 bits.
pub type Capacity = Int where 16 <= it < 1 << 32

// It's unique so that it can't be copied by accident, which would be a long pause.
pub unique type Heap { arena: Arena }

// Returns an empty heap of `capacity` bytes, rounded down to a multiple of 16.
pub fn Heap.new(capacity: Capacity) -> Heap {
  Heap { arena: Arena.new(capacity.round_down(alignment)) }
}

// Puts a block in the lowest gap that has room for it. Its bytes aren't cleared.
pub fn Heap.allocate(edit self, size: Size, owner: Owner) -> Block fails OutOfMemory {
  gap = @arena.find_gap(size)
  @arena.place(gap, size, owner)
}

pub fn Heap.free(edit self, block: Block) fails BadBlock {
  found = @arena.locate(block)
  merged = @arena.layout.with_free_neighbors(found.extent)
  @arena.release(found, merged)
}

// Changes a block's size, and keeps its owner and as many of its bytes as fit. It moves only if it
// can't grow where it is. Use the result from now on, since `block` is stale even if it didn't
// move.
pub fn Heap.resize(edit self, block: Block, size: Size) -> Block fails BadBlock | OutOfMemory {
  found = @arena.locate(block)
  plan = @arena.plan_resize(found, size)
  @arena.resize(found, plan, size)
}

// Returns a block's bytes, to read or to change in place.
pub fn Heap.bytes(self, block: Block) -> edit [u8] fails BadBlock {
  size = @arena.locate(block).header.size
  @arena.memory[block.offset()..block.offset() + size]
}

// Returns all of the heap's bytes, for a driver that works by offsets. A write that strays outside
// its block can break a header.
pub fn Heap.memory(self) -> edit [u8] { @arena.memory[..] }
