// The allocator: a run of bytes, the headers in it, and the layout that says where they are.
//
// It knows nothing about censuses. Each change is planned by a method that only reads, and then
// made by another, so that the heap can warn its censuses in between. The changes are `allocate`,
// `free`, `resize` and `hand_over`, and each counts the broken headers that it erases.

part arena_terms, proofs/arena

import ./damage { BrokenHeader, Erasures }
import ./failures { BadBlock, OutOfMemory, WrongHeap }
import ./handles { Block, Mark }
import ./header {
  Header, HeapId, Owner, Stamp, free_stamp, header_size, is_same_outside, other_headers_are_kept,
  span_of, stored_at,
}
import ./layout { Extent, Layout, Offset }
import ./ledger {
  Ledger, end_of_block, has_distinct_ages, has_no_room, has_room, is_between_blocks, is_first_fit,
  is_resized_to, is_total_of,
}
import ./tally { Total }

// A live block whose header has been checked.
pub data Located { extent: Extent, header: Header }

// A resize frees the block, which makes `vacated` one free block, and then puts it at the start of
// `gap`. Those two are either the same or apart.
pub data ResizePlan { vacated: Extent, gap: Extent }

pub type Arena {
  pub readonly id: HeapId,
  pub readonly memory: List<u8>,
  pub readonly layout: Layout,
  pub readonly next_stamp: Stamp = free_stamp + 1,
  pub readonly live: Total = Total {},
  pub readonly erased: Erasures = Erasures {},
  pub readonly highest_owner: Owner = 0,
  pub readonly ledger: ProofOnly<Ledger> = proof_only(SpecMap()),
}
  claim @memory.size == @layout.capacity, @layout.is_valid(), agrees(@layout, @ledger)
  claim @next_stamp > free_stamp
  claim every _, header in @ledger {
    free_stamp < header.stamp < @next_stamp and header.owner <= @highest_owner
  }
  claim has_distinct_ages(@ledger)

pub fn Arena.new(capacity: Offset, id: HeapId) -> Arena {
  claim result.id == id, result.layout.capacity == capacity, result.layout.has_merged_gaps()
  claim result.ledger.is_empty(),
    result.is_sound(),
    result.is_intact(),
    result.erased == Erasures {}

  var memory = List.filled(capacity, u8(0))
  write_free_header(edit memory, id, Extent { start: 0, end: capacity })
  Arena { id, memory, layout: Layout.new(capacity) }
}

pub fn Arena.mark(self) -> Mark {
  claim result.heap_id == @id, every _, header in @ledger { result.follows(header) }

  Mark.at(@id, @next_stamp)
}

// The mark that the arena had when it was new.
pub fn Arena.beginning(self) -> Mark {
  claim result.heap_id == @id, every _, header in @ledger { not result.follows(header) }
  claim not result.is_later_than(@mark())

  Mark.at(@id, free_stamp + 1)
}

// Lends the bytes from `start` up to `end`.
pub fn Arena.bytes_in(self, start: Size, end: Size) -> edit [u8] { @memory[start..end] }

// Returns none if the block's header is broken: its checksum is wrong, or the layout disagrees.
pub inline fn Arena.header_of(self, block: Extent) -> Header? {
  claim if @layout.is_block(block) { result == @believed(block.start) }
  claim Header.read.calls.size <= 1

  proof unfold stored_at(@memory, @id, block.start)
  header = try Header.read(@memory, @id, block.start)
  if span_of(header.size) != block.size() { return none }
  if header.is_free() != @layout.is_free(block.start) { return none }
  header
}

pub inline fn Arena.locate(self, block: Block) -> Located fails WrongHeap | BadBlock {
  claim (fails WrongHeap(_)) == not @owns(block)
  claim if succeeds { @is_located(result) and result.extent.start == block.start }
  claim (fails BadBlock.broken_header)
    == (@owns(block) and @ledger.has(block.start) and @is_broken(block.start))
  claim if not @is_forged(block.start) { succeeds == @accepts(block) }

  if block.heap_id != @id { fail WrongHeap {} }
  if not @layout.has_block_at(block.start) or @layout.is_free(block.start) { fail :stale }
  extent = @layout.block_at(block.start)
  header = @header_of(extent) else fail :broken_header
  if header.stamp != block.stamp { fail :stale }
  Located { extent, header }
}

// Returns the free block that an allocation of this size would go in.
pub inline fn Arena.find_gap(self, size: Size) -> Extent fails OutOfMemory {
  proved require @layout.has_merged_gaps()
  claim if succeeds { @layout.is_gap(result) and result.size() >= span_of(size) }
  claim if succeeds { is_first_fit(@ledger, @layout.capacity, result.start, size) }
  claim if fails { has_no_room(@ledger, @layout.capacity, size) }

  gap = @layout.first_fit(span_of(size))
  proof no_room_below(self, gap?.start else @layout.capacity, size)
  gap else fail OutOfMemory { size }
}

// A block stays where it is if it can. Otherwise it goes in the lowest gap, counting the one that
// it leaves behind.
pub fn Arena.plan_resize(self, block: Located, size: Size) -> ResizePlan fails OutOfMemory {
  proved require @is_live(block.extent), @layout.has_merged_gaps()
  spec start = block.extent.start
  claim if succeeds {
    @allows(result, block.extent)
      and result.gap.size() >= span_of(size)
      and is_resized_to(@ledger, @layout.capacity, start, result.gap.start, size)
      and (result.gap.start == start or block.extent.size() < span_of(size))
  }

  claim if fails { has_no_room(@ledger.without(start), @layout.capacity, size) }

  span = span_of(size)
  merged = @layout.with_free_neighbors(block.extent)
  in_place = Extent { start: block.extent.start, end: merged.end }
  proof rooms_without(self, block.extent, merged, size)
  if span <= in_place.size() { return ResizePlan { vacated: in_place, gap: in_place } }
  if span > merged.size() { return ResizePlan { vacated: merged, gap: @find_gap(size) } }

  lowest = @find_gap(size) catch _ { merged }
  ResizePlan { vacated: merged, gap: if lowest.start < merged.start { lowest } else { merged } }
}

// Puts a new block at the start of `gap`.
pub inline fn Arena.allocate(edit self, gap: Extent, size: Size, owner: Owner) -> Block {
  proved require @layout.is_gap(gap), @layout.has_merged_gaps(), span_of(size) <= gap.size()
  claim @has_counted_erasures(old self) by { erases_only(old self, self, [gap.start]) }

  @count_erasure(gap)
  @place(gap, size, owner)
}

// Frees a block, so that `merged` is one gap.
pub inline fn Arena.free(edit self, block: Located, merged: Extent) {
  proved require @is_located(block), @layout.is_fully_merged(block.extent, merged)
  proved require @layout.has_merged_gaps()
  claim @has_counted_erasures(old self) by {
    erases_only(old self, self, [merged.start, block.extent.end])
  }

  @count_merge_erasures(block.extent, merged)
  @release(block, merged)
}

// Frees a block and places it again, as `plan` says, with its owner and its bytes.
pub fn Arena.resize(edit self, block: Located, plan: ResizePlan, size: Size) -> Block {
  proved require @is_located(block), @allows(plan, block.extent), @layout.has_merged_gaps()
  proved require plan.gap.start == block.extent.start or block.header.size < size
  proved require span_of(size) <= plan.gap.size()
  spec others = (old @ledger).without(block.extent.start)
  claim @has_added(old self, others, result, size, block.header.owner)
  claim @has_no_new_damage(old self), @keeps_bytes(old self, others)
  claim @keeps_contents(old self, block.extent.start, result.start, min(block.header.size, size))
  claim result.start == plan.gap.start
  claim @has_counted_erasures(old self) by {
    resize_erases_only(old self, self, block.extent, plan)
  }

  claim Header.read.calls.size <= 3
  claim every at: Offset {
    @is_broken(at)
      == ((old self).is_broken(at) and not plan.vacated.has(at) and not plan.gap.has(at))
  }

  claim never panics except [take_stamp, Total.plus, Total.minus, Erasures.followed_by]
  claim @layout.has_merged_gaps(), @layout.capacity == old @layout.capacity
  claim every at: Offset {
    if (old @layout).is_boundary(at) and not plan.vacated.surrounds(at) { @layout.is_boundary(at) }
  }

  if plan.gap.start < plan.vacated.start { @count_erasure(plan.gap) }
  @count_merge_erasures(block.extent, plan.vacated)
  if plan.gap.start > plan.vacated.start { @count_erasure(plan.gap) }

  @release(block, plan.vacated)
  spec released = self

  // The bytes have to move before `place` writes a free header, which may land among the old ones.
  // A block only moves to grow, so all of them fit.
  if plan.gap.start != block.extent.start {
    from = block.extent.start + header_size
    @memory.copy_items(from, plan.gap.start + header_size, block.header.size)
    proof contents_are_no_header(released, self, plan.gap)
  }

  @place(plan.gap, size, block.header.owner)
}

// Rewrites a block's header with a new owner and the next stamp, and leaves the layout alone.
pub fn Arena.hand_over(edit self, block: Located, owner: Owner) -> Block {
  proved require @is_located(block)
  spec others = (old @ledger).without(block.extent.start)
  claim result.start == block.extent.start, identical(@layout, old @layout)
  claim is_same_outside(@memory, old @memory, result.start, result.start + header_size)
  claim @has_added(old self, others, result, block.header.size, owner)
  claim @has_no_new_damage(old self), @keeps_bytes(old self, others)
  claim every at: Offset { @is_broken(at) == (old self).is_broken(at) }
  claim @has_counted_erasures(old self) by { erases_only(old self, self, []) }
  claim @erased == old @erased, @live == old @live
  claim never panics except [take_stamp]

  start = block.extent.start
  @ledger = proof_only(@ledger.without(start))
  handed = make_block(
    edit @memory,
    edit @next_stamp,
    edit @highest_owner,
    edit @ledger,
    @id,
    start,
    block.header.size,
    owner,
  )

  // The block keeps its size, so the layout and the running total still agree with the ledger.
  prove @layout.end_of(start) == end_of_block(start, block.header.size)
  prove every at: Offset { at == start or @ledger.get(at) == (old @ledger).get(at) }
  prove if (old self).is_sound() { (old @ledger).get(start) == block.header }
  prove if (old self).is_sound() { is_total_of(@live, @ledger) }
  proof others_are_unharmed(old self, self, block.extent, others)
  handed
}

// The rest are the steps that those four changes share.

// Puts a new block at the start of a free one.
inline fn Arena.place(edit self, gap: Extent, size: Size, owner: Owner) -> Block {
  proved require @layout.is_gap(gap), @layout.has_merged_gaps_except(gap.start)
  proved require span_of(size) <= gap.size()
  claim @layout.is_same_outside(old @layout, gap), @layout.is_boundary(gap.start)
  claim @layout.has_merged_gaps(), result.start == gap.start
  claim @has_added(old self, old @ledger, result, size, owner), @has_no_new_damage(old self)
  claim @keeps_bytes(old self, old @ledger), @keeps_contents(old self, gap.start, gap.start, size)
  claim @has_rewritten(old self, gap)
  claim never panics except [take_stamp, Total.plus]

  span = span_of(size)
  @layout.occupy(gap, span)
  if span < gap.size() {
    write_free_header(edit @memory, @id, Extent { start: gap.start + span, end: gap.end })
  }

  spec halfway = @memory
  block = make_block(
    edit @memory,
    edit @next_stamp,
    edit @highest_owner,
    edit @ledger,
    @id,
    gap.start,
    u32(size),
    owner,
  )
  @live = @live.plus(Total { blocks: 1, bytes: size })
  proof other_headers_are_kept(@memory, halfway, @id, gap.start, gap.start + header_size)
  proof others_are_unharmed(old self, self, gap, old @ledger)
  prove if (old self).is_sound() { is_total_of(@live, @ledger) }
  block
}

// Frees a block, and joins it with the free neighbors in `merged`. Its bytes are left as they were.
inline fn Arena.release(edit self, block: Located, merged: Extent) {
  proved require @is_located(block), @layout.can_merge(block.extent, merged)
  proved require @layout.has_merged_gaps(), not @layout.starts_gap(merged.end)
  claim @layout.is_same_outside(old @layout, merged), @layout.is_gap(merged)
  claim @layout.has_merged_gaps_except(merged.start)
  claim if (old @layout).is_fully_merged(block.extent, merged) { @layout.has_merged_gaps() }
  claim identical(@ledger, (old @ledger).without(block.extent.start))
  claim @next_stamp == old @next_stamp
  claim @has_no_new_damage(old self), @keeps_bytes(old self, @ledger)
  claim @has_rewritten(old self, merged)
  claim @keeps_contents(old self, block.extent.start, block.extent.start, block.header.size)
  claim never panics except [Total.minus]

  @layout.vacate(block.extent, merged)
  write_free_header(edit @memory, @id, merged)
  proof other_headers_are_kept(@memory, old @memory, @id, merged.start, merged.end)
  @live = @live.minus(Total { blocks: 1, bytes: block.header.size })
  @ledger = proof_only(@ledger.without(block.extent.start))
}

// Counts a gap's header if it's broken. This has to be called just before the header is overwritten
// or merged away, and for one call's gaps, from the lowest up.
inline fn Arena.count_erasure(edit self, gap: Extent) {
  if @header_of(gap) is none {
    @erased = @erased.followed_by(BrokenHeader { at: gap.start, span: gap.size(), is_free: true })
  }
}

// The same, for the gaps that `block` is about to be merged with.
inline fn Arena.count_merge_erasures(edit self, block: Extent, merged: Extent) {
  if merged.start < block.start {
    @count_erasure(Extent { start: merged.start, end: block.start })
  }

  if block.end < merged.end { @count_erasure(Extent { start: block.end, end: merged.end }) }
}

// Makes the live block at `start`, which takes the next stamp. This is given an arena's fields,
// since the arena's claims don't hold between a change to its layout and this call.
inline fn make_block(
  edit memory: List<u8>,
  edit next_stamp: Stamp,
  edit highest_owner: Owner,
  edit ledger: ProofOnly<Ledger>,
  heap_id: HeapId,
  start: Offset,
  size: u32,
  owner: Owner,
) -> Block {
  header = Header { stamp: take_stamp(edit next_stamp), owner, size }
  highest_owner = max(highest_owner, owner)
  header.write(edit memory, heap_id, start)
  ledger = proof_only(ledger.with_entry(start, header))
  Block.at(heap_id, start, header)
}

// This is a function of its own so that a claim can name its panic.
pub inline fn take_stamp(edit next: Stamp) -> Stamp {
  next = Stamp.of(next + 1) else panic("the heap has used up its stamps")
  next - 1
}

inline fn write_free_header(edit memory: [u8], heap_id: HeapId, gap: Extent) {
  claim is_same_outside(memory, old memory, gap.start, gap.start + header_size)
  claim if memory.size <= 1 << 32 {
    stored_at(memory, heap_id, gap.start) is some(header)
      and header.is_free()
      and header.size == gap.size() - header_size
  }

  header = Header { stamp: free_stamp, owner: 0, size: u32(gap.size() - header_size) }
  header.write(edit memory, heap_id, gap.start)
}
