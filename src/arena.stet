// The allocator: a run of bytes, the headers in it, and the layout that says where they are.
//
// It knows nothing about censuses. Each change is planned by a method that only reads, and then
// made by another, so that the heap can warn its censuses in between.

part proofs/arena

import ./header { Header, Owner, Stamp, free_stamp, header_size, span_of }
import ./layout { Extent, Layout, Offset }
import ./ledger { Ledger, end_of_block, has_no_room_below, has_room, is_first_fit, is_resized_to }
import ./report { Total }

// Names a live block until it's freed or resized, and nothing after that. Use it only with the heap
// that it came from.
pub type Block { start: Offset, stamp: Stamp }

// The block's key in a ledger.
pub spec fn Block.header_start(self) -> Offset { @start }

// Returns where the block's bytes are in the heap's memory. Its header is the 16 bytes before.
pub fn Block.offset(self) -> Int { @start + header_size }

// No free block has room for this many bytes.
pub data OutOfMemory { size: Size }

OutOfMemory is Shown {
  fn text(self) -> Text { "the heap has no room for {@size} bytes" }
}

pub type BadBlock = stale | broken_header

BadBlock is Shown {
  fn text(self) -> Text {
    match self {
      :stale => "the block has been freed or resized"
      :broken_header => "the block's header is broken"
    }
  }
}

// A live block whose header has been checked.
pub data Located { extent: Extent, header: Header }

// A resize frees the block, which makes `vacated` one free block, and then puts it at the start of
// `gap`. Those two are either the same or apart.
pub data ResizePlan { vacated: Extent, gap: Extent }

pub type Arena {
  pub memory: List<u8>,
  pub readonly layout: Layout,
  pub readonly next_stamp: Stamp = free_stamp + 1,
  pub readonly live: Total = Total {},
  pub readonly highest_owner: Owner = 0,
  pub readonly ledger: ProofOnly<Ledger> = proof_only(SpecMap()),
}
  claim @layout.is_valid(), agrees(@layout, @ledger)
  claim @next_stamp > free_stamp
  claim every _, header in @ledger {
    free_stamp < header.stamp < @next_stamp and header.owner <= @highest_owner
  }

pub fn Arena.new(capacity: Offset) -> Arena {
  claim result.layout.capacity == capacity,
    result.layout.has_merged_gaps(),
    result.ledger.is_empty()

  var memory = List.filled(capacity, u8(0))
  write_free_header(edit memory, Extent { start: 0, end: capacity })
  Arena { memory, layout: Layout.new(capacity) }
}

pub spec fn Arena.is_live(self, block: Extent) -> Bool {
  @layout.is_block(block) and not @layout.starts_gap(block.start)
}

// Whether a plan frees a live block, and has a gap to put it in.
pub spec fn Arena.allows(self, plan: ResizePlan, block: Extent) -> Bool {
  @is_live(block)
    and @layout.can_merge(block, plan.vacated)
    and not @layout.starts_gap(plan.vacated.end)
    and (plan.gap == plan.vacated
      or (@layout.is_gap(plan.gap)
        and plan.gap.is_apart_from(plan.vacated)
        and @layout.is_fully_merged(block, plan.vacated)))
}

// Whether the ledger is `others` and one more block, which has taken the next stamp.
pub spec fn Arena.has_added(
  self,
  earlier: Arena,
  others: Ledger,
  block: Block,
  size: Int,
  owner: Owner,
) -> Bool {
  block.stamp == earlier.next_stamp
    and @next_stamp == earlier.next_stamp + 1
    and not others.has(block.start)
    and @ledger.get(block.start) is some(header)
    and header.stamp == block.stamp
    and header.size == size
    and header.owner == owner
    and identical(@ledger, others.with_entry(block.start, header))
}

// Returns none if the block's header is broken: its checksum is wrong, or the layout disagrees.
pub inline fn Arena.header_of(self, block: Extent) -> Header? {
  header = try Header.read(@memory, block.start)
  if span_of(header.size) != block.size() { return none }
  if header.is_free() != @layout.is_free(block.start) { return none }
  header
}

pub inline fn Arena.locate(self, block: Block) -> Located fails BadBlock {
  claim if succeeds {
    @is_live(result.extent) and result.extent.start == block.start
  }

  if not @layout.has_block_at(block.start) or @layout.is_free(block.start) { fail :stale }
  extent = @layout.block_at(block.start)
  header = @header_of(extent) else fail :broken_header
  if header.stamp != block.stamp { fail :stale }
  Located { extent, header }
}

// Returns the free block that an allocation of this size would go in.
pub inline fn Arena.find_gap(self, size: Size) -> Extent fails OutOfMemory {
  proved require @layout.has_merged_gaps()
  claim if succeeds { @layout.is_gap(result) and result.size() >= span_of(size) }
  claim if succeeds { is_first_fit(@ledger, @layout.capacity, result.start, size) }
  claim if fails {
    has_no_room_below(@ledger, @layout.capacity, @layout.capacity, size)
  }

  gap = @layout.first_fit(span_of(size))
  proof no_room_below(self, gap?.start else @layout.capacity, size)
  proof if gap is some(found) { run_has_room(self, @ledger, found, size) }
  gap else fail OutOfMemory { size }
}

// Puts a new block at the start of a free one.
pub inline fn Arena.place(edit self, gap: Extent, size: Size, owner: Owner) -> Block {
  proved require @layout.is_gap(gap)
  proved require @layout.has_merged_gaps_except(gap.start)
  claim @layout.is_same_outside(old @layout, gap), @layout.is_boundary(gap.start)
  claim @layout.has_merged_gaps(), result.start == gap.start
  claim @has_added(old self, old @ledger, result, size, owner)

  span = span_of(size)
  @layout.occupy(gap, span)
  if span < gap.size() {
    write_free_header(edit @memory, Extent { start: gap.start + span, end: gap.end })
  }

  stamp = @next_stamp
  @next_stamp += 1
  @highest_owner = max(@highest_owner, owner)
  @live = @live.plus(Total { blocks: 1, bytes: size })
  header = Header { stamp, owner, size: u32(size) }
  header.write(edit @memory, gap.start)
  @ledger = proof_only(@ledger.with_entry(gap.start, header))
  Block { start: gap.start, stamp }
}

// Frees a block, and joins it with the free neighbors in `merged`. Its bytes are left as they were.
pub inline fn Arena.release(edit self, block: Located, merged: Extent) {
  proved require @is_live(block.extent), @layout.can_merge(block.extent, merged)
  proved require @layout.has_merged_gaps(), not @layout.starts_gap(merged.end)
  claim @layout.is_same_outside(old @layout, merged), @layout.is_gap(merged)
  claim @layout.has_merged_gaps_except(merged.start)
  claim if (old @layout).is_fully_merged(block.extent, merged) { @layout.has_merged_gaps() }
  claim identical(@ledger, (old @ledger).without(block.extent.start)),
    @next_stamp == old @next_stamp

  @layout.vacate(block.extent, merged)
  write_free_header(edit @memory, merged)
  @live = @live.minus(Total { blocks: 1, bytes: block.header.size })
  @ledger = proof_only(@ledger.without(block.extent.start))
}

// A block stays where it is if it can. Otherwise it goes in the lowest gap, counting the one that
// it leaves behind.
pub fn Arena.plan_resize(self, block: Located, size: Size) -> ResizePlan fails OutOfMemory {
  proved require @is_live(block.extent), @layout.has_merged_gaps()
  spec others = @ledger.without(block.extent.start)
  claim if succeeds {
    @allows(result, block.extent) and result.gap.size() >= span_of(size)
  }

  claim if succeeds {
    is_resized_to(@ledger, @layout.capacity, block.extent.start, result.gap.start, size)
  }

  claim if fails {
    has_no_room_below(others, @layout.capacity, @layout.capacity, size)
  }

  span = span_of(size)
  merged = @layout.with_free_neighbors(block.extent)
  in_place = Extent { start: block.extent.start, end: merged.end }
  proof rooms_without(self, block.extent, merged, size)
  if span <= in_place.size() { return ResizePlan { vacated: in_place, gap: in_place } }
  if span > merged.size() { return ResizePlan { vacated: merged, gap: @find_gap(size) } }

  lowest = @find_gap(size) catch _ { merged }
  ResizePlan { vacated: merged, gap: if lowest.start < merged.start { lowest } else { merged } }
}

pub fn Arena.resize(edit self, block: Located, plan: ResizePlan, size: Size) -> Block {
  proved require @allows(plan, block.extent), @layout.has_merged_gaps()
  claim @layout.has_merged_gaps(), result.start == plan.gap.start
  claim @has_added(
    old self,
    (old @ledger).without(block.extent.start),
    result,
    size,
    block.header.owner,
  )
  claim @layout.capacity == old @layout.capacity
  claim every at: Offset {
    if (old @layout).is_boundary(at) and not plan.vacated.surrounds(at) { @layout.is_boundary(at) }
  }

  @release(block, plan.vacated)

  // The bytes have to move before `place` writes a free header, which may land among the old ones.
  // A block only moves to grow, so all of them fit.
  if plan.gap.start != block.extent.start {
    from = block.extent.start + header_size
    @memory.copy_items(from, plan.gap.start + header_size, block.header.size)
  }

  @place(plan.gap, size, block.header.owner)
}

inline fn write_free_header(edit memory: [u8], gap: Extent) {
  header = Header { stamp: free_stamp, owner: 0, size: u32(gap.size() - header_size) }
  header.write(edit memory, gap.start)
}
