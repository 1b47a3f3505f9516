// The terms in which the claims about a layout are stated. A gap is a free block.

part of layout

pub spec fn Extent.has(self, at: Int) -> Bool { @start <= at < @end }
pub spec fn Extent.surrounds(self, at: Offset) -> Bool { @start < at < @end }

pub spec fn Extent.is_apart_from(self, other: Extent) -> Bool {
  @end <= other.start or other.end <= @start
}

// Whether a block starts here, or the heap ends.
pub spec fn Layout.is_boundary(self, at: Int) -> Bool { has_start_bit(@pages, at) }

pub spec fn Layout.starts_block(self, at: Int) -> Bool { at < @capacity and @is_boundary(at) }
pub spec fn Layout.starts_gap(self, at: Int) -> Bool { has_free_bit(@pages, at) }

// The first boundary after `at`.
pub spec fn Layout.end_of(self, at: Int) -> Int { next_start(@pages, @capacity, at) }

pub spec fn Layout.is_block(self, block: Extent) -> Bool {
  @starts_block(block.start) and @end_of(block.start) == block.end
}

pub spec fn Layout.is_gap(self, gap: Extent) -> Bool { @is_block(gap) and @starts_gap(gap.start) }

// Whether an extent is made of whole blocks.
pub spec fn Layout.is_run(self, run: Extent) -> Bool {
  @is_boundary(run.start) and @is_boundary(run.end)
}

// The number of blocks that start from `start` up to `end`.
pub spec fn Layout.blocks_between(self, start: Int, end: Int) -> Int {
  opaque

  decreases end - start
  claim result >= 0

  if start >= end { return 0 }
  (if @is_boundary(start) { 1 } else { 0 }) + @blocks_between(start + 1, end)
}

// Whether the bitmaps cut the heap into blocks, and the pages' links and the tree agree with them.
pub spec fn Layout.is_valid(self) -> Bool { @is_bounded() and @is_linked() and @is_indexed() }

// Whether the blocks outside `run` are just what they were in an earlier layout.
pub spec fn Layout.is_same_outside(self, earlier: Layout, run: Extent) -> Bool {
  @capacity == earlier.capacity and every at: Offset {
    if not run.has(at) {
      @is_boundary(at) == earlier.is_boundary(at)
        and @starts_gap(at) == earlier.starts_gap(at)
        and @end_of(at) == earlier.end_of(at)
    }
  }
}

// Whether `merged` is a block together with none, one or both of the free blocks beside it.
pub spec fn Layout.can_merge(self, block: Extent, merged: Extent) -> Bool {
  @is_block(block)
    and (merged.start == block.start
      or (@starts_gap(merged.start) and @end_of(merged.start) == block.start))
    and (merged.end == block.end or (@starts_gap(block.end) and @end_of(block.end) == merged.end))
}

// Whether `merged` is a block together with all the free blocks beside it.
pub spec fn Layout.is_fully_merged(self, block: Extent, merged: Extent) -> Bool {
  @can_merge(block, merged)
    and (merged.end > block.end or not @starts_gap(block.end))
    and every start: Offset {
      if @starts_gap(start) and @end_of(start) == block.start { merged.start == start }
    }
}

// Whether no two gaps are side by side.
pub spec fn Layout.has_merged_gaps(self) -> Bool { @has_merged_gaps_except(@capacity) }

// A resize leaves two gaps that meet at `seam` for a moment, if its block is staying there.
pub spec fn Layout.has_merged_gaps_except(self, seam: Int) -> Bool {
  every start: Offset {
    if @starts_gap(start) and @starts_gap(@end_of(start)) { @end_of(start) == seam }
  }
}

// Whether every free block that starts below `limit` is smaller than `size`.
pub spec fn Layout.has_no_room_below(self, limit: Int, size: Int) -> Bool {
  every start: Offset {
    if start < limit and @starts_gap(start) { @end_of(start) - start < size }
  }
}
