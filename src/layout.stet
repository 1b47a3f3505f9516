// Where each block of a heap starts and ends, and whether it's free.
//
// This is kept apart from the heap's own bytes, so a stray write there can break a header, but
// can't make two blocks overlap or send a walk astray. It takes about 3% of the heap's size.

import ./fit_tree { FitTree }

// Every block starts and ends at a multiple of this many bytes.
pub const alignment = 16

// A page has a bit for each place where a block could start.
const page_size = 64 * alignment

pub type Offset = Int where 0 <= it < 1 << 32

// The bytes from `start` up to `end`.
pub data Extent { start: Offset, end: Offset } where start < end

pub fn Extent.size(self) -> Int { @end - @start }

pub spec fn Extent.surrounds(self, at: Offset) -> Bool { @start < at < @end }

type Page {
  starts: u64 = 0,
  free_starts: u64 = 0,

  // These two stand in for a search through the bits of other pages.
  last_end: u32 = 0,        // Where the block that leaves this page ends.
  incoming_start: u32 = 0,  // Where the block that comes from an earlier page and ends here starts.
}

// The end of the heap is marked as the start of a block that isn't free, so nothing merges past it.
pub type Layout {
  pub readonly capacity: Offset,
  pages: List<Page>,
  largest_free: FitTree,  // For each page, the size of the largest free block that starts in it.
}

// Returns a layout that's one free block.
pub fn Layout.new(capacity: Offset) -> Layout {
  require capacity > 0, capacity % alignment == 0

  page_count = page_of(capacity) + 1
  var layout = Layout {
    capacity,
    pages: List.filled(page_count, Page {}),
    largest_free: FitTree.new(page_count),
  }

  layout.pages[page_of(capacity)].starts = bit_of(capacity)
  layout.mark_free(Extent { start: 0, end: capacity })
  layout
}

// Whether a block starts here, or the heap ends.
pub fn Layout.is_boundary(self, at: Offset) -> Bool {
  at % alignment == 0
    and page_of(at) < @pages.size
    and (@pages[page_of(at)].starts & bit_of(at)) != 0
}

pub fn Layout.has_block_at(self, at: Offset) -> Bool { at < @capacity and @is_boundary(at) }

// Whether every boundary of an earlier layout is still there, apart from those inside `merged`.
pub spec fn Layout.keeps_boundaries_outside(self, earlier: Layout, merged: Extent) -> Bool {
  every at: Offset {
    if earlier.is_boundary(at) and not merged.surrounds(at) { @is_boundary(at) }
  }
}

pub spec fn Layout.keeps_boundaries(self, earlier: Layout) -> Bool {
  every at: Offset {
    if earlier.is_boundary(at) { @is_boundary(at) }
  }
}

pub fn Layout.is_free(self, start: Offset) -> Bool {
  (@pages[page_of(start)].free_starts & bit_of(start)) != 0
}

// Returns the block that starts at `start`.
pub inline fn Layout.block_at(self, start: Offset) -> Extent {
  page = @pages[page_of(start)]
  later = (page.starts >> slot_of(start)) >> 1
  end = if later == 0 { page.last_end } else { start + (later.trailing_zeros() + 1) * alignment }
  Extent { start, end }
}

// Returns the start of the block that ends at `end`.
pub inline fn Layout.start_before(self, end: Offset) -> Offset {
  page = @pages[page_of(end)]
  earlier = page.starts & (bit_of(end) - 1)
  if earlier == 0 { page.incoming_start } else { offset_at(page_of(end), earlier.bit_width() - 1) }
}

// Returns a block together with any free block on either side of it.
pub inline fn Layout.with_free_neighbors(self, block: Extent) -> Extent {
  var merged = block
  if @is_free(block.end) { merged.end = @block_at(block.end).end }
  if block.start > 0 {
    previous = @start_before(block.start)
    if @is_free(previous) { merged.start = previous }
  }

  merged
}

// Returns the lowest free block that has at least `size` bytes.
pub inline fn Layout.first_fit(self, size: Int) -> Extent? {
  require size > 0

  page = try @largest_free.first_at_least(try u32.of(size))
  var candidates = @pages[page].free_starts
  while candidates != 0 {
    gap = @block_at(offset_at(page, candidates.trailing_zeros()))
    if gap.size() >= size { return gap }
    candidates &= candidates - 1
  }

  panic("a page has the free block that the tree says it has")
}

// Makes the first `size` bytes of a free block live, and splits off the rest.
pub inline fn Layout.occupy(edit self, gap: Extent, size: Int) {
  require 0 < size <= gap.size()
  claim @keeps_boundaries(old self)

  @pages[page_of(gap.start)].free_starts &= ~bit_of(gap.start)
  split = gap.start + size
  if split < gap.end {
    @link(Extent { start: gap.start, end: split })
    @mark_free(Extent { start: split, end: gap.end })
  }

  @note_shrunk(gap)
}

// Frees a live block. `merged` is that block and the free neighbors that it's to be joined with.
pub inline fn Layout.vacate(edit self, block: Extent, merged: Extent) {
  require merged.start <= block.start, block.end <= merged.end
  claim @keeps_boundaries_outside(old self, merged)

  if merged.start < block.start { @unmark(block.start) }
  @mark_free(merged)
  if block.end < merged.end {
    @unmark(block.end)
    @note_shrunk(Extent { start: block.end, end: merged.end })
  }
}

inline fn Layout.mark_free(edit self, block: Extent) {
  claim @keeps_boundaries(old self)

  edit page = @pages[page_of(block.start)]
  page.starts |= bit_of(block.start)
  page.free_starts |= bit_of(block.start)
  @link(block)
  @largest_free.raise(page_of(block.start), u32(block.size()))
}

inline fn Layout.unmark(edit self, start: Offset) {
  require start % alignment == 0
  claim every at: Offset {
    if (old self).is_boundary(at) and at != start { @is_boundary(at) }
  }

  edit page = @pages[page_of(start)]
  page.starts &= ~bit_of(start)
  page.free_starts &= ~bit_of(start)
}

// Lets each end of a block find the other, if they're in different pages.
inline fn Layout.link(edit self, block: Extent) {
  if page_of(block.start) != page_of(block.end) {
    @pages[page_of(block.start)].last_end = u32(block.end)
    @pages[page_of(block.end)].incoming_start = u32(block.start)
  }
}

// Brings the tree up to date after a free block has been used or absorbed.
inline fn Layout.note_shrunk(edit self, former_gap: Extent) {
  page = page_of(former_gap.start)
  if former_gap.size() < @largest_free.get(page) { return }

  var largest = 0, gaps = @pages[page].free_starts
  while gaps != 0 {
    largest = max(largest, @block_at(offset_at(page, gaps.trailing_zeros())).size())
    gaps &= gaps - 1
  }

  @largest_free.lower(page, u32(largest))
}

fn page_of(at: Offset) -> Size { at / page_size }
fn slot_of(at: Offset) -> Size { at % page_size / alignment }
fn bit_of(at: Offset) -> u64 { u64(1) << slot_of(at) }
fn offset_at(page: Size, slot: Int) -> Offset { page * page_size + slot * alignment }
