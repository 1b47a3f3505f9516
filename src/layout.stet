// Where each block of a heap starts and ends, and whether it's free.
//
// This is kept apart from the heap's own bytes, so a stray write there can break a header, but
// can't make two blocks overlap or send a walk astray. It takes about 3% of the heap's size.

part layout_terms, proofs/layout

import ./fit_tree { FitTree }

// Every block starts and ends at a multiple of this many bytes.
pub const alignment = 16

// A page has a bit for each place where a block could start.
const page_size = 64 * alignment

pub type Offset = Int where 0 <= it < 1 << 32

// The bytes from `start` up to `end`.
pub data Extent { start: Offset, end: Offset } where start < end

pub fn Extent.size(self) -> Int { @end - @start }

type Page {
  starts: u64 = 0,
  free_starts: u64 = 0,

  // These two stand in for a search through the bits of other pages.
  last_end: u32 = 0,        // Where the block that leaves this page ends.
  incoming_start: u32 = 0,  // Where the block that comes from an earlier page and ends here starts.
}

// The end of the heap is marked as the start of a block that isn't free, so nothing merges past it.
pub type Layout {
  pub readonly capacity: Offset,
  pages: List<Page>,
  largest_free: FitTree,  // For each page, the size of the largest free block that starts in it.
}

// Returns a layout that's one free block.
pub fn Layout.new(capacity: Offset) -> Layout {
  require capacity > 0, capacity % alignment == 0
  claim result.is_valid(), result.capacity == capacity
  claim result.is_gap(Extent { start: 0, end: capacity })

  page_count = page_of(capacity) + 1
  var layout = Layout {
    capacity,
    pages: List.filled(page_count, Page {}),
    largest_free: FitTree.new(page_count),
  }

  layout.pages[page_of(capacity)].starts = bit_of(capacity)
  prove every at: Offset {
    layout.is_boundary(at) == (at == capacity) and not layout.starts_gap(at)
  }

  layout.mark_free(Extent { start: 0, end: capacity })
  prove layout.end_of(0) == capacity
  layout
}

pub fn Layout.has_block_at(self, at: Offset) -> Bool {
  claim result == @starts_block(at)

  at < @capacity
    and at % alignment == 0
    and page_of(at) < @pages.size
    and (@pages[page_of(at)].starts & bit_of(at)) != 0
}

pub fn Layout.is_free(self, start: Offset) -> Bool {
  claim if is_slot(start) { result == @starts_gap(start) }

  (@pages[page_of(start)].free_starts & bit_of(start)) != 0
}

// Returns the block that starts at `start`.
pub inline fn Layout.block_at(self, start: Offset) -> Extent {
  proved require @is_bounded(), @is_linked(), @starts_block(start)
  claim result.start == start, @is_block(result)
  claim never panics

  proof finds_end(self, start)
  page = @pages[page_of(start)]
  later = (page.starts >> slot_of(start)) >> 1
  end = if later == 0 { page.last_end } else { start + (later.trailing_zeros() + 1) * alignment }
  Extent { start, end }
}

// Returns the start of the block that ends at `end`.
pub inline fn Layout.start_before(self, end: Offset) -> Offset {
  claim if @is_valid() and end > 0 and @is_boundary(end) {
    @starts_block(result) and @end_of(result) == end
  }

  proof if @is_valid() and end > 0 and @is_boundary(end) { finds_start(self, end) }
  page = @pages[page_of(end)]
  earlier = page.starts & (bit_of(end) - 1)
  if earlier == 0 { page.incoming_start } else { offset_at(page_of(end), earlier.bit_width() - 1) }
}

// Returns a block together with any free block on either side of it.
pub inline fn Layout.with_free_neighbors(self, block: Extent) -> Extent {
  proved require @is_valid(), @is_block(block)
  claim @is_fully_merged(block, result)

  var merged = block
  if @is_free(block.end) { merged.end = @block_at(block.end).end }
  if block.start > 0 {
    previous = @start_before(block.start)
    if @is_free(previous) { merged.start = previous }
  }

  merged
}

// Returns the lowest free block that has at least `size` bytes.
pub inline fn Layout.first_fit(self, size: Int) -> Extent? {
  require size > 0
  proved require @is_valid()
  claim if result is some(gap) { @is_gap(gap) and gap.size() >= size }
  claim @has_no_room_below(result?.start else @capacity, size)
  claim never panics

  page = try @largest_free.first_at_least(try u32.of(size))
  var candidates = @pages[page].free_starts
  spec var reached = page * page_size
  while candidates != 0 {
    invariant @are_gaps_from(candidates, page, reached), @has_no_room_below(reached, size)

    proof takes_lowest_gap(self, candidates, page, reached)
    gap = @block_at(offset_at(page, candidates.trailing_zeros()))
    if gap.size() >= size { return gap }
    candidates &= candidates - 1
    spec reached = gap.start + alignment
  }

  // This is never reached, since the tree's number for the page is the size of one of its gaps.
  proof no_gap_is_left(self, page, reached)
  panic("a page has the free block that the tree says it has")
}

// Makes the first `size` bytes of a free block live, and splits off the rest.
pub inline fn Layout.occupy(edit self, gap: Extent, size: Int) {
  require 0 < size <= gap.size()
  proved require @is_valid(), @is_gap(gap), size % alignment == 0
  claim @is_valid(), @is_same_outside(old self, gap)
  claim never panics
  claim @is_boundary(gap.start), not @starts_gap(gap.start), @end_of(gap.start) == gap.start + size
  claim if size < gap.size() {
    @starts_gap(gap.start + size) and @end_of(gap.start + size) == gap.end
  }

  @mark_live(gap.start)
  split = gap.start + size
  if split < gap.end {
    @link(Extent { start: gap.start, end: split })
    @mark_free(Extent { start: split, end: gap.end })
  }

  proof occupied(old self, self, gap, split)
  @note_shrunk(gap)
}

// Frees a live block. `merged` is that block and the free neighbors that it's to be joined with.
pub inline fn Layout.vacate(edit self, block: Extent, merged: Extent) {
  require merged.start <= block.start, block.end <= merged.end
  proved require @is_valid(), @can_merge(block, merged), not @starts_gap(block.start)
  claim @is_valid(), @is_same_outside(old self, merged), @is_gap(merged)
  claim never panics

  if merged.start < block.start { @unmark(block.start) }
  @mark_free(merged)
  proof if block.end == merged.end { vacated(old self, self, block, merged) }
  if block.end < merged.end {
    @unmark(block.end)
    proof vacated(old self, self, block, merged)
    @note_shrunk(Extent { start: block.end, end: merged.end })
  }
}

inline fn Layout.mark_live(edit self, start: Offset) {
  proved require is_slot(start)
  claim @has_same_links(old self), identical(@largest_free, old @largest_free)
  claim every at: Offset { @is_boundary(at) == (old self).is_boundary(at) }
  claim every at: Offset {
    @starts_gap(at) == ((old self).starts_gap(at) and at != start)
  }

  @pages[page_of(start)].free_starts &= ~bit_of(start)
}

inline fn Layout.mark_free(edit self, block: Extent) {
  proved require is_slot(block.start), page_of(block.end) < @pages.size <= @largest_free.size()
  claim never panics
  claim @is_relinked(old self, block), @is_raised(old self, block.start, block.size())
  claim every at: Offset {
    @is_boundary(at) == ((old self).is_boundary(at) or at == block.start)
  }

  claim every at: Offset {
    @starts_gap(at) == ((old self).starts_gap(at) or at == block.start)
  }

  edit page = @pages[page_of(block.start)]
  page.starts |= bit_of(block.start)
  page.free_starts |= bit_of(block.start)
  @link(block)
  @largest_free.raise(page_of(block.start), u32(block.size()))
}

inline fn Layout.unmark(edit self, start: Offset) {
  require start % alignment == 0
  proved require page_of(start) < @pages.size
  claim never panics
  claim @has_same_links(old self), identical(@largest_free, old @largest_free)
  claim every at: Offset {
    @is_boundary(at) == ((old self).is_boundary(at) and at != start)
  }

  claim every at: Offset {
    @starts_gap(at) == ((old self).starts_gap(at) and at != start)
  }

  edit page = @pages[page_of(start)]
  page.starts &= ~bit_of(start)
  page.free_starts &= ~bit_of(start)
}

// Lets each end of a block find the other, if they're in different pages.
inline fn Layout.link(edit self, block: Extent) {
  claim @is_relinked(old self, block), identical(@largest_free, old @largest_free)
  claim every at: Offset { @is_boundary(at) == (old self).is_boundary(at) }
  claim every at: Offset { @starts_gap(at) == (old self).starts_gap(at) }

  if page_of(block.start) != page_of(block.end) {
    @pages[page_of(block.start)].last_end = u32(block.end)
    @pages[page_of(block.end)].incoming_start = u32(block.start)
  }
}

// Brings the tree up to date after a free block has been used or absorbed.
inline fn Layout.note_shrunk(edit self, former_gap: Extent) {
  proved require @is_bounded(), @is_linked(), @covers_gaps()
  proved require @is_backed_except(former_gap.start, former_gap.size())
  proved require former_gap.start < @capacity
  claim @is_valid(), identical(@pages, old @pages), @capacity == old @capacity
  claim never panics

  page = page_of(former_gap.start)
  if former_gap.size() < @largest_free.get(page) { return }

  var largest = 0, gaps = @pages[page].free_starts
  spec var reached = page * page_size
  while gaps != 0 {
    invariant @are_gaps_from(gaps, page, reached), @has_gap_of(page, largest)
    invariant every start: Offset {
      if page * page_size <= start < reached and @starts_gap(start) {
        @end_of(start) - start <= largest
      }
    }

    proof takes_lowest_gap(self, gaps, page, reached)
    spec reached = page * page_size + (gaps.trailing_zeros() + 1) * alignment
    largest = max(largest, @block_at(offset_at(page, gaps.trailing_zeros())).size())
    gaps &= gaps - 1
  }

  @largest_free.lower(page, u32(largest))
}

fn page_of(at: Offset) -> Size { at / page_size }
fn slot_of(at: Offset) -> Size { at % page_size / alignment }
fn bit_of(at: Offset) -> u64 { u64(1) << slot_of(at) }
fn offset_at(page: Size, slot: Int) -> Offset { page * page_size + slot * alignment }
