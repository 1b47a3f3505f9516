// What makes a layout valid, why its searches find what they should, and why changes keep it valid.

part of layout

spec fn is_slot(at: Int) -> Bool { at >= 0 and at % alignment == 0 }

spec fn page_in(pages: [Page], index: Int) -> Page {
  if 0 <= index < pages.size { pages[index] } else { Page {} }
}

spec fn Layout.page(self, index: Int) -> Page { page_in(@pages, index) }

spec fn has_start_bit(pages: [Page], at: Int) -> Bool {
  opaque

  claim if result { is_slot(at) }

  is_slot(at) and has_bit(page_in(pages, at / page_size).starts, at % page_size / alignment)
}

spec fn has_free_bit(pages: [Page], at: Int) -> Bool {
  opaque

  claim if result { is_slot(at) }

  is_slot(at) and has_bit(page_in(pages, at / page_size).free_starts, at % page_size / alignment)
}

spec fn next_start(pages: [Page], capacity: Int, at: Int) -> Int {
  opaque

  decreases capacity - at
  claim result > at
  claim if at < capacity {
    result == capacity or (result < capacity and has_start_bit(pages, result))
  }

  claim if at >= capacity { result == at + 1 }
  claim every inside in at + 1..result { not has_start_bit(pages, inside) }

  if at + 1 >= capacity or has_start_bit(pages, at + 1) { return at + 1 }
  next_start(pages, capacity, at + 1)
}

spec fn Layout.is_bounded(self) -> Bool {
  @capacity > 0
    and @pages.size == @capacity / page_size + 1
    and @is_boundary(0)
    and @is_boundary(@capacity)
    and every at: Offset {
      (if @is_boundary(at) { at <= @capacity }) and (if @starts_gap(at) { @starts_block(at) })
    }
}

spec fn Layout.links(self, start: Int, end: Int) -> Bool {
  start / page_size == end / page_size
    or (@page(start / page_size).last_end == end and @page(end / page_size).incoming_start == start)
}

spec fn Layout.is_linked(self) -> Bool {
  opaque
  every start: Offset {
    if @starts_block(start) { @links(start, @end_of(start)) }
  }
}

// Whether the tree has the size of each page's largest gap.
spec fn Layout.is_indexed(self) -> Bool {
  @covers_gaps() and every page: Size { @has_gap_of(page, @largest_free.number(page)) }
}

spec fn Layout.covers_gaps(self) -> Bool {
  @largest_free.size() >= @pages.size and every start: Offset {
    if @starts_gap(start) {
      @end_of(start) - start <= @largest_free.number(start / page_size)
    }
  }
}

// Whether a gap of this size starts in a page. That's always so of size 0.
spec fn Layout.has_gap_of(self, page: Int, size: Int) -> Bool {
  size == 0 or any start: Offset {
    start / page_size == page and @starts_gap(start) and @end_of(start) - start == size
  }
}

// Whether each of the tree's numbers is a gap's size, if we count a gap that has just gone.
spec fn Layout.is_backed_except(self, start: Int, size: Int) -> Bool {
  every page: Size {
    largest = @largest_free.number(page)
    @has_gap_of(page, largest) or (page == start / page_size and largest == size)
  }
}

spec fn Layout.is_raised(self, earlier: Layout, start: Int, size: Int) -> Bool {
  page = start / page_size
  @largest_free.differs_only_at(earlier.largest_free, page)
    and @largest_free.number(page) == max(earlier.largest_free.number(page), size)
}

spec fn Layout.has_same_links(self, earlier: Layout) -> Bool {
  @capacity == earlier.capacity and @pages.size == earlier.pages.size and every page: Size {
    @page(page).last_end == earlier.page(page).last_end
      and @page(page).incoming_start == earlier.page(page).incoming_start
  }
}

// Whether the only links that have changed are those across a page's edge within `run`.
spec fn Layout.has_same_links_outside(self, earlier: Layout, run: Extent) -> Bool {
  (first, last) = (run.start / page_size, run.end / page_size)
  @capacity == earlier.capacity and @pages.size == earlier.pages.size and every page: Size {
    (first <= page < last or @page(page).last_end == earlier.page(page).last_end)
      and (first < page <= last or @page(page).incoming_start == earlier.page(page).incoming_start)
  }
}

spec fn Layout.is_relinked(self, earlier: Layout, block: Extent) -> Bool {
  @links(block.start, block.end) and @has_same_links_outside(earlier, block)
}

// Whether `bits` has a bit for each of a page's gaps from `from` on.
spec fn Layout.are_gaps_from(self, bits: u64, page: Int, from: Int) -> Bool {
  0 <= page * page_size <= from <= (page + 1) * page_size and every slot in 0..64 {
    has_bit(bits, slot)
      == (has_bit(@page(page).free_starts, slot) and page * page_size + slot * alignment >= from)
  }
}

// The last boundary at or before `at`.
pub spec fn Layout.start_of(self, at: Int) -> Int {
  opaque

  decreases at
  claim if at >= 0 { 0 <= result <= at and (result == 0 or @is_boundary(result)) }
  claim every inside in result + 1..at + 1 { not @is_boundary(inside) }

  if at <= 0 or @is_boundary(at) { at } else { @start_of(at - 1) }
}

proof fn next_bit(word: u64, slot: Int) {
  require 0 <= slot < 64

  spec later = (word >> slot) >> 1
  spec next = if later == 0 { 64 } else { slot + 1 + later.trailing_zeros() }
  claim later == 0 or has_bit(word, next)
  claim every k in 0..64 {
    if slot < k < next { not has_bit(word, k) }
  }
}

proof fn previous_bit(word: u64, slot: Int) {
  require 0 <= slot < 64

  spec earlier = word & ((u64(1) << slot) - 1)
  spec previous = earlier.bit_width() - 1
  claim earlier == 0 or (previous < slot and has_bit(word, previous))
  claim every k in 0..64 {
    if previous < k < slot { not has_bit(word, k) }
  }
}

proof fn finds_end(layout: Layout, start: Offset) {
  require layout.is_bounded(), layout.is_linked(), layout.starts_block(start)

  spec page = layout.page(start / page_size)
  spec later = (page.starts >> slot_of(start)) >> 1
  claim layout.end_of(start)
    == if later == 0 {
      Int(page.last_end)
    } else {
      start + (later.trailing_zeros() + 1) * alignment
    }

  next_bit(page.starts, slot_of(start))
  end = layout.end_of(start)
  prove layout.is_boundary(end) and layout.links(start, end)
  if later != 0 {
    prove layout.is_boundary(start + (later.trailing_zeros() + 1) * alignment)
  }
}

proof fn finds_start(layout: Layout, end: Offset) {
  require layout.is_valid(), end > 0, layout.is_boundary(end)

  spec page = layout.page(end / page_size)
  spec earlier = page.starts & (bit_of(end) - 1)
  spec start = if earlier == 0 {
    Int(page.incoming_start)
  } else {
    end / page_size * page_size + (earlier.bit_width() - 1) * alignment
  }

  claim layout.starts_block(start) and layout.end_of(start) == end

  previous_bit(page.starts, slot_of(end))
  found = layout.start_of(end - 1)
  prove layout.starts_block(found) and layout.end_of(found) == end
  prove layout.links(found, end)
}

proof fn lowest_bit(word: u64) {
  require word != 0
  claim has_bit(word, word.trailing_zeros())
  claim every k in 0..64 {
    if k < word.trailing_zeros() { not has_bit(word, k) }
  }

  claim every k in 0..64 {
    has_bit(word & (word - 1), k) == (has_bit(word, k) and k != word.trailing_zeros())
  }
}

proof fn takes_lowest_gap(layout: Layout, bits: u64, page: Int, from: Int) {
  require layout.are_gaps_from(bits, page, from), bits != 0

  spec lowest = page * page_size + bits.trailing_zeros() * alignment
  claim layout.starts_gap(lowest), from <= lowest < (page + 1) * page_size
  claim every at: Offset {
    if from <= at < lowest + alignment and at != lowest { not layout.starts_gap(at) }
  }

  claim layout.are_gaps_from(bits & (bits - 1), page, lowest + alignment)

  lowest_bit(bits)
}

proof fn no_gap_is_left(layout: Layout, page: Int, from: Int) {
  require layout.are_gaps_from(0, page, from)
  claim every at: Offset {
    if from <= at < (page + 1) * page_size { not layout.starts_gap(at) }
  }
}

// A change within a run of whole blocks leaves the other blocks and their links alone.
proof fn rest_is_kept(before: Layout, after: Layout, run: Extent) {
  require before.is_bounded(), before.is_linked(), after.has_same_links_outside(before, run)
  require before.is_boundary(run.start), before.is_boundary(run.end), after.is_boundary(run.start)
  require every at: Offset {
    if not run.has(at) {
      after.is_boundary(at) == before.is_boundary(at)
        and after.starts_gap(at) == before.starts_gap(at)
    }
  }

  claim after.is_same_outside(before, run)
  claim every start: Offset {
    if after.starts_block(start) and not run.has(start) { after.links(start, after.end_of(start)) }
  }
}

proof fn occupied(before: Layout, after: Layout, gap: Extent, split: Int) {
  require before.is_valid(), before.is_gap(gap), gap.start < split <= gap.end
  require after.has_same_links_outside(before, gap),
    after.links(gap.start, split),
    after.links(split, gap.end)
  require every at: Offset {
    after.is_boundary(at) == (before.is_boundary(at) or at == split)
  }

  require every at: Offset {
    after.starts_gap(at) == ((before.starts_gap(at) and at != gap.start) or at == split < gap.end)
  }

  require after.is_raised(before, split, gap.end - split)
  claim after.is_same_outside(before, gap), after.end_of(gap.start) == split
  claim split == gap.end or after.end_of(split) == gap.end
  claim after.is_bounded(), after.is_linked(), after.covers_gaps()
  claim after.is_backed_except(gap.start, gap.size())

  rest_is_kept(before, after, gap)
  prove split == gap.end or after.end_of(split) == gap.end
  prove after.has_gap_of(split / page_size, gap.end - split)
}

proof fn vacated(before: Layout, after: Layout, block: Extent, merged: Extent) {
  require before.is_valid(), before.can_merge(block, merged), not before.starts_gap(block.start)
  require after.is_relinked(before, merged), after.is_raised(before, merged.start, merged.size())
  require every at: Offset {
    after.is_boundary(at) == (before.is_boundary(at) and not merged.surrounds(at))
  }

  require every at: Offset {
    after.starts_gap(at)
      == (at == merged.start or (before.starts_gap(at) and not merged.surrounds(at)))
  }

  claim after.is_same_outside(before, merged), after.is_gap(merged)
  claim after.is_bounded(), after.is_linked(), after.covers_gaps()
  claim after.is_backed_except(block.end, merged.end - block.end)

  rest_is_kept(before, after, merged)
  prove after.end_of(merged.start) == merged.end
  prove after.has_gap_of(merged.start / page_size, merged.size())
}

pub proof fn fewer_blocks_later(layout: Layout, start: Int, later: Int, end: Int) {
  require start <= later
  decreases later - start
  claim layout.blocks_between(later, end) <= layout.blocks_between(start, end)
  claim if every at in start..later { not layout.is_boundary(at) } {
    layout.blocks_between(later, end) == layout.blocks_between(start, end)
  }

  if start < later { fewer_blocks_later(layout, start + 1, later, end) }
}

pub proof fn one_block_less(layout: Layout, start: Int, end: Int) {
  require layout.is_boundary(start), start < end
  claim layout.blocks_between(start, end) == 1 + layout.blocks_between(layout.end_of(start), end)

  fewer_blocks_later(layout, start + 1, layout.end_of(start), end)  // None starts inside this one.
}

pub proof fn counts_a_block(layout: Layout, block: Extent) {
  require layout.is_block(block)
  claim layout.blocks_between(block.start, block.end) == 1

  one_block_less(layout, block.start, block.end)
}

pub proof fn one_block_more(layout: Layout, start: Int, block: Extent) {
  require layout.is_block(block), start <= block.start
  decreases block.start - start
  claim layout.blocks_between(start, block.end) == layout.blocks_between(start, block.start) + 1

  if start < block.start {
    one_block_more(layout, start + 1, block)
  } else {
    counts_a_block(layout, block)
  }
}

pub proof fn counts_a_merge(layout: Layout, block: Extent, merged: Extent) {
  require layout.is_valid(), layout.can_merge(block, merged)
  claim layout.blocks_between(merged.start, merged.end) <= 3

  // The gap before the block, if there is one.
  if merged.start < block.start { one_block_less(layout, merged.start, merged.end) }
  one_block_less(layout, block.start, merged.end)  // The block itself, between its neighbors.
  if block.end < merged.end { one_block_less(layout, block.end, merged.end) }
}
