// The terms in which the claims about an arena are stated.

part of arena

pub spec fn Arena.is_live(self, block: Extent) -> Bool {
  @layout.is_block(block) and not @layout.starts_gap(block.start)
}

// Whether a plan frees a live block, and has a gap to put it in.
pub spec fn Arena.allows(self, plan: ResizePlan, block: Extent) -> Bool {
  @is_live(block)
    and @layout.can_merge(block, plan.vacated)
    and not @layout.starts_gap(plan.vacated.end)
    and (plan.gap == plan.vacated
      or (@layout.is_gap(plan.gap)
        and plan.gap.is_apart_from(plan.vacated)
        and @layout.is_fully_merged(block, plan.vacated)))
}

// Whether the ledger is `others` and one more block, which has taken the next stamp.
pub spec fn Arena.has_added(
  self,
  earlier: Arena,
  others: Ledger,
  block: Block,
  size: Int,
  owner: Owner,
) -> Bool {
  earlier.owns(block)
    and block.stamp == earlier.next_stamp
    and @next_stamp == earlier.next_stamp + 1
    and not others.has(block.start)
    and @ledger.get(block.start) is some(header)
    and header.stamp == block.stamp
    and header.size == size
    and header.owner == owner
    and identical(@ledger, others.with_entry(block.start, header))
}

// The header of the block that starts here, unless it's broken.
pub spec fn Arena.believed(self, at: Offset) -> Header? {
  header = try stored_at(@memory, @id, at)
  fits = end_of_block(at, header.size) == @layout.end_of(at)
  if fits and (header.stamp == free_stamp) == @layout.starts_gap(at) { header } else { none }
}

pub spec fn Arena.is_broken(self, at: Offset) -> Bool {
  @layout.starts_block(at) and @believed(at) is none
}

// Whether a live block's header passes every check, and yet isn't what the heap wrote.
pub spec fn Arena.is_forged(self, at: Offset) -> Bool {
  @ledger.has(at) and @believed(at) is not none and @believed(at) != @ledger.get(at)
}

// Whether no header is forged, and none has put the running total wrong. Some may be broken.
pub spec fn Arena.is_sound(self) -> Bool {
  is_total_of(@live, @ledger) and every at: Offset { not @is_forged(at) }
}

pub spec fn Arena.is_intact(self) -> Bool {
  every at: Offset { not @is_broken(at) }
}

pub spec fn Arena.has_no_new_damage(self, earlier: Arena) -> Bool {
  (@is_sound() or not earlier.is_sound())
    and every at: Offset { earlier.is_broken(at) or not @is_broken(at) }
}

// Whether no header in `run` is broken now, and every other is as broken or as whole as it was.
pub spec fn Arena.has_rewritten(self, earlier: Arena, run: Extent) -> Bool {
  every at: Offset {
    @is_broken(at) == (earlier.is_broken(at) and not run.has(at))
  }
}

// Whether the header here was broken in an earlier arena, and is now whole or gone.
pub spec fn Arena.has_erased(self, earlier: Arena, at: Int) -> Bool {
  Offset.of(at) is some(start) and earlier.is_broken(start) and not @is_broken(start)
}

// The number of those below `end`.
pub spec fn Arena.erased_below(self, earlier: Arena, end: Int) -> Int {
  opaque

  decreases end

  if end <= 0 { return 0 }
  (if @has_erased(earlier, end - 1) { 1 } else { 0 }) + @erased_below(earlier, end - 1)
}

// Whether it has counted just the headers that one call erased, and kept the highest as it was.
pub spec fn Arena.has_counted_erasures(self, earlier: Arena) -> Bool {
  @erased.count == earlier.erased.count + @erased_below(earlier, earlier.memory.size)
    and if @erased.count == earlier.erased.count {
      @erased.last == earlier.erased.last
    } else {
      @erased.last is some(last)
        and @has_erased(earlier, last.at)
        and last.is_free
        and last.span == earlier.layout.end_of(last.at) - last.at
        and every at: Offset { at <= last.at or not @has_erased(earlier, at) }
    }
}

// Whether this is the same as an earlier arena, apart from what's written in its memory.
pub spec fn Arena.differs_only_in_bytes(self, earlier: Arena) -> Bool {
  @id == earlier.id
    and @memory.size == earlier.memory.size
    and identical(@layout, earlier.layout)
    and @next_stamp == earlier.next_stamp
    and @live == earlier.live
    and @erased == earlier.erased
    and @highest_owner == earlier.highest_owner
    and identical(@ledger, earlier.ledger)
}

// Whether every block in `kept` still has the bytes that it had, from its header to its padding.
pub spec fn Arena.keeps_bytes(self, earlier: Arena, kept: Ledger) -> Bool {
  every start, header in kept {
    every at in start..end_of_block(start, header.size) {
      @memory.get(at) == earlier.memory.get(at)
    }
  }
}

// Whether the first `size` bytes of the block at `to` are those that the one at `from` had.
pub spec fn Arena.keeps_contents(self, earlier: Arena, from: Int, to: Int, size: Int) -> Bool {
  every at in 0..size {
    @memory.get(to + header_size + at) == earlier.memory.get(from + header_size + at)
  }
}

// Whether `block`, and no other, was made between an earlier arena's mark and this one's.
pub spec fn Arena.has_made(self, earlier: Arena, block: Block) -> Bool {
  block.stamp == earlier.mark().next_stamp and @mark().is_just_after(block)
}

// Whether `block` came from a heap with this one's id.
pub spec fn Arena.owns(self, block: Block) -> Bool { block.heap_id == @id }

// Whether `block` is live, and hasn't been resized or handed over.
pub spec fn Arena.holds(self, block: Block) -> Bool {
  @ledger.get(block.start)?.stamp == block.stamp
}

// Whether `block` has been freed, resized or handed over. No later block can have its stamp.
pub spec fn Arena.has_retired(self, block: Block) -> Bool {
  block.stamp < @next_stamp and not @holds(block)
}

pub spec fn Arena.accepts(self, block: Block) -> Bool {
  @owns(block) and @holds(block) and not @is_broken(block.start)
}

pub spec fn Arena.is_located(self, block: Located) -> Bool {
  @is_live(block.extent) and @believed(block.extent.start) == block.header
}

// Whether the blocks in `run` are gone, the others are as they were, and any new one is newer.
pub spec fn Arena.has_renewed(self, earlier: Arena, run: Extent) -> Bool {
  @next_stamp >= earlier.next_stamp and every at: Offset {
    if earlier.ledger.has(at) and not run.has(at) {
      @ledger.get(at) == earlier.ledger.get(at)
    } else {
      if @ledger.get(at) is some(header) { header.stamp >= earlier.next_stamp }
    }
  }
}

// What a resize makes of an arena when there's no census to warn. Only claims call this.
pub fn Arena.after_resize(self, block: Block, size: Size) -> (Arena, Block)? {
  proved require @layout.has_merged_gaps()

  found = @locate(block) catch _ { return none }
  plan = @plan_resize(found, size) catch _ { return none }
  var after = copy self
  resized = after.resize(found, plan, size)
  (after, resized)
}
