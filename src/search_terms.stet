// The terms in which the claims about a search are stated.

part of search

pub spec fn Query.is_for(self, heap_id: HeapId) -> Bool {
  @after.heap_id == heap_id and @before.heap_id == heap_id
}

// Whether a block is a survivor, given that it was live at the start.
pub spec fn Query.wants(self, header: Header) -> Bool {
  not @after.follows(header)
    and @before.follows(header)
    and (if @owner is some(owner) { header.owner == owner })
    and if @class is some(class) { is_in_class(header.size, class) }
}

internal spec fn Survivors.counted_blocks(self) -> Ledger { @tally.blocks }
internal spec fn Survivors.row_count(self) -> Int { @tally.row_count() }
internal spec fn Survivors.is_tallied(self) -> Bool { @tally.is_tallied() }

// Whether it has counted just the blocks in `seen` that it wants, once each, and lists the oldest.
internal spec fn Survivors.is_drawn_from(self, seen: Ledger) -> Bool {
  opaque
  @is_tallied()
    and @query.selects(seen, @counted_blocks())
    and @query.lists(@counted_blocks(), @oldest)
}

// Whether `chosen` is just the part of `seen` that the query wants.
pub spec fn Query.selects(self, seen: Ledger, chosen: Ledger) -> Bool {
  every at: Offset {
    chosen.get(at)
      == if seen.get(at) is some(header) and @wants(header) { some(header) } else { none }
  }
}

// Whether `listed` is the oldest of these blocks, oldest first, and as many as the limit allows.
pub spec fn Query.lists(self, blocks: Ledger, listed: [Survivor]) -> Bool {
  listed.size == min(@limit, blocks.size())
    and is_oldest_first(listed)
    and (every entry in listed { entry.is_in(blocks) and entry.block.is_from(@after.heap_id) })
    and every at, header in blocks {
      has_entry_at(listed, at) or is_full_before(listed, @limit, header.stamp)
    }
}

// Whether no entry is newer than a later one, or is for the same block.
pub spec fn is_oldest_first(listed: [Survivor]) -> Bool {
  every later in 0..listed.size {
    every earlier in 0..later {
      listed[earlier].block.stamp <= listed[later].block.stamp
        and listed[earlier].block.header_start() != listed[later].block.header_start()
    }
  }
}

// Whether the list is full, and no entry is newer than a block with this stamp.
pub spec fn is_full_before(listed: [Survivor], limit: Limit, stamp: Stamp) -> Bool {
  listed.size == limit and every entry in listed { entry.block.stamp <= stamp }
}

pub spec fn has_entry_at(listed: [Survivor], at: Offset) -> Bool {
  any entry in listed { entry.block.header_start() == at }
}

// Whether its handle names one of these blocks, and it has that block's owner and size.
internal spec fn Survivor.is_in(self, blocks: Ledger) -> Bool {
  blocks.get(@block.header_start()) == Header { stamp: @block.stamp, owner: @owner, size: @size }
}
