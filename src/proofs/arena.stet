// Why the layout's gaps are just the room that the ledger leaves.

part of arena

// Whether the ledger lists just the blocks that the layout says are live, at their sizes.
spec fn agrees(layout: Layout, ledger: Ledger) -> Bool {
  (every at: Offset {
    ledger.has(at) == (layout.starts_block(at) and not layout.starts_gap(at))
  }) and every at, header in ledger { layout.end_of(at) == end_of_block(at, header.size) }
}

// Any room in the ledger is within one gap, since no two gaps are side by side.
proof fn room_is_in_a_gap(arena: Arena, start: Offset, size: Size) {
  require arena.layout.has_merged_gaps(), has_room(arena.ledger, arena.layout.capacity, start, size)

  spec gap = arena.layout.start_of(start)
  claim arena.layout.starts_gap(gap), start + span_of(size) <= arena.layout.end_of(gap)

  end = arena.layout.end_of(gap)
  prove end > start
  prove not arena.ledger.has(end) or start + span_of(size) <= end
}

// The room that a block would leave is `merged`, and any other room is there already.
proof fn room_without(arena: Arena, block: Extent, merged: Extent, start: Offset, size: Size) {
  require arena.layout.has_merged_gaps(),
    arena.is_live(block),
    arena.layout.is_fully_merged(block, merged)
  require has_room(arena.ledger.without(block.start), arena.layout.capacity, start, size)

  spec end = start + span_of(size)
  claim (merged.start <= start and end <= merged.end) or end <= merged.start or merged.end <= start

  others = arena.ledger.without(block.start)
  prove merged.end == arena.layout.capacity or others.has(merged.end)
  if merged.start > 0 {
    previous = arena.layout.start_of(merged.start - 1)
    prove arena.layout.end_of(previous) == merged.start
    prove others.has(previous)
  }
}

proof fn no_room_below(arena: Arena, limit: Int, size: Size) {
  require arena.layout.has_merged_gaps(), arena.layout.has_no_room_below(limit, span_of(size))
  claim every start: Offset {
    if start < limit {
      not has_room(arena.ledger, arena.layout.capacity, start, size)
    }
  } by {
    if has_room(arena.ledger, arena.layout.capacity, start, size) {
      room_is_in_a_gap(arena, start, size)
    }
  }
}

// All that a plan has to know of where a block could go.
proof fn rooms_without(arena: Arena, block: Extent, merged: Extent, size: Size) {
  require arena.layout.has_merged_gaps(),
    arena.is_live(block),
    arena.layout.is_fully_merged(block, merged)

  spec layout = arena.layout
  spec others = arena.ledger.without(block.start)
  claim has_room(others, layout.capacity, block.start, size)
    == (block.start + span_of(size) <= merged.end)
  claim if span_of(size) <= merged.size() { has_room(others, layout.capacity, merged.start, size) }
  claim every start: Offset {
    if has_room(arena.ledger, layout.capacity, start, size) {
      has_room(others, layout.capacity, start, size)
    }
  }

  claim every start: Offset {
    if has_room(others, layout.capacity, start, size) {
      (merged.start <= start and start + span_of(size) <= merged.end)
        or has_room(arena.ledger, layout.capacity, start, size)
    }
  } by {
    room_without(arena, block, merged, start, size)
  }
}

// A write to a block, past its header, damages no header and no other block.
pub proof fn contents_are_no_header(before: Arena, after: Arena, block: Extent) {
  require identical(after.layout, before.layout),
    identical(after.ledger, before.ledger),
    after.live == before.live,
    after.id == before.id
  require before.layout.is_block(block)
  require is_same_outside(after.memory, before.memory, block.start + header_size, block.end)
  claim every at: Offset { after.is_broken(at) == before.is_broken(at) }
  claim after.has_no_new_damage(before),
    after.keeps_bytes(before, before.ledger.without(block.start))

  other_headers_are_kept(
    after.memory,
    before.memory,
    before.id,
    block.start + header_size,
    block.end,
  )
}

// Making a block at the start of `place`, which was a block or a gap, changes no byte of the other
// live blocks, and forges no header.
proof fn others_are_unharmed(before: Arena, after: Arena, place: Extent, others: Ledger) {
  require before.layout.is_block(place), after.id == before.id
  require after.layout.is_same_outside(before.layout, place)
  require is_same_outside(after.memory, before.memory, place.start, place.end)
  require not others.has(place.start),
    every at: Offset {
      at == place.start or others.get(at) == before.ledger.get(at) == after.ledger.get(at)
    }

  require after.believed(place.start) == after.ledger.get(place.start)
  claim after.keeps_bytes(before, others)
  claim every at: Offset { before.is_forged(at) or not after.is_forged(at) }
  claim every at: Offset { place.has(at) or after.believed(at) == before.believed(at) }

  other_headers_are_kept(after.memory, before.memory, before.id, place.start, place.end)
}

// No bit is left inside a merged block, since a boundary always has a live block on one side.
pub proof fn boundary_is_real(arena: Arena, at: Offset) {
  require arena.layout.has_merged_gaps(), arena.layout.is_boundary(at)
  claim is_between_blocks(arena.ledger, arena.memory.size, at)

  if 0 < at < arena.memory.size {
    previous = arena.layout.start_of(at - 1)
    prove arena.ledger.has(previous) or arena.ledger.has(at)
  }
}

// `has_counted_erasures` is about every offset in the heap, and a change only looks at the few
// places where it may rewrite a gap's header. Those are enough, if it erases no header elsewhere.
proof fn erases_only(before: Arena, after: Arena, places: [Int]) {
  require are_distinct(places)
  require every at: Offset { places.has(at) or not after.has_erased(before, at) }
  claim after.erased_below(before, before.memory.size)
    == places.count(at => after.has_erased(before, at))

  erases_only_below(before, after, places, before.memory.size)
}

// A resize's places are on each side of its block, and the gap that it moves to if that's another.
proof fn resize_erases_only(before: Arena, after: Arena, block: Extent, plan: ResizePlan) {
  require before.allows(plan, block)
  require every at: Offset {
    at == plan.vacated.start
      or at == block.end
      or at == plan.gap.start
      or not after.has_erased(before, at)
  }

  claim after.erased_below(before, before.memory.size)
    == Int(after.has_erased(before, plan.vacated.start))
      + Int(after.has_erased(before, block.end))
      + Int(plan.gap != plan.vacated and after.has_erased(before, plan.gap.start))

  if plan.gap == plan.vacated {
    erases_only(before, after, [plan.vacated.start, block.end])
  } else {
    erases_only(before, after, [plan.vacated.start, block.end, plan.gap.start])
  }
}

// `erases_only` for the offsets below `end`, by induction.
proof fn erases_only_below(before: Arena, after: Arena, places: [Int], end: Int) {
  require are_distinct(places)
  require every at: Offset { places.has(at) or not after.has_erased(before, at) }
  decreases end
  claim after.erased_below(before, end)
    == places.count(at => at < end and after.has_erased(before, at))

  if end > 0 {
    erases_only_below(before, after, places, end - 1)
    if places.find(end - 1) is some(index) {
      count_differs_at(
        places,
        index,
        at => at < end and after.has_erased(before, at),
        at => at < end - 1 and after.has_erased(before, at),
      )
    }
  }
}

spec fn are_distinct(places: [Int]) -> Bool {
  every later in 0..places.size {
    every earlier in 0..later { places[earlier] != places[later] }
  }
}
