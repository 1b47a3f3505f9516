// What a search looks for, and what it has found.
//
// A search is a census whose report passes each block that it counts on to here. So it reads no
// header of its own, and sees each block just as the census does.

part search_terms

import ./failures { MarksOutOfOrder, WrongHeap }
import ./handles { Block, Mark }
import ./header { Header, HeapId, Owner, Stamp }
import ./layout { Offset }
import ./ledger {
  Ledger, is_in_class, is_total_by_owner, is_total_by_owner_and_size, is_total_by_size, is_total_of,
}
import ./tally { SizeClass, Tally, Total, size_class }

// The most survivors that a search lists.
pub type Limit = Int where 0 <= it <= 1000

pub data Query { limit: Limit, after: Mark, before: Mark, owner: Owner?, class: SizeClass? }

fn Query.matches(self, header: Header) -> Bool {
  claim result == @wants(header)

  @after.next_stamp <= header.stamp < @before.next_stamp
    and (@owner is none or @owner == header.owner)
    and (@class is none or @class == size_class(header.size))
}

pub fn Query.check(self, heap_id: HeapId) fails WrongHeap | MarksOutOfOrder {
  if @after.heap_id != heap_id or @before.heap_id != heap_id { fail WrongHeap {} }
  if @after.next_stamp > @before.next_stamp { fail MarksOutOfOrder {} }
}

// A survivor, as it was when the search started. `block` is stale if it's been freed, resized
// or handed over since.
pub data Survivor { block: Block, owner: Owner, size: u32 }

// Returns the moment just after it was made. A search that starts there gives the next page. Give
// every page the same `before`, since one that's left out is later each time.
pub fn Survivor.mark(self) -> Mark {
  claim result.is_just_after(@block)

  Mark.just_after(@block)
}

// The blocks that were live when a search started, and that match its query.
pub type Survivors {
  internal readonly query: Query,
  tally: Tally,
  pub readonly oldest: List<Survivor>,  // Oldest first, and as many as the limit allows.
}

// It takes all of its memory here.
internal fn Survivors.new(query: Query, highest_owner: Owner) -> Survivors {
  claim result.query == query, result.row_count() == highest_owner + 1
  claim result.is_drawn_from(SpecMap())

  var oldest = List<Survivor>()
  oldest.reserve(query.limit)
  Survivors { query, tally: Tally.new(highest_owner), oldest }
}

// Takes note of a block that the census has counted, if it's a survivor. `seen` is those before it.
internal fn Survivors.consider(edit self, at: Offset, header: Header, seen: ProofOnly<Ledger>) {
  claim @query == old @query
  claim if header.owner < (old self).row_count() { @row_count() == (old self).row_count() }
  claim if (old self).is_drawn_from(seen) and not seen.has(at) {
    @is_drawn_from(seen.with_entry(at, header))
  }

  if not @query.matches(header) { return }
  @tally.count(at, header)
  block = Block.at(@query.after.heap_id, at, header)
  keep_oldest(edit @oldest, @query.limit, Survivor {
    block,
    owner: header.owner,
    size: header.size,
  })
}

// The list is kept in order as it goes, so that finishing a search needs no pause for a sort.
fn keep_oldest(edit oldest: List<Survivor>, limit: Limit, found: Survivor) {
  spec was = old oldest
  spec is_new =
    is_oldest_first(was) and was.size <= limit and not has_entry_at(was, found.block.header_start())
  claim if is_new {
    is_oldest_first(oldest) and oldest.size == min(was.size + 1, limit)
  }

  claim every entry in oldest { entry == found or was.has(entry) }
  claim if is_new {
    oldest.has(found) or is_full_before(oldest, limit, found.block.stamp)
  }

  claim if is_new {
    every entry in was {
      oldest.has(entry) or is_full_before(oldest, limit, entry.block.stamp)
    }
  }

  claim every stamp: Stamp {
    if is_new and is_full_before(was, limit, stamp) { is_full_before(oldest, limit, stamp) }
  }

  place = oldest.partition_point(listed => listed.block.stamp <= found.block.stamp)
  if place >= limit { return }

  // The newest goes first, or the list would outgrow its memory.
  oldest.truncate(limit - 1)
  oldest.insert(place, found)
}

pub fn Survivors.total(self) -> Total {
  claim if @is_tallied() { is_total_of(result, @counted_blocks()) }

  @tally.total
}

pub fn Survivors.by_owner(self, owner: Owner) -> Total {
  claim if @is_tallied() { is_total_by_owner(result, @counted_blocks(), owner) }

  @tally.by_owner(owner)
}

pub fn Survivors.by_size(self, class: SizeClass) -> Total {
  claim if @is_tallied() { is_total_by_size(result, @counted_blocks(), class) }

  @tally.by_size(class)
}

pub fn Survivors.by_owner_and_size(self, owner: Owner, class: SizeClass) -> Total {
  claim if @is_tallied() {
    is_total_by_owner_and_size(result, @counted_blocks(), owner, class)
  }

  @tally.by_owner_and_size(owner, class)
}
