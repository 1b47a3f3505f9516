// What a search looks for, and what it has found.
//
// A search is a census whose report passes each block that it counts on to here. So it reads no
// header of its own, and sees each block just as the census does.

import ./arena { HeapId, Mark, WrongHeap }
import ./header { Header, Owner }
import ./layout { Offset }
import ./tally { SizeClass, Tally, Total, size_class }

pub data MarksOutOfOrder {}

MarksOutOfOrder is Shown {
  fn text(self) -> Text { "the marks are out of order" }
}

pub data Query { after: Mark, before: Mark, owner: Owner?, class: SizeClass? }

fn Query.matches(self, header: Header) -> Bool {
  @after.next_stamp <= header.stamp < @before.next_stamp
    and (@owner is none or @owner == header.owner)
    and (@class is none or @class == size_class(header.size))
}

pub fn Query.check(self, heap_id: HeapId) fails WrongHeap | MarksOutOfOrder {
  if @after.heap_id != heap_id or @before.heap_id != heap_id { fail WrongHeap {} }
  if @after.next_stamp > @before.next_stamp { fail MarksOutOfOrder {} }
}

// The blocks that were live when a search started, and that match its query.
pub type Survivors { query: Query, tally: Tally }

internal fn Survivors.new(query: Query, highest_owner: Owner) -> Survivors {
  Survivors { query, tally: Tally.new(highest_owner) }
}

// Takes note of a block that the census has counted, if it's a survivor.
internal fn Survivors.consider(edit self, at: Offset, header: Header) {
  if @query.matches(header) { @tally.count(at, header) }
}

pub fn Survivors.total(self) -> Total { @tally.total }
pub fn Survivors.by_owner(self, owner: Owner) -> Total { @tally.by_owner(owner) }
pub fn Survivors.by_size(self, class: SizeClass) -> Total { @tally.by_size(class) }

pub fn Survivors.by_owner_and_size(self, owner: Owner, class: SizeClass) -> Total {
  @tally.by_owner_and_size(owner, class)
}
