// The words in which the heap's claims are stated. Nothing here is built.
//
// A ledger is the plainest account of a heap: the live blocks, by where their headers start. It
// knows nothing of bitmaps or free blocks.

import ./header { Header, Owner }
import ./layout { Offset }
import ./tally { SizeClass, Total }

pub type Ledger = SpecMap<Offset, Header>

// Where a block ends, after its header, its bytes and its padding.
pub spec fn end_of_block(start: Int, size: Int) -> Int { start + 16 + (size + 15) / 16 * 16 }

// Whether a block of this size could start here, inside the heap and clear of every live block.
pub spec fn has_room(ledger: Ledger, capacity: Int, start: Int, size: Int) -> Bool {
  end = end_of_block(start, size)
  end <= capacity
    and every other, header in ledger { end <= other or end_of_block(other, header.size) <= start }
}

pub spec fn has_no_room(ledger: Ledger, capacity: Int, size: Int) -> Bool {
  every start: Offset { not has_room(ledger, capacity, start, size) }
}

pub spec fn is_first_fit(ledger: Ledger, capacity: Int, start: Int, size: Int) -> Bool {
  has_room(ledger, capacity, start, size) and every lower: Offset {
    lower >= start or not has_room(ledger, capacity, lower, size)
  }
}

// Whether a block that's resized stays where it is if it can, and otherwise takes the first fit.
pub spec fn is_resized_to(ledger: Ledger, capacity: Int, from: Offset, to: Int, size: Int) -> Bool {
  others = ledger.without(from)
  if has_room(others, capacity, from, size) {
    to == from
  } else {
    is_first_fit(others, capacity, to, size)
  }
}

// Whether a place is an end of the heap or of a live block, and isn't inside one. Every other place
// is inside a live block or a gap.
pub spec fn is_between_blocks(ledger: Ledger, capacity: Int, at: Int) -> Bool {
  (every start, header in ledger { at <= start or end_of_block(start, header.size) <= at })
    and (at == 0
      or at == capacity
      or any start, header in ledger { at == start or at == end_of_block(start, header.size) })
}

// Whether no two blocks are the same age.
pub spec fn has_distinct_ages(ledger: Ledger) -> Bool {
  opaque
  every at, header in ledger {
    every other, rival in ledger { at == other or header.stamp != rival.stamp }
  }
}

pub spec fn is_total_of(total: Total, ledger: Ledger) -> Bool {
  total.blocks == ledger.size()
    and total.bytes == ledger.entry_list().sum(entry => entry.value.size)
}

pub spec fn is_total_where(total: Total, ledger: Ledger, is_chosen: fn(Header) -> Bool) -> Bool {
  entries = ledger.entry_list()
  total.blocks == entries.sum(entry => if is_chosen(entry.value) { 1 } else { 0 })
    and total.bytes
      == entries.sum(entry => if is_chosen(entry.value) { Int(entry.value.size) } else { 0 })
}

pub spec fn is_total_by_owner(total: Total, ledger: Ledger, owner: Owner) -> Bool {
  is_total_where(total, ledger, header => header.owner == owner)
}

pub spec fn is_total_by_size(total: Total, ledger: Ledger, class: SizeClass) -> Bool {
  is_total_where(total, ledger, header => is_in_class(header.size, class))
}

pub spec fn is_total_by_owner_and_size(
  total: Total,
  ledger: Ledger,
  owner: Owner,
  class: SizeClass,
) -> Bool {
  is_total_where(total, ledger, header => header.owner == owner and is_in_class(header.size, class))
}

// Class 0 is for empty blocks, and class k is for sizes from 2^(k - 1) to 2^k - 1.
pub spec fn is_in_class(size: u32, class: SizeClass) -> Bool {
  (1 << class) / 2 <= size < 1 << class
}
