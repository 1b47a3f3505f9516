// What a census found.

import ./header { Owner }
import ./layout { Offset }

pub const size_class_count = 33

// Class 0 is for empty blocks, and class k is for sizes from 2^(k - 1) to 2^k - 1.
pub type SizeClass = Int where 0 <= it < size_class_count

pub fn size_class(size: u32) -> SizeClass { size.bit_width() }

// A number of blocks, and the sum of the sizes that were asked for.
pub data Total { blocks: Int = 0, bytes: Int = 0 }

pub fn Total.plus(self, other: Total) -> Total {
  Total { blocks: @blocks + other.blocks, bytes: @bytes + other.bytes }
}

pub fn Total.minus(self, other: Total) -> Total {
  Total { blocks: @blocks - other.blocks, bytes: @bytes - other.bytes }
}

// `at` is where the header starts in the heap's memory, and `span` is how far it is to the next.
pub data BrokenHeader { at: Offset, span: Int, is_free: Bool }

pub type Report {
  pub readonly live: Total,  // All that was live when the census started.
  pub readonly broken_headers: List<BrokenHeader> = [],  // In the order that they were met.
  counted: Total = Total {},
  rows: List<Row>,  // One for each owner, up to the highest that the heap has seen.
}

type Row { by_size: [Total; size_class_count] = [Total {}; size_class_count] }

// The table is made in full here, so that counting a block doesn't have to allocate.
internal fn Report.new(live: Total, highest_owner: Owner) -> Report {
  Report { live, rows: List.filled(Int(highest_owner) + 1, Row {}) }
}

internal fn Report.count(edit self, owner: Owner, size: u32) {
  // Only a forged header could have a higher owner.
  if owner >= @rows.size { @rows.grow_to(Int(owner) + 1, Row {}) }

  block = Total { blocks: 1, bytes: size }
  edit cell = @rows[owner].by_size[size_class(size)]
  cell = cell.plus(block)
  @counted = @counted.plus(block)
}

internal fn Report.add_broken(edit self, header: BrokenHeader) { @broken_headers.push(header) }

pub fn Report.by_owner_and_size(self, owner: Owner, class: SizeClass) -> Total {
  if owner < @rows.size { @rows[owner].by_size[class] } else { Total {} }
}

pub fn Report.by_owner(self, owner: Owner) -> Total {
  var total = Total {}
  for class in 0..size_class_count { total = total.plus(@by_owner_and_size(owner, class)) }
  total
}

pub fn Report.by_size(self, class: SizeClass) -> Total {
  var total = Total {}
  for row in @rows { total = total.plus(row.by_size[class]) }
  total
}

// Returns the part of `live` that's under no owner or size, because its headers were broken.
pub fn Report.unreadable(self) -> Total { @live.minus(@counted) }
