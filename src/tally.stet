// Blocks, added up by owner and by size class.

import ./header { Header, Owner }
import ./layout { Offset }
import ./ledger {
  Ledger, is_in_class, is_total_by_owner, is_total_by_owner_and_size, is_total_by_size, is_total_of,
  is_total_where,
}

pub const size_class_count = 33

// Class 0 is for empty blocks, and class k is for sizes from 2^(k - 1) to 2^k - 1.
pub type SizeClass = Int where 0 <= it < size_class_count

pub fn size_class(size: u32) -> SizeClass {
  claim every class: SizeClass { is_in_class(size, class) == (class == result) }

  size.bit_width()
}

// A number of blocks, and the sum of the sizes that were asked for.
pub data Total { blocks: Int = 0, bytes: Int = 0 }

pub fn Total.plus(self, other: Total) -> Total {
  Total { blocks: @blocks + other.blocks, bytes: @bytes + other.bytes }
}

pub fn Total.minus(self, other: Total) -> Total {
  Total { blocks: @blocks - other.blocks, bytes: @bytes - other.bytes }
}

pub type Tally {
  pub readonly total: Total = Total {},
  rows: List<Row>,  // One for each owner, up to the highest that the heap has seen.
  pub readonly blocks: ProofOnly<Ledger> = proof_only(SpecMap()),  // Each that has been counted.
}

// The number of owners that the table has room for.
pub spec fn Tally.row_count(self) -> Int { @rows.size }

// Whether the totals are those of the counted blocks, with each taken once.
pub spec fn Tally.is_tallied(self) -> Bool {
  is_total_of(@total, @blocks)
    and (every _, header in @blocks { header.owner < @rows.size })
    and @rows.size <= 256
    and every owner: Owner {
      every class: SizeClass {
        is_total_by_owner_and_size(@cell(owner, class), @blocks, owner, class)
      }
    }
}

spec fn Tally.cell(self, owner: Owner, class: SizeClass) -> Total {
  if owner < @rows.size { @rows[owner].by_size[class] } else { Total {} }
}

type Row { by_size: [Total; size_class_count] = [Total {}; size_class_count] }

// The table is made in full here, so that counting a block doesn't have to allocate.
pub fn Tally.new(highest_owner: Owner) -> Tally {
  claim result.row_count() == highest_owner + 1, result.blocks.is_empty(), result.is_tallied()

  Tally { rows: List.filled(Int(highest_owner) + 1, Row {}) }
}

pub fn Tally.count(edit self, at: Offset, header: Header) {
  claim identical(@blocks, (old @blocks).with_entry(at, header))
  claim if (old self).is_tallied() and not (old @blocks).has(at) { @is_tallied() }
  claim if header.owner < (old self).row_count() { @row_count() == (old self).row_count() }

  Header { owner, size, .. } = header

  // Only a forged header could have a higher owner.
  if owner >= @rows.size { @rows.grow_to(Int(owner) + 1, Row {}) }

  block = Total { blocks: 1, bytes: size }
  edit cell = @rows[owner].by_size[size_class(size)]
  cell = cell.plus(block)
  @total = @total.plus(block)
  @blocks = proof_only(@blocks.with_entry(at, header))
}

pub fn Tally.by_owner_and_size(self, owner: Owner, class: SizeClass) -> Total {
  claim if @is_tallied() { is_total_by_owner_and_size(result, @blocks, owner, class) }

  if owner < @rows.size { @rows[owner].by_size[class] } else { Total {} }
}

pub fn Tally.by_owner(self, owner: Owner) -> Total {
  claim if @is_tallied() { is_total_by_owner(result, @blocks, owner) }

  var sum = Total {}
  for class in 0..size_class_count {
    invariant if @is_tallied() {
      is_total_where(
        sum,
        @blocks,
        header => header.owner == owner and header.size.bit_width() < class,
      )
    }

    sum = sum.plus(@by_owner_and_size(owner, class))
  }

  sum
}

pub fn Tally.by_size(self, class: SizeClass) -> Total {
  claim if @is_tallied() { is_total_by_size(result, @blocks, class) }

  var sum = Total {}
  for owner, row in @rows {
    invariant if @is_tallied() {
      is_total_where(
        sum,
        @blocks,
        header => header.owner < owner and is_in_class(header.size, class),
      )
    }

    sum = sum.plus(row.by_size[class])
  }

  sum
}
