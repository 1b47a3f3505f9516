// What a census found.

import ./header { Header, Owner }
import ./layout { Offset }
import ./ledger { Ledger, is_in_class, is_total_of, is_total_where }

pub const size_class_count = 33

// Class 0 is for empty blocks, and class k is for sizes from 2^(k - 1) to 2^k - 1.
pub type SizeClass = Int where 0 <= it < size_class_count

pub fn size_class(size: u32) -> SizeClass {
  claim every class: SizeClass { is_in_class(size, class) == (class == result) }

  size.bit_width()
}

// A number of blocks, and the sum of the sizes that were asked for.
pub data Total { blocks: Int = 0, bytes: Int = 0 }

pub fn Total.plus(self, other: Total) -> Total {
  Total { blocks: @blocks + other.blocks, bytes: @bytes + other.bytes }
}

pub fn Total.minus(self, other: Total) -> Total {
  Total { blocks: @blocks - other.blocks, bytes: @bytes - other.bytes }
}

// `at` is where the header starts in the heap's memory, and `span` is how far it is to the next.
pub data BrokenHeader { at: Offset, span: Int, is_free: Bool }

// The broken headers of free blocks that a heap has overwritten or merged away: how many, and the
// latest. Of several in one call, that's the highest.
pub data Erasures { count: Int = 0, last: BrokenHeader? = none }

pub fn Erasures.followed_by(self, header: BrokenHeader) -> Erasures {
  Erasures { count: @count + 1, last: header }
}

pub type Report {
  pub readonly live: Total,  // All that was live when the census started.
  pub readonly broken_headers: List<BrokenHeader> = [],  // In the order that they were met.

  // The heap's `Erasures` when the census started. None of those is in `broken_headers`.
  pub readonly erased_count: Int,
  pub readonly last_erased: BrokenHeader?,

  counted: Total = Total {},
  rows: List<Row>,  // One for each owner, up to the highest that the heap has seen.
  blocks: ProofOnly<Ledger> = proof_only(SpecMap()),  // Each block that has been counted.
}

internal spec fn Report.counted_blocks(self) -> Ledger { @blocks }

internal spec fn Report.erased(self) -> Erasures {
  Erasures { count: @erased_count, last: @last_erased }
}

// The number of owners that the table has room for.
pub spec fn Report.row_count(self) -> Int { @rows.size }

// Whether the totals are those of the counted blocks, with each taken once.
pub spec fn Report.is_tallied(self) -> Bool {
  is_total_of(@counted, @blocks)
    and (every _, header in @blocks { header.owner < @rows.size })
    and @rows.size <= 256
    and every owner: Owner {
      every class: SizeClass {
        is_total_where(
          @cell(owner, class),
          @blocks,
          header => header.owner == owner and is_in_class(header.size, class),
        )
      }
    }
}

spec fn Report.cell(self, owner: Owner, class: SizeClass) -> Total {
  if owner < @rows.size { @rows[owner].by_size[class] } else { Total {} }
}

type Row { by_size: [Total; size_class_count] = [Total {}; size_class_count] }

// The table is made in full here, so that counting a block doesn't have to allocate.
internal fn Report.new(live: Total, erased: Erasures, highest_owner: Owner) -> Report {
  claim result.live == live,
    result.erased() == erased,
    result.broken_headers.is_empty(),
    result.row_count() == highest_owner + 1
  claim result.counted_blocks().is_empty(), result.is_tallied()

  rows = List.filled(Int(highest_owner) + 1, Row {})
  Report { live, erased_count: erased.count, last_erased: erased.last, rows }
}

internal fn Report.count(edit self, at: Offset, header: Header) {
  claim identical(@counted_blocks(), (old self).counted_blocks().with_entry(at, header))
  claim if (old self).is_tallied() and not (old self).counted_blocks().has(at) { @is_tallied() }
  claim if header.owner < (old self).row_count() { @row_count() == (old self).row_count() }

  Header { owner, size, .. } = header

  // Only a forged header could have a higher owner.
  if owner >= @rows.size { @rows.grow_to(Int(owner) + 1, Row {}) }

  block = Total { blocks: 1, bytes: size }
  edit cell = @rows[owner].by_size[size_class(size)]
  cell = cell.plus(block)
  @counted = @counted.plus(block)
  @blocks = proof_only(@blocks.with_entry(at, header))
}

internal fn Report.add_broken(edit self, header: BrokenHeader) { @broken_headers.push(header) }

pub fn Report.by_owner_and_size(self, owner: Owner, class: SizeClass) -> Total {
  claim if @is_tallied() {
    is_total_where(
      result,
      @counted_blocks(),
      header => header.owner == owner and is_in_class(header.size, class),
    )
  }

  if owner < @rows.size { @rows[owner].by_size[class] } else { Total {} }
}

pub fn Report.by_owner(self, owner: Owner) -> Total {
  claim if @is_tallied() {
    is_total_where(result, @counted_blocks(), header => header.owner == owner)
  }

  var total = Total {}
  for class in 0..size_class_count {
    invariant if @is_tallied() {
      is_total_where(
        total,
        @blocks,
        header => header.owner == owner and header.size.bit_width() < class,
      )
    }

    total = total.plus(@by_owner_and_size(owner, class))
  }

  total
}

pub fn Report.by_size(self, class: SizeClass) -> Total {
  claim if @is_tallied() {
    is_total_where(result, @counted_blocks(), header => is_in_class(header.size, class))
  }

  var total = Total {}
  for owner, row in @rows {
    invariant if @is_tallied() {
      is_total_where(
        total,
        @blocks,
        header => header.owner < owner and is_in_class(header.size, class),
      )
    }

    total = total.plus(row.by_size[class])
  }

  total
}

// Returns the part of `live` that's under no owner or size, because its headers were broken.
pub fn Report.unreadable(self) -> Total {
  claim if @is_tallied() {
    result.blocks == @live.blocks - @counted_blocks().size()
      and result.bytes
        == @live.bytes - @counted_blocks().entry_list().sum(entry => entry.value.size)
  }

  @live.minus(@counted)
}
