// What a census found.

import ./damage { BrokenHeader, Erasures }
import ./header { Header, Owner }
import ./layout { Offset }
import ./ledger { Ledger, is_total_by_owner, is_total_by_owner_and_size, is_total_by_size }
import ./search { Query, Survivors }
import ./tally { SizeClass, Tally, Total }

pub type Report {
  pub readonly live: Total,  // All that was live when the census started.
  pub readonly broken_headers: List<BrokenHeader> = [],  // In the order that they were met.

  // The heap's `Erasures` when the census started. None of those is in `broken_headers`.
  pub readonly erased_count: Int,
  pub readonly last_erased: BrokenHeader?,

  tally: Tally,
  search: Box<Survivors>?,  // It's boxed so that a plain census doesn't carry its size.
}

internal spec fn Report.counted_blocks(self) -> Ledger { @tally.blocks }

internal spec fn Report.erased(self) -> Erasures {
  Erasures { count: @erased_count, last: @last_erased }
}

// What a report's search looks for, or none if it's a plain census's. This isn't a method, since
// one that the heap's claims could call would be public to the package's users too.
pub spec fn query_of(report: Report) -> Query? { (try report.search).value.query }

// Whether its table has room for just this many owners, and so has its survivors' if it has any.
pub spec fn Report.has_rows(self, count: Int) -> Bool {
  @tally.row_count() == count and if @search is some(search) { search.value.row_count() == count }
}

// Whether the totals are those of the counted blocks, with each taken once, and any survivors are
// drawn from the same blocks.
pub spec fn Report.is_tallied(self) -> Bool {
  @tally.is_tallied() and if @search is some(search) { search.value.is_drawn_from(@tally.blocks) }
}

// With a query, it's a search's report.
internal inline fn Report.new(
  live: Total,
  erased: Erasures,
  highest_owner: Owner,
  query: Query?,
) -> Report {
  claim result.live == live, result.erased() == erased, query_of(result) == query
  claim result.broken_headers.is_empty(), result.has_rows(highest_owner + 1)
  claim result.counted_blocks().is_empty(), result.is_tallied()

  Report {
    live,
    erased_count: erased.count,
    last_erased: erased.last,
    tally: Tally.new(highest_owner),
    search: query.map(asked => Box.of(Survivors.new(asked, highest_owner))),
  }
}

internal fn Report.count(edit self, at: Offset, header: Header) {
  claim identical(@counted_blocks(), (old self).counted_blocks().with_entry(at, header))
  claim if (old self).is_tallied() and not (old self).counted_blocks().has(at) { @is_tallied() }
  claim every rows: Size {
    if (old self).has_rows(rows) and header.owner < rows { @has_rows(rows) }
  }

  claim query_of(self) == query_of(old self)

  if edit @search is some(search) { search.value.consider(at, header, @tally.blocks) }
  @tally.count(at, header)
}

internal fn Report.add_broken(edit self, header: BrokenHeader) { @broken_headers.push(header) }

// Returns what a search found, or none if this was a plain census.
pub fn Report.survivors(self) -> read Survivors? { (try @search).value }

pub fn Report.by_owner_and_size(self, owner: Owner, class: SizeClass) -> Total {
  claim if @is_tallied() {
    is_total_by_owner_and_size(result, @counted_blocks(), owner, class)
  }

  @tally.by_owner_and_size(owner, class)
}

pub fn Report.by_owner(self, owner: Owner) -> Total {
  claim if @is_tallied() { is_total_by_owner(result, @counted_blocks(), owner) }

  @tally.by_owner(owner)
}

pub fn Report.by_size(self, class: SizeClass) -> Total {
  claim if @is_tallied() { is_total_by_size(result, @counted_blocks(), class) }

  @tally.by_size(class)
}

// Returns the part of `live` that's under no owner or size, because its headers were broken.
pub fn Report.unreadable(self) -> Total {
  claim if @is_tallied() {
    result.blocks == @live.blocks - @counted_blocks().size()
      and result.bytes
        == @live.bytes - @counted_blocks().entry_list().sum(entry => entry.value.size)
  }

  @live.minus(@tally.total)
}
