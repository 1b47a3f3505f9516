// Lemmas about a walk, for the heap's proofs.

part of walk

pub proof fn counted_all(report: Report, live: Ledger) {
  require is_census_of(report, live), report.broken_headers.is_empty()
  claim is_permutation(report.counted_blocks().entry_list(), live.entry_list())

  prove report.counted_blocks() == live
}

pub proof fn found_all(report: Report, live: Ledger, query: Query, survivors: Ledger) {
  require is_search_of(report, live, query), report.broken_headers.is_empty()
  require query.selects(live, survivors)
  claim report.survivors() is some(found)
    and is_permutation(found.counted_blocks().entry_list(), survivors.entry_list())
    and query.lists(survivors, found.oldest)

  prove report.survivors()?.counted_blocks() == survivors
}

// Once a walk has read a run of blocks, they can be replaced.
pub proof fn stays_accurate(walk: Walk, before: Arena, after: Arena, run: Extent) {
  require after.has_renewed(before, run)
  claim if walk.is_accurate_without(before, run.start, run.end) { walk.is_accurate(after) }
}
