// The terms in which the claims about a walk are stated.

part of walk

// Whether a report is a true account of these blocks. It has counted each one once, as it was,
// unless it lists that block's header as broken, and it has counted nothing else.
pub spec fn is_census_of(report: Report, live: Ledger) -> Bool {
  is_total_of(report.live, live)
    and report.is_tallied()
    and (every at, header in report.counted_blocks() { live.get(at) == header })
    and every at, _ in live {
      report.counted_blocks().has(at) or lists_as_broken(report, at)
    }
}

// Whether a report is a true search of these blocks. It has counted each one that the query wants
// once, unless it lists that block's header as broken. It has counted nothing else, and lists the
// oldest that it counted.
pub spec fn is_search_of(report: Report, live: Ledger, query: Query) -> Bool {
  found = report.survivors() else return false
  counted = found.counted_blocks()
  found.is_tallied()
    and (every at, header in counted { live.get(at) == header and query.wants(header) })
    and (every at, header in live {
      if query.wants(header) { counted.has(at) or lists_as_broken(report, at) }
    })
    and query.lists(counted, found.oldest)
}

spec fn lists_as_broken(report: Report, at: Offset) -> Bool {
  any header in report.broken_headers { header.at == at and not header.is_free }
}

pub spec fn Walk.is_on_boundary(self, arena: Arena) -> Bool {
  arena.layout.is_boundary(@position) and @last_header < arena.layout.capacity
}

// Whether each block that was live at the start is just one of unread, counted and broken.
pub spec fn Walk.is_consistent(self) -> Bool {
  counted = @report.counted_blocks()
  is_total_of(@report.live, @live_at_start)
    and @report.is_tallied()
    and (every at, header in counted { @live_at_start.get(at) == header and not @unread.has(at) })
    and (every at, header in @unread {
      @live_at_start.get(at) == header and @position <= at <= @last_header
    })
    and (every at, _ in @live_at_start {
      @unread.has(at) or counted.has(at) or lists_as_broken(@report, at)
    })
    // Each table has had room for every owner from the start, so it has never grown.
    and @report.has_rows(@first_row_count)
    and every _, header in @live_at_start { header.owner < @first_row_count }
}

// The live block here, if it's older than the walk.
spec fn Walk.older_block(self, arena: Arena, at: Offset) -> Header? {
  header = try arena.ledger.get(at)
  if header.stamp < @first_new_stamp { header } else { none }
}

// Whether the walk is consistent, and its unread blocks are just the older ones ahead of it.
pub spec fn Walk.is_accurate(self, arena: Arena) -> Bool { @is_accurate_without(arena, 0, 0) }

// The same, for a walk that has already read the blocks from `start` up to `end`.
pub spec fn Walk.is_accurate_without(self, arena: Arena, start: Int, end: Int) -> Bool {
  @is_consistent() and @first_new_stamp <= arena.next_stamp and every at: Offset {
    @unread.get(at)
      == if at < @position or start <= at < end { none } else { @older_block(arena, at) }
  }
}

// Whether this is the same walk as an earlier one, and is at least as near to its end.
pub spec fn Walk.continues(self, earlier: Walk) -> Bool {
  identical(@live_at_start, earlier.live_at_start)
    and @position >= earlier.position
    and @last_header == earlier.last_header
    and @first_new_stamp == earlier.first_new_stamp
    and @first_row_count == earlier.first_row_count
    and @erased() == earlier.erased()
    and query_of(@report) == query_of(earlier.report)
}

// Whether every header in the arena is between the cursor and where the walk will stop.
pub spec fn Walk.covers(self, arena: Arena) -> Bool {
  every at: Offset {
    if arena.layout.starts_block(at) { @position <= at <= @last_header }
  }
}

pub spec fn Walk.will_reach(self, at: Offset) -> Bool { at <= @last_header }
pub spec fn Walk.erased(self) -> Erasures { @report.erased() }
pub spec fn Walk.broken_headers(self) -> [BrokenHeader] { @report.broken_headers }
pub spec fn Walk.has_met_no_damage(self) -> Bool { @broken_headers().is_empty() }

// The number of times that a list has the header at `at`.
pub spec fn times_listed(listed: [BrokenHeader], at: Offset) -> Int {
  listed.count(header => header.at == at)
}

// The same for the walk's list, if it were to read every header that's ahead of it.
pub spec fn Walk.times_due(self, arena: Arena, at: Offset) -> Int {
  times_listed(@broken_headers(), at) + Int(at >= @position and arena.is_broken(at))
}

// Whether a report lists each header as often as was due. It may leave out one that's higher than
// any that there was at its start.
pub spec fn has_listed_what_was_due(report: Report, walk: Walk, arena: Arena) -> Bool {
  every at: Offset {
    times_listed(report.broken_headers, at) <= walk.times_due(arena, at)
      and if walk.will_reach(at) {
        times_listed(report.broken_headers, at) == walk.times_due(arena, at)
      }
  }
}

// Whether its list of broken headers has gained just those from `start` up to `end`, once each.
pub spec fn Walk.has_listed(self, earlier: Walk, arena: Arena, start: Int, end: Int) -> Bool {
  (listed, before) = (@report.broken_headers, earlier.report.broken_headers)
  (every header in before { listed.has(header) })
    and (every header in listed {
      before.has(header)
        or (start <= header.at < end
          and arena.is_broken(header.at)
          and header.span == arena.layout.end_of(header.at) - header.at
          and header.is_free == arena.layout.starts_gap(header.at))
    })
    and every at: Offset {
      times_listed(listed, at)
        == times_listed(before, at) + Int(start <= at < end and arena.is_broken(at))
    }
}
