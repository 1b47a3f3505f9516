// One census in progress: a cursor that moves up through the headers, and what it has found so far.
//
// A block that was live at the start is counted either when the cursor reaches it or just before
// it's freed, resized or handed over, whichever comes first. It can't be counted twice, since the
// cursor never goes back, and whatever takes its place has a newer stamp.

part walk_terms, proofs/walk

import ./arena { Arena }
import ./damage { BrokenHeader, Erasures }
import ./header { Header, Stamp }
import ./layout { Extent, Offset, fewer_blocks_later, one_block_less, one_block_more }
import ./ledger { Ledger, is_total_of }
import ./report { Report, query_of }
import ./search { Query }

pub type Walk {
  first_new_stamp: Stamp,

  // The next header to read, or the end of the heap. The offsets are narrow to keep a census small.
  pub readonly position: u32 = 0,

  // The highest header when the walk started. Stopping there keeps it from chasing a growing heap.
  last_header: u32,
  pub readonly report: Report,

  // The rest is only kept in proofs.
  first_row_count: ProofOnly<Size>,
  pub readonly live_at_start: ProofOnly<Ledger>,
  unread: ProofOnly<Ledger>,  // The part of `live_at_start` whose headers are still to be read.
}

// With a query, it's a search. This and `Report.new` are inline so that a plain census doesn't pay
// for passing one along.
pub inline fn Walk.start(arena: Arena, query: Query?) -> Walk {
  claim result.is_on_boundary(arena), identical(result.live_at_start, arena.ledger)
  claim if arena.is_sound() { result.is_accurate(arena) }
  claim result.has_met_no_damage(), result.covers(arena), result.erased() == arena.erased
  claim query_of(result.report) == query

  Walk {
    first_new_stamp: arena.next_stamp,
    last_header: u32(arena.layout.start_before(arena.layout.capacity)),
    report: Report.new(arena.live, arena.erased, arena.highest_owner, query),
    live_at_start: proof_only(arena.ledger),
    first_row_count: proof_only(Int(arena.highest_owner) + 1),
    unread: proof_only(arena.ledger),
  }
}

pub fn Walk.is_done(self) -> Bool { @position > @last_header }

pub fn Walk.into_report(take self) -> Report {
  claim if @is_consistent() and @is_done() { is_census_of(result, @live_at_start) }
  claim result.broken_headers == @broken_headers(), result.erased() == @erased()
  claim query_of(result) == query_of(@report)

  take @report
}

// Reads at most `budget` headers.
pub fn Walk.advance(edit self, arena: Arena, budget: Size) {
  proved require @is_on_boundary(arena)
  claim @is_on_boundary(arena)
  claim Header.read.calls.size <= budget
  claim @is_done() or @position >= old @position + budget
  claim @is_done() or arena.layout.blocks_between(old @position, @position) == budget
  claim @continues(old self), @has_listed(old self, arena, old @position, @position)
  claim if arena.is_sound() and (old self).is_accurate(arena) { @is_accurate(arena) }

  for _spent in 0..budget {
    invariant arena.layout.blocks_between(old @position, @position) == _spent
    invariant @is_on_boundary(arena), @continues(old self)
    invariant @has_listed(old self, arena, old @position, @position)
    invariant if arena.is_sound() and (old self).is_accurate(arena) { @is_accurate(arena) }

    if @is_done() { return }
    block = arena.layout.block_at(@position)
    proof one_block_more(arena.layout, old @position, block)
    spec was_accurate = arena.is_sound() and @is_accurate(arena)
    @visit(arena, block)
    prove if was_accurate { @is_accurate_without(arena, block.start, block.end) }
    prove if was_accurate {
      every at, _ in @unread { at >= block.end }
    }

    @position = u32(block.end)
    prove if was_accurate { @is_consistent() }
  }
}

// Deals with a run of blocks whose headers are about to be rewritten. Those that the cursor hasn't
// reached are read now, and a cursor that's among them moves to the header after them.
pub fn Walk.settle(edit self, arena: Arena, run: Extent) {
  proved require @is_on_boundary(arena), arena.layout.is_run(run)
  claim @is_on_boundary(arena)
  claim @position == if run.start <= old @position < run.end { run.end } else { old @position }
  claim Header.read.calls.size <= arena.layout.blocks_between(run.start, run.end)
  claim @continues(old self), @has_listed(old self, arena, max(run.start, old @position), run.end)
  claim if arena.is_sound() and (old self).is_accurate(arena) {
    @is_accurate_without(arena, run.start, run.end)
  }

  var at = max(run.start, @position)
  proof fewer_blocks_later(arena.layout, run.start, at, run.end)
  while at < run.end {
    invariant Header.read.calls.size + arena.layout.blocks_between(at, run.end)
      <= arena.layout.blocks_between(run.start, run.end)
    invariant arena.layout.is_boundary(at),
      @position == old @position,
      at >= max(run.start, @position)
    invariant at <= run.end or at == @position
    invariant @continues(old self), @has_listed(old self, arena, max(run.start, @position), at)
    invariant if arena.is_sound() and (old self).is_accurate(arena) {
      @is_accurate_without(arena, run.start, at)
    }

    proof one_block_less(arena.layout, at, run.end)
    block = arena.layout.block_at(at)
    @visit(arena, block)
    at = block.end
  }

  if run.start <= @position < run.end { @position = u32(run.end) }
}

inline fn Walk.visit(edit self, arena: Arena, block: Extent) {
  proved require arena.layout.is_block(block)
  claim @continues(old self), @position == old @position
  claim Header.read.calls.size <= 1
  claim @has_listed(old self, arena, block.start, block.end)
  claim identical(@unread, (old @unread).without(block.start))
  claim if (old self).is_consistent()
      and (old @unread).get(block.start) == @older_block(arena, block.start)
      and not arena.is_forged(block.start) {
    @is_consistent()
  }

  @unread = proof_only(@unread.without(block.start))
  header = arena.header_of(block) else {
    is_free = arena.layout.is_free(block.start)
    @report.add_broken(BrokenHeader { at: block.start, span: block.size(), is_free })
    return
  }

  if not header.is_free() and header.stamp < @first_new_stamp { @report.count(block.start, header) }
}
