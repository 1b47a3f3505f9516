// A heap that can be walked a few blocks at a time while allocation continues, and yet reports
// exactly what was live when the walk began.

pub module

import ./src/arena { Arena, boundary_is_real, take_stamp }
import ./src/damage { Erasures }
import ./src/failures
import ./src/handles
import ./src/header
import ./src/layout { Extent, alignment, counts_a_block, counts_a_merge }
import ./src/ledger { has_no_room, is_between_blocks, is_first_fit, is_in_class, is_resized_to }
import ./src/report { query_of }
import ./src/search { Query }
import ./src/tally
import ./src/walk { Walk, has_listed_what_was_due, is_census_of, stays_accurate }

pub type Offset = layout.Offset
pub type HeapId = header.HeapId
pub type Owner = header.Owner
pub type Block = handles.Block
pub type Mark = handles.Mark
pub type Report = report.Report
pub type BrokenHeader = damage.BrokenHeader
pub type Total = tally.Total
pub type SizeClass = tally.SizeClass
pub type Limit = search.Limit
pub type Survivor = search.Survivor
pub type Survivors = search.Survivors

pub type OutOfMemory = failures.OutOfMemory
pub type WrongHeap = failures.WrongHeap
pub type BadBlock = failures.BadBlock
pub type CensusEnded = failures.CensusEnded
pub type MarksOutOfOrder = failures.MarksOutOfOrder

pub const size_class_count = tally.size_class_count

// Returns the class that a report puts a block of this size in.
pub fn size_class(size: u32) -> SizeClass {
  claim is_in_class(size, result)

  tally.size_class(size)
}

// A heap needs room for one header, and its offsets have 32 bits.
pub type Capacity = Int where 16 <= it < 1 << 32

// Names a census until it finishes or is canceled.
pub type Cursor { heap_id: HeapId, number: Int }

// `number` is its cursor's.
type Census { number: Int, walk: Walk }

// It's unique so that it can't be copied by accident, which would be a long pause.
pub unique type Heap {
  internal readonly arena: Arena,
  censuses: List<Census> = [],
  censuses_started: Int = 0,
}
  // Free neighbors are always merged.
  claim @arena.layout.has_merged_gaps()
  // No cursor is ever left pointing inside a block.
  claim every census in @censuses { census.walk.is_on_boundary(@arena) }
  // No two censuses have the same cursor.
  claim every index, census in @censuses {
    census.number < @censuses_started
      and every earlier in 0..index { @censuses[earlier].number != census.number }
  }
  //
  // The rest are about each call. They leave out `bytes` and `memory`, which lend bytes that the
  // caller may then write anything to. In proved.stet, `write_block` and `write_anywhere` cover
  // those.
  //
  // Each census stays accurate through every call, so long as no header is forged.
  claim every pub method except [bytes, memory] {
    (if (old self).is_accurate() { @is_accurate() })
      and if (old self).is_undamaged() { @is_undamaged() }
  }
  // No call damages a header, or changes the heap's size or id.
  claim every pub method except [bytes, memory] {
    @arena.has_no_new_damage(old @arena)
      and @arena.memory.size == old @arena.memory.size
      and @arena.id == old @arena.id
  }
  // No call makes a broken header vanish without counting it, or counts any other.
  claim every pub method except [bytes, memory] { @arena.has_counted_erasures(old @arena) }
  // A block that was freed, resized or handed over stays stale for good.
  claim every pub method except [bytes, memory] {
    every block: Block {
      if (old @arena).has_retired(block) { @arena.has_retired(block) }
    }
  }
  // A cursor whose census has finished or been canceled never names another.
  claim every pub method except [bytes, memory] {
    every cursor: Cursor {
      if (old self).has_issued(cursor) {
        @has_issued(cursor) and if (old self).walk_of(cursor) is none { @walk_of(cursor) is none }
      }
    }
  }
  //
  // The last three also leave out the calls whose job is to make that change. Their own claims say
  // what they do.
  //
  // Only making a block changes the mark.
  claim every pub method except [bytes, memory, allocate, resize, hand_over] {
    @arena.mark() == (old @arena).mark()
  }
  // A census goes on until it's finished or canceled, and never goes back. No call makes it miss a
  // broken header, or list one twice.
  claim every pub method except [bytes, memory, advance, cancel_census, cancel_all_censuses] {
    every cursor: Cursor { @keeps_census(old self, cursor) }
  }
  // Only starting or ending a census changes how many are running.
  claim every pub method except [
    bytes,
    memory,
    start_census,
    start_search,
    advance,
    cancel_census,
    cancel_all_censuses,
  ] { @census_count() == (old self).census_count() }

// Returns an empty heap of `capacity` bytes, rounded down to a multiple of 16. Give each of a
// program's heaps its own `id`, so that it can refuse the others' blocks, cursors, marks and
// headers.
pub fn Heap.new(capacity: Capacity, id: HeapId = 0) -> Heap {
  claim result.arena.id == id, result.arena.erased == Erasures {}
  claim result.arena.ledger.is_empty(), result.arena.memory.size == capacity / 16 * 16
  claim result.is_accurate(), result.is_undamaged(), result.census_count() == 0
  claim never panics
  claim terminates

  Heap { arena: Arena.new(capacity.round_down(alignment), id) }
}

// Puts a block in the lowest gap that has room for it. Its bytes aren't cleared.
pub fn Heap.allocate(edit self, size: Size, owner: Owner) -> Block fails OutOfMemory {
  spec was = old @arena
  claim if fails { identical(self, old self) }
  claim if fails { has_no_room(was.ledger, was.memory.size, size) }
  claim if succeeds {
    is_first_fit(was.ledger, was.memory.size, result.header_start(), size)
  }

  claim if succeeds { @arena.has_added(was, was.ledger, result, size, owner) }
  claim if succeeds { @arena.has_made(was, result) }
  claim @arena.keeps_bytes(was, was.ledger)
  claim header.Header.read.calls.size <= 1 + old @censuses.size
  claim never panics except [take_stamp, Total.plus, Erasures.followed_by]
  claim terminates

  gap = @arena.find_gap(size)
  proof counts_a_block(was.layout, gap)
  @settle(gap)
  @arena.allocate(gap, size, owner)
}

// Frees a block, and merges it with any free neighbors.
pub fn Heap.free(edit self, block: Block) fails WrongHeap | BadBlock {
  spec was = old @arena
  spec others = was.ledger.without(block.header_start())
  claim (fails WrongHeap(_)) == not was.owns(block)
  claim if fails { identical(self, old self) }
  claim if succeeds { identical(@arena.ledger, others) }
  claim if was.is_sound() { succeeds == was.accepts(block) }
  claim if was.is_sound() and succeeds { @arena.has_retired(block) }
  claim @arena.keeps_bytes(was, others)
  claim header.Header.read.calls.size <= 3 + 3 * old @censuses.size
  claim never panics except [Total.plus, Total.minus, Erasures.followed_by]
  claim terminates

  found = @arena.locate(block)
  merged = @arena.layout.with_free_neighbors(found.extent)
  proof counts_a_merge(was.layout, found.extent, merged)
  @settle(merged)
  @arena.free(found, merged)
}

// Changes a block's size, and keeps its owner and as many of its bytes as fit. It moves only if it
// can't grow where it is. Use the result from now on, since `block` is stale even if it didn't
// move.
pub fn Heap.resize(edit self, block: Block, size: Size) -> Block
    fails WrongHeap | BadBlock | OutOfMemory {
  spec was = old @arena
  spec from = block.header_start()
  spec others = was.ledger.without(from)
  claim (fails WrongHeap(_)) == not was.owns(block)
  claim if fails { identical(self, old self) }

  // The censuses make no difference to it.
  claim if succeeds {
    was.after_resize(block, size) is some(alone)
      and identical(alone.0, @arena)
      and alone.1 == result
  }

  claim if fails { was.after_resize(block, size) is none }

  // Where it goes.
  claim if fails OutOfMemory(_) { has_no_room(others, was.memory.size, size) }
  claim if succeeds {
    is_resized_to(was.ledger, was.memory.size, from, result.header_start(), size)
  }

  // Which blocks it takes, and what it keeps.
  claim if was.is_sound() and was.owns(block) { (fails BadBlock(_)) == not was.accepts(block) }
  claim if was.is_sound() and succeeds {
    was.ledger.get(from) is some(before)
      and @arena.has_added(was, others, result, size, before.owner)
      and @arena.keeps_contents(was, from, result.header_start(), min(before.size, size))
      and @arena.has_retired(block)
  }

  claim @arena.keeps_bytes(was, others)
  claim if succeeds { @arena.has_made(was, result) }

  // It may read the block's own header, its two neighbors' and the gap's, and so may each census.
  claim header.Header.read.calls.size <= 4 + 4 * old @censuses.size
  claim never panics except [take_stamp, Total.plus, Total.minus, Erasures.followed_by]
  claim terminates

  found = @arena.locate(block)
  plan = @arena.plan_resize(found, size)
  proof counts_a_merge(was.layout, found.extent, plan.vacated)
  proof if plan.gap != plan.vacated { counts_a_block(was.layout, plan.gap) }
  if plan.gap != plan.vacated { @settle(plan.gap) }
  prove if (old self).is_accurate() { @is_accurate() }
  @settle(plan.vacated)
  resized = @arena.resize(found, plan, size)
  prove @arena.has_renewed(was, plan.vacated)
  prove every census in @censuses {
    if (old self).is_accurate() { census.walk.is_accurate(@arena) }
  } by {
    stays_accurate(census.walk, was, @arena, plan.vacated)
  }

  resized
}

// Gives a block to `owner`, and leaves its bytes where they are. Use the result from now on, since
// `block` is stale even if the owner is the same.
pub fn Heap.hand_over(edit self, block: Block, owner: Owner) -> Block fails WrongHeap | BadBlock {
  spec was = old @arena
  spec at = block.header_start()
  spec others = was.ledger.without(at)
  claim (fails WrongHeap(_)) == not was.owns(block)
  claim if fails { identical(self, old self) }

  // Nothing moves, and only the block's own header is written.
  claim if succeeds { result.header_start() == at }
  claim identical(@arena.layout, was.layout)
  claim header.is_same_outside(@arena.memory, was.memory, at, at + 16)
  claim @arena.keeps_bytes(was, others)
  claim @arena.erased == was.erased
  claim every start: Offset { @arena.is_broken(start) == was.is_broken(start) }

  // Which blocks it takes, however full the heap is, and what it makes of them.
  claim if was.is_sound() { succeeds == was.accepts(block) }
  claim if was.is_sound() and succeeds {
    was.ledger.get(at) is some(before)
      and @arena.has_added(was, others, result, before.size, owner)
      and @arena.has_retired(block)
      and @arena.accepts(result)
  }

  claim if succeeds { @arena.has_made(was, result) }
  claim header.Header.read.calls.size <= 1 + old @censuses.size
  claim never panics except [take_stamp, Total.plus]
  claim terminates

  found = @arena.locate(block)
  proof counts_a_block(was.layout, found.extent)
  @settle(found.extent)
  @arena.hand_over(found, owner)
}

// Returns a block's bytes, to read or to change in place.
pub fn Heap.bytes(self, block: Block) -> edit [u8] fails WrongHeap | BadBlock {
  size = @arena.locate(block).header.size
  @arena.bytes_in(block.offset(), block.offset() + size)
}

// Returns all of the heap's bytes, for a driver that works by offsets. A write that strays outside
// its block can break a header.
pub fn Heap.memory(self) -> edit [u8] { @arena.bytes_in(0, @arena.memory.size) }

// Names this moment, for good. Two marks of a heap are equal if no block was made between them. A
// block is made by the `allocate`, `resize` or `hand_over` that returns it.
pub fn Heap.mark(self) -> Mark {
  claim result == @arena.mark()
  claim header.Header.read never called
  claim never allocates
  claim never panics

  @arena.mark()
}

// Starts a census of the blocks that are live now. Any number can run at once, but each one adds a
// little to every allocation, resize, hand-over and free until it has finished or been canceled.
pub fn Heap.start_census(edit self) -> Cursor {
  claim header.Header.read never called
  claim @has_just_started(old self, result, none)

  @add_census(Walk.start(@arena, query: none))
}

// Starts a census that also looks for survivors: the blocks that are live now, were made between
// the two marks, and have this owner and size class if those are given. A mark that's left out is
// the heap's beginning, or now. Its report totals them all, and lists the oldest `limit` of them.
pub fn Heap.start_search(
  edit self,
  limit: Limit,
  after: Mark? = none,
  before: Mark? = none,
  owner: Owner? = none,
  class: SizeClass? = none,
) -> Cursor fails WrongHeap | MarksOutOfOrder {
  spec asked = Query {
    limit,
    after: after else (old @arena).beginning(),
    before: before else (old self).mark(),
    owner,
    class,
  }

  claim header.Header.read never called
  claim (fails WrongHeap(_)) == not asked.is_for(old @arena.id)
  claim (fails MarksOutOfOrder(_))
    == (asked.is_for(old @arena.id) and asked.after.is_later_than(asked.before))
  claim if fails { identical(self, old self) }
  claim if succeeds { @has_just_started(old self, result, asked) }

  query = Query {
    limit,
    after: after else @arena.beginning(),
    before: before else @mark(),
    owner,
    class,
  }

  query.check(@arena.id)
  @add_census(Walk.start(@arena, query))
}

// Reads at most `budget` headers. If that finishes the census, it returns the report.
pub fn Heap.advance(edit self, cursor: Cursor, budget: Size) -> Report?
    fails WrongHeap | CensusEnded {
  claim (fails WrongHeap(_)) == not (old self).owns(cursor)
  claim if fails { identical(self, old self) }
  claim @has_same_blocks(old self)
  claim header.Header.read.calls.size <= budget
  claim never panics except [Total.plus]
  claim terminates
  claim fails == ((old self).walk_of(cursor) is none)
  claim every other: Cursor { other == cursor or @keeps_census(old self, other) }
  claim if succeeds {
    @census_count() == (old self).census_count() - Int(result is not none)
  }

  // It either finishes with a true report, or uses its whole budget to get nearer to the end.
  claim if succeeds and (old self).walk_of(cursor) is some(was) {
    if result is some(report) {
      @walk_of(cursor) is none
        and query_of(report) == query_of(was.report)
        and report.erased_count == was.erased().count
        and report.last_erased == was.erased().last
        and has_listed_what_was_due(report, was, @arena)
        and (if (old self).is_accurate() { is_census_of(report, was.live_at_start) })
        and if (old self).is_undamaged() { report.broken_headers.is_empty() }
    } else {
      @walk_of(cursor) is some(now)
        and @keeps_census(old self, cursor)
        and was.position + budget <= now.position < @arena.memory.size
        and @arena.layout.blocks_between(was.position, now.position) == budget
    }
  }

  index = @index_of(cursor)
  @censuses[index].walk.advance(@arena, budget)
  if not @censuses[index].walk.is_done() { return none }
  finished = @censuses.swap_remove(index)
  finished.walk.into_report()
}

pub fn Heap.cancel_census(edit self, cursor: Cursor) fails WrongHeap | CensusEnded {
  claim (fails WrongHeap(_)) == not (old self).owns(cursor)
  claim if fails { identical(self, old self) }
  claim @has_same_blocks(old self), @walk_of(cursor) is none
  claim every other: Cursor { other == cursor or @keeps_census(old self, other) }
  claim if succeeds { @census_count() == (old self).census_count() - 1 }

  _ = @censuses.swap_remove(@index_of(cursor))
}

// Returns how many censuses are running, counting searches.
pub fn Heap.census_count(self) -> Size {
  claim if result == 0 {
    every cursor: Cursor { @walk_of(cursor) is none }
  }

  claim header.Header.read never called
  claim never allocates
  claim never panics

  @censuses.size
}

// Cancels every census and search, even one whose cursor is lost, and returns how many there were.
pub fn Heap.cancel_all_censuses(edit self) -> Size {
  claim result == (old self).census_count(), @census_count() == 0
  claim @has_same_blocks(old self)
  claim header.Header.read never called
  claim never allocates
  claim never panics

  count = @censuses.size
  @censuses = []
  count
}

// Returns where a census has got to: the offset of a header, or the end of the heap.
pub fn Heap.position(self, cursor: Cursor) -> Offset fails WrongHeap | CensusEnded {
  claim (fails WrongHeap(_)) == not @owns(cursor)
  claim if succeeds { @walk_of(cursor)?.position == result } else { @walk_of(cursor) is none }
  claim if succeeds { is_between_blocks(@arena.ledger, @arena.memory.size, result) }

  position = @censuses[@index_of(cursor)].walk.position
  proof boundary_is_real(@arena, position)
  position
}

inline fn Heap.add_census(edit self, take walk: Walk) -> Cursor {
  proved require walk.is_on_boundary(@arena)

  cursor = Cursor { heap_id: @arena.id, number: @censuses_started }
  @censuses_started += 1
  @censuses.push(Census { number: cursor.number, walk })
  cursor
}

fn Heap.index_of(self, cursor: Cursor) -> Size fails WrongHeap | CensusEnded {
  if cursor.heap_id != @arena.id { fail WrongHeap {} }
  @censuses.find_where(census => census.number == cursor.number) else fail CensusEnded {}
}

// This has to be called before any header in `run` is rewritten.
inline fn Heap.settle(edit self, run: Extent) {
  proved require @arena.layout.is_run(run)
  claim identical(@arena, old @arena) and @censuses.size == old @censuses.size
  claim every census in @censuses { not run.surrounds(census.walk.position) }
  claim @censuses_started == old @censuses_started
  spec run_blocks = (old @arena).layout.blocks_between(run.start, run.end)
  claim header.Header.read.calls.size <= old @censuses.size * run_blocks
  claim every index, census in @censuses { census.has_settled((old @censuses)[index], @arena, run) }

  for _index, edit census in @censuses {
    invariant header.Header.read.calls.size <= _index * run_blocks

    census.walk.settle(@arena, run)
  }
}

// Whether two heaps are the same down to the last byte, apart from their censuses.
pub spec fn Heap.has_same_blocks(self, other: Heap) -> Bool { identical(@arena, other.arena) }

// Whether this is the same as an earlier heap, apart from what's written in its memory.
internal spec fn Heap.differs_only_in_bytes(self, earlier: Heap) -> Bool {
  identical(@censuses, earlier.censuses)
    and @censuses_started == earlier.censuses_started
    and @arena.differs_only_in_bytes(earlier.arena)
}

// Whether `cursor` came from a heap with this one's id.
spec fn Heap.owns(self, cursor: Cursor) -> Bool { cursor.heap_id == @arena.id }

// Whether `cursor` names one of this heap's censuses, or once did.
spec fn Heap.has_issued(self, cursor: Cursor) -> Bool {
  @owns(cursor) and cursor.number < @censuses_started
}

spec fn Heap.walk_of(self, cursor: Cursor) -> Walk? {
  if not @owns(cursor) { return none }
  index = try @censuses.find_where(census => census.number == cursor.number)
  @censuses[index].walk
}

// Whether `cursor` is new, and names a census of the blocks that are live now. It has the headers
// that are already erased, and is to list each that's still broken once.
spec fn Heap.has_just_started(self, earlier: Heap, cursor: Cursor, query: Query?) -> Bool {
  @has_same_blocks(earlier)
    and earlier.walk_of(cursor) is none
    and @has_issued(cursor)
    and @census_count() == earlier.census_count() + 1
    and @walk_of(cursor) is some(walk)
    and identical(walk.live_at_start, @arena.ledger)
    and query_of(walk.report) == query
    and walk.erased() == @arena.erased
    and every at: Offset {
      walk.times_due(@arena, at) == Int(@arena.is_broken(at))
        and if @arena.is_broken(at) { walk.will_reach(at) }
    }
}

spec fn Heap.keeps_census(self, earlier: Heap, cursor: Cursor) -> Bool {
  was = earlier.walk_of(cursor) else return true
  @walk_of(cursor) is some(now) and now.continues(was) and every at: Offset {
    now.times_due(@arena, at) == was.times_due(earlier.arena, at)
  }
}

// Whether no header is forged, and every running census is on its way to the right answer.
internal spec fn Heap.is_accurate(self) -> Bool {
  @arena.is_sound() and every census in @censuses { census.walk.is_accurate(@arena) }
}

// Whether no header is broken, and no running census has met one that was.
internal spec fn Heap.is_undamaged(self) -> Bool {
  @arena.is_intact() and every census in @censuses { census.walk.has_met_no_damage() }
}

spec fn Census.has_settled(self, earlier: Census, arena: Arena, run: Extent) -> Bool {
  @number == earlier.number
    and @walk.continues(earlier.walk)
    and @walk.position
      == if run.has(earlier.walk.position) { run.end } else { earlier.walk.position }
    and @walk.has_listed(earlier.walk, arena, max(run.start, earlier.walk.position), run.end)
    and (if arena.is_intact() and earlier.walk.has_met_no_damage() { @walk.has_met_no_damage() })
    and if arena.is_sound() and earlier.walk.is_accurate(arena) {
      @walk.is_accurate_without(arena, run.start, run.end)
    }
}
