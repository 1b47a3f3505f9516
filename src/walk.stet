// One census in progress: a cursor that moves up through the headers, and what it has found so far.
//
// A block that was live at the start is counted either when the cursor reaches it or just before
// it's freed or resized, whichever comes first. It can't be counted twice, since the cursor never
// goes back, and whatever takes its place has a newer stamp.

import ./arena { Arena }
import ./header { Stamp }
import ./layout { Extent, Offset }
import ./report { BrokenHeader, Report }

pub type Walk {
  first_new_stamp: Stamp,
  pub readonly position: Offset = 0,  // The next header to read, or the end of the heap.

  // The highest header when the walk started. Stopping there keeps it from chasing a growing heap.
  last_header: Offset,
  report: Report,
}

pub fn Walk.start(arena: Arena) -> Walk {
  claim result.is_on_boundary(arena)

  Walk {
    first_new_stamp: arena.next_stamp,
    last_header: arena.layout.start_before(arena.layout.capacity),
    report: Report.new(arena.live, arena.highest_owner),
  }
}

pub fn Walk.is_done(self) -> Bool { @position > @last_header }

pub fn Walk.into_report(take self) -> Report { take @report }

// Reads at most `budget` headers.
pub fn Walk.advance(edit self, arena: Arena, budget: Size) {
  proved require @is_on_boundary(arena)
  claim @is_on_boundary(arena)
  claim Walk.visit.calls.size <= budget
  claim @is_done() or @position >= old @position + budget

  for _ in 0..budget {
    if @is_done() { return }
    block = arena.layout.block_at(@position)
    @visit(arena, block)
    @position = block.end
  }
}

// Deals with a run of blocks whose headers are about to be rewritten. Those that the cursor hasn't
// reached are read now, and a cursor that's among them moves to the header after them.
pub fn Walk.settle(edit self, arena: Arena, run: Extent) {
  proved require @is_on_boundary(arena), arena.layout.is_run(run)
  claim @is_on_boundary(arena)
  claim @position == if run.start <= old @position < run.end { run.end } else { old @position }

  var at = max(run.start, @position)
  while at < run.end {
    block = arena.layout.block_at(at)
    @visit(arena, block)
    at = block.end
  }

  if run.start <= @position < run.end { @position = run.end }
}

pub spec fn Walk.is_on_boundary(self, arena: Arena) -> Bool {
  arena.layout.is_boundary(@position) and @last_header < arena.layout.capacity
}

inline fn Walk.visit(edit self, arena: Arena, block: Extent) {
  header = arena.header_of(block) else {
    is_free = arena.layout.is_free(block.start)
    @report.add_broken(BrokenHeader { at: block.start, span: block.size(), is_free })
    return
  }

  if not header.is_free() and header.stamp < @first_new_stamp { @report.count(block.start, header) }
}
