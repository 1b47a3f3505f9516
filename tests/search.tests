import census { Block, BrokenHeader, Heap, Mark, MarksOutOfOrder, Report, Total, WrongHeap }
import ./helpers {
  break_header, entries_in, finish, handles_in, run_search, survivors_in, take_census,
}

// A job ran from mark m to mark n. It made b, d and one more block, which has since been freed.
data Job { heap: Heap, a: Block, b: Block, d: Block, e: Block, m: Mark, n: Mark }

fn run_job() -> Job {
  var heap = Heap.new(1024)
  a = heap.allocate(10, 1)
  m = heap.mark()
  b = heap.allocate(100, 2)
  c = heap.allocate(20, 1)
  d = heap.allocate(30, 2)
  n = heap.mark()
  e = heap.allocate(40, 2)
  heap.free(c)
  Job { heap, a, b, d, e, m, n }
}

test "a search finds what a job left, and still reports the whole heap" {
  var job = run_job()
  report = run_search(edit job.heap, job.m, job.n)
  expect entries_in(report) == [(48, 2, 100), (224, 2, 30)] and handles_in(report) == [job.b, job.d]
  found = survivors_in(report)
  expect found.oldest[1].mark() == job.n
  expect found.total() == Total { blocks: 2, bytes: 130 }
  expect found.by_owner(2) == found.total() and found.by_owner(1) == Total {}
  expect found.by_size(7) == Total { blocks: 1, bytes: 100 }
  expect found.by_size(5) == Total { blocks: 1, bytes: 30 }
  expect found.by_owner_and_size(2, 7) == found.by_size(7)
  expect found.by_owner_and_size(2, 5) == found.by_size(5)
  expect report.live == Total { blocks: 4, bytes: 180 } and report.unreadable() == Total {}
  expect report.by_owner(1) == Total { blocks: 1, bytes: 10 }
}

test "a listed handle reads and frees its block, and a plain census shows that it wasn't a search" {
  var job = run_job()
  job.heap.bytes(job.b).fill(7)
  leaked = handles_in(run_search(edit job.heap, job.m, job.n))
  expect job.heap.bytes(leaked[0]) == List.filled(100, u8(7))
  for block in leaked { job.heap.free(block) }
  report = take_census(edit job.heap)
  expect report.live == Total { blocks: 2, bytes: 50 } and report.survivors() is none
}

test "a listed handle and its mark belong to their own heap" {
  var heap = Heap.new(1024, id: 255), other = Heap.new(1024)
  block = heap.allocate(1, 0)
  found = survivors_in(run_search(edit heap, limit: 1)).oldest[0]
  expect found.block == block and found.mark() == heap.mark()
  expect other.free(found.block) fails WrongHeap {}
  expect heap.resize(found.block, 2).offset() == 16
}

test "either mark, the owner and the size class may each be left out" {
  var job = run_job()
  searches: List<(Report, List<Block>, Int)> = [
    (run_search(edit job.heap), [job.a, job.b, job.d, job.e], 180),
    (run_search(edit job.heap, after: job.m), [job.b, job.d, job.e], 170),
    (run_search(edit job.heap, before: job.n), [job.a, job.b, job.d], 140),
    (run_search(edit job.heap, owner: 1), [job.a], 10),
    (run_search(edit job.heap, class: 5), [job.d], 30),
    (run_search(edit job.heap, owner: 2, class: 6), [job.e], 40),
  ]

  for (report, listed, bytes) in searches {
    expect handles_in(report) == listed
    expect survivors_in(report).total() == Total { blocks: listed.size, bytes }
    expect report.live == Total { blocks: 4, bytes: 180 }
  }
}

test "owner 0 and size class 0 narrow a search as any others do" {
  var heap = Heap.new(1024)
  _ = heap.allocate(0, owner: 0)
  _ = heap.allocate(0, owner: 1)
  _ = heap.allocate(5, owner: 0)
  expect entries_in(run_search(edit heap, owner: 0)) == [(16, 0, 0), (48, 0, 5)]
  expect entries_in(run_search(edit heap, class: 0)) == [(16, 0, 0), (32, 1, 0)]
  expect entries_in(run_search(edit heap, owner: 0, class: 0)) == [(16, 0, 0)]
  expect entries_in(run_search(edit heap, owner: 255)).is_empty()
}

test "a survivor that's freed or resized meanwhile is listed as it was, and its handle is stale" {
  var job = run_job()
  cursor = job.heap.start_search(10, job.m, job.n)
  expect job.heap.advance(cursor, 1) is none
  job.heap.free(job.d)
  _ = job.heap.resize(job.b, 500)
  _ = job.heap.allocate(30, 2)
  report = finish(edit job.heap, cursor)
  expect entries_in(report) == [(48, 2, 100), (224, 2, 30)] and handles_in(report) == [job.b, job.d]
  found = survivors_in(report)
  expect found.total() == Total { blocks: 2, bytes: 130 } and found.by_owner(2) == found.total()
  expect found.by_size(7) == Total { blocks: 1, bytes: 100 }
  expect found.by_size(5) == Total { blocks: 1, bytes: 30 }
  for block in handles_in(report) { expect job.heap.free(block) fails :stale }

  again = run_search(edit job.heap, job.m, job.n)
  expect entries_in(again).is_empty() and survivors_in(again).total() == Total {}
  expect entries_in(run_search(edit job.heap, after: job.n))
    == [(272, 2, 40), (336, 2, 500), (48, 2, 30)]
}

test "a resize makes a block the newest, and a limit cuts the list into pages but not the totals" {
  var job = run_job()
  _ = job.heap.resize(job.a, 12)
  expect job.heap.resize(job.b, 2000) fails census.OutOfMemory { size: 2000 }
  page = run_search(edit job.heap, limit: 3)
  expect handles_in(page) == [job.b, job.d, job.e]
  expect survivors_in(page).total() == Total { blocks: 4, bytes: 182 }
  expect entries_in(run_search(edit job.heap, after: survivors_in(page).oldest[2].mark()))
    == [(16, 1, 12)]

  unlisted = survivors_in(run_search(edit job.heap, limit: 0))
  expect unlisted.oldest.is_empty() and unlisted.total() == Total { blocks: 4, bytes: 182 }
}

test "a block whose header is broken is reported, and is no survivor" {
  var job = run_job()
  break_header(edit job.heap, 32, byte: each(0..16))
  report = run_search(edit job.heap, job.m, job.n)
  expect survivors_in(report).total() == Total { blocks: 1, bytes: 30 }
  expect entries_in(report) == [(224, 2, 30)]
  expect report.broken_headers == [BrokenHeader { at: 32, span: 128, is_free: false }]
  expect report.unreadable() == Total { blocks: 1, bytes: 100 }
}

test "marks that are out of order are refused, and equal ones find nothing" {
  var job = run_job()
  expect run_search(edit job.heap, job.n, job.m) fails MarksOutOfOrder {}
  found = survivors_in(run_search(edit job.heap, job.m, job.m))
  expect found.total() == Total {} and found.oldest.is_empty()
}

test "another heap's mark is refused, ahead of being out of order" {
  var job = run_job()
  x = Heap.new(1024, id: 1).mark()
  expect run_search(edit job.heap, x, job.n) fails WrongHeap {}
  expect run_search(edit job.heap, job.n, x) fails WrongHeap {}
  expect run_search(edit job.heap, x, x) fails WrongHeap {}
  expect run_search(edit job.heap, after: x) fails WrongHeap {}
  expect run_search(edit job.heap, before: x) fails WrongHeap {}
}

test "a mark from the future of a heap with the same id finds no block that's newer than the search" {
  var job = run_job(), young = Heap.new(1024)
  _ = young.allocate(7, 0)
  expect young.start_search(10, after: job.n) fails MarksOutOfOrder {}
  cursor = young.start_search(10, before: job.n)
  _ = young.allocate(8, 0)
  expect survivors_in(finish(edit young, cursor)).total() == Total { blocks: 1, bytes: 7 }
}
