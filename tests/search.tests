import census {
  Block, BrokenHeader, Heap, Mark, MarksOutOfOrder, Report, Survivors, Total, WrongHeap,
}
import ./helpers { finish, take_census }

// A job ran from mark m to mark n. It made b, d and one more block, which has since been freed.
data Job { heap: Heap, a: Block, b: Block, d: Block, e: Block, m: Mark, n: Mark }

fn run_job() -> Job {
  var heap = Heap.new(1024)
  a = heap.allocate(10, 1)
  m = heap.mark()
  b = heap.allocate(100, 2)
  c = heap.allocate(20, 1)
  d = heap.allocate(30, 2)
  n = heap.mark()
  e = heap.allocate(40, 2)
  heap.free(c)
  Job { heap, a, b, d, e, m, n }
}

fn Job.search(
  edit self,
  after: Mark? = none,
  before: Mark? = none,
  owner: u8? = none,
  class: census.SizeClass? = none,
) -> Report {
  finish(edit @heap, @heap.start_search(after, before, owner, class))
}

fn survivors_in(report: Report) -> Survivors { report.survivors() else panic("it wasn't a search") }

test "a search finds what a job left, and still reports the whole heap" {
  var job = run_job()
  report = job.search(job.m, job.n)
  found = survivors_in(report)
  expect found.total() == Total { blocks: 2, bytes: 130 }
  expect found.by_owner(2) == found.total() and found.by_owner(1) == Total {}
  expect found.by_size(7) == Total { blocks: 1, bytes: 100 }
  expect found.by_size(5) == Total { blocks: 1, bytes: 30 }
  expect found.by_owner_and_size(2, 7) == found.by_size(7)
  expect found.by_owner_and_size(2, 5) == found.by_size(5)
  expect report.live == Total { blocks: 4, bytes: 180 } and report.unreadable() == Total {}
  expect report.by_owner(1) == Total { blocks: 1, bytes: 10 }
}

test "a plain census shows that it wasn't a search" {
  var job = run_job()
  expect take_census(edit job.heap).survivors() is none
}

test "either mark, the owner and the size class may each be left out" {
  var job = run_job()
  for (report, blocks, bytes) in [
    (job.search(), 4, 180),
    (job.search(after: job.m), 3, 170),
    (job.search(before: job.n), 3, 140),
    (job.search(owner: 1), 1, 10),
    (job.search(class: 5), 1, 30),
    (job.search(owner: 2, class: 6), 1, 40),
  ] {
    expect survivors_in(report).total() == Total { blocks, bytes }
    expect report.live == Total { blocks: 4, bytes: 180 }
  }
}

test "a block whose header is broken is reported, and is no survivor" {
  var job = run_job()
  job.heap.memory()[32 + each(0..16)] ^= 1
  report = job.search(job.m, job.n)
  expect survivors_in(report).total() == Total { blocks: 1, bytes: 30 }
  expect report.broken_headers == [BrokenHeader { at: 32, span: 128, is_free: false }]
  expect report.unreadable() == Total { blocks: 1, bytes: 100 }
}

test "marks that are out of order are refused, and equal ones find nothing" {
  var job = run_job()
  expect job.search(job.n, job.m) fails MarksOutOfOrder {}
  expect "{MarksOutOfOrder {}}" == "the marks are out of order"
  expect survivors_in(job.search(job.m, job.m)).total() == Total {}
}

test "another heap's mark is refused, ahead of being out of order" {
  var job = run_job()
  x = Heap.new(1024, id: 1).mark()
  expect job.search(x, job.n) fails WrongHeap {}
  expect job.search(job.n, x) fails WrongHeap {}
  expect job.search(x, x) fails WrongHeap {}
  expect job.search(after: x) fails WrongHeap {}
  expect job.search(before: x) fails WrongHeap {}
  expect "{WrongHeap {}}" == "it belongs to another heap"
}

test "a mark from the future of a heap with the same id finds no block that's newer than the search" {
  var job = run_job(), young = Heap.new(1024)
  _ = young.allocate(7, 0)
  expect young.start_search(after: job.n) fails MarksOutOfOrder {}
  cursor = young.start_search(before: job.n)
  _ = young.allocate(8, 0)
  expect survivors_in(finish(edit young, cursor)).total() == Total { blocks: 1, bytes: 7 }
}
