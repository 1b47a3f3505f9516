import census { Cursor, Heap, Report, Survivor, Total }

fn main() {
  var heap = Heap.new(64 * 1024)
  var packet = heap.allocate(100, owner: 1)

  start = heap.mark()
  scratch = heap.allocate(50, owner: 2)
  _ = heap.allocate(30, owner: 2)  // This one leaks.
  end = heap.mark()
  heap.free(scratch)

  cursor = heap.start_search(limit: 10, after: start, before: end)
  hunt(edit heap, cursor, (edit busy) => { packet = busy.resize(packet, 300) })
}

fn hunt<E>(edit heap: Heap, cursor: Cursor, work: fn(edit Heap) fails E) {
  report = finish_search(edit heap, cursor, work)
  found = report.survivors() else panic("it was a search")
  Console.print("blocks left: {found.total().blocks}")  // blocks left: 1
  warn_of(report.unreadable())
  for entry in found.oldest { free_leak(edit heap, entry) }
}

// The program carries on with its work, and the search gets one header a turn.
fn finish_search<E>(edit heap: Heap, cursor: Cursor, work: fn(edit Heap) fails E) -> Report {
  loop {
    work(edit heap) catch e {
      // A search that's left running slows the heap. This only fails if it has already ended.
      heap.cancel_census(cursor) catch _ {}
      fail e
    }

    if heap.advance(cursor, budget: 1) is some(report) { return report }
  }
}

// An entry may have gone stale during the search, so it's only called a leak once it's freed.
fn free_leak(edit heap: Heap, entry: Survivor) {
  heap.free(entry.block) catch why {
    Console.print("couldn't free owner {entry.owner}'s {entry.size} bytes: {why}")
    return
  }

  Console.print("owner {entry.owner} leaked {entry.size} bytes")  // owner 2 leaked 30 bytes
}

fn warn_of(unreadable: Total) {
  if unreadable.blocks == 1 {
    Console.print("1 block of {unreadable.bytes} bytes was unreadable and may be a leak")
  } else if unreadable.blocks > 1 {
    Console.print(
      "{unreadable.blocks} blocks of {unreadable.bytes} bytes were unreadable and may be leaks"
    )
  }
}
