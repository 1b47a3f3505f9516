import census { Block, Cursor, Heap, Total }

fn main() {
  var heap = Heap.new(64 * 1024)
  var packet = heap.allocate(100, owner: 1)

  start = heap.mark()
  scratch = heap.allocate(50, owner: 2)
  _ = heap.allocate(30, owner: 2)  // This one leaks.
  end = heap.mark()
  heap.free(scratch)

  cursor = heap.start_search(limit: 10, after: start, before: end)
  hunt(edit heap, cursor, edit packet)
}

fn hunt(edit heap: Heap, cursor: Cursor, edit packet: Block) {
  loop {
    // The program carries on, and the search gets one header a turn.
    packet = heap.resize(packet, 300) catch e {
      heap.cancel_census(cursor)
      fail e
    }

    report = heap.advance(cursor, budget: 1) else continue
    found = report.survivors() else panic("it was a search")
    Console.print("blocks left: {found.total().blocks}")  // blocks left: 1
    warn_of(report.unreadable())
    for entry in found.oldest {
      heap.free(entry.block) catch why {
        Console.print("couldn't free owner {entry.owner}'s {entry.size} bytes: {why}")
        continue
      }

      Console.print("owner {entry.owner} leaked {entry.size} bytes")  // owner 2 leaked 30 bytes
    }

    return
  }
}

fn warn_of(unreadable: Total) {
  if unreadable.blocks == 1 {
    Console.print("1 block of {unreadable.bytes} bytes was unreadable and may be a leak")
  } else if unreadable.blocks > 1 {
    Console.print(
      "{unreadable.blocks} blocks of {unreadable.bytes} bytes were unreadable and may be leaks"
    )
  }
}
