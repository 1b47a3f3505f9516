import census { Heap, Report }

fn main() {
  var heap = Heap.new(64 * 1024)
  var packet = heap.allocate(100, owner: 1)
  heap.bytes(packet).fill(0)

  report = take_census(edit heap, (edit busy) => { packet = busy.resize(packet, 300) })
  Console.print("owner 1 had {report.by_owner(1).bytes} bytes")  // owner 1 had 100 bytes
}

// The program carries on with its work, and the census gets one header a turn.
fn take_census<E>(edit heap: Heap, work: fn(edit Heap) fails E) -> Report {
  cursor = heap.start_census()
  loop {
    work(edit heap) catch e {
      // A census that's left running slows the heap. This only fails if it has already ended.
      heap.cancel_census(cursor) catch _ {}
      fail e
    }

    if heap.advance(cursor, budget: 1) is some(report) { return report }
  }
}
