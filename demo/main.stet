// A controller takes a census at two headers a tick. Meanwhile its radio replaces a packet on every
// tick, and its log grows. Then a driver overruns a buffer, and a second census finds the damage.

import census { Block, Heap, Owner, Report }

table Part | owner: Owner {
  radio    | 0
  sensors  | 1
  log      | 2
}

type Controller { heap: Heap, packets: Deque<Block>, log: Block }

fn Controller.tick(edit self) {
  if @packets.pop_front() is some(sent) { @heap.free(sent) }
  @packets.push_back(@heap.allocate(200, Part.radio.owner))
  @log = @heap.resize(@log, @heap.bytes(@log).size + 100)
}

fn Controller.take_census(edit self) -> Report {
  cursor = @heap.start_census()
  loop {
    @tick() catch e {
      @heap.cancel_census(cursor)
      fail e
    }

    if @heap.advance(cursor, budget: 2) is some(report) { return report }
  }
}

fn print_report(title: Str, report: Report) {
  Console.print("{title}: {report.live.bytes} bytes in {report.live.blocks} blocks")
  for part in Part.all {
    total = report.by_owner(part.owner)
    Console.print(
      "  {part.name}: {total.bytes} bytes in {total.blocks.with_noun("block", "blocks")}"
    )
  }

  for class in 0..census.size_class_count {
    total = report.by_size(class)
    if total.blocks > 0 { Console.print("  sizes under {1 << class}: {total.blocks}") }
  }

  for header in report.broken_headers { Console.print("  broken header at {header.at}") }
  if report.unreadable().blocks > 0 {
    Console.print("  unreadable: {report.unreadable().bytes} bytes")
  }
}

fn main() {
  var heap = Heap.new(64 * 1024), packets = Deque<Block>()
  samples = heap.allocate(32, Part.sensors.owner)
  _ = heap.allocate(24, Part.sensors.owner)
  for _ in 0..4 { packets.push_back(heap.allocate(60, Part.radio.owner)) }
  log = heap.allocate(500, Part.log.owner)
  var controller = Controller { heap, packets, log }
  print_report("At startup", controller.take_census())

  // The buffer has 32 bytes, and the driver writes 36.
  controller.heap.memory()[samples.offset()..][..36].fill(0xff)
  print_report("After the overrun", controller.take_census())
}
