// A radio replaces a packet on every tick, and during one job it forgets to free a few. A search
// finds them a page at a time while the radio carries on.

import census { Block, Heap, Mark, Report, Total }

const radio = 1

type Controller { heap: Heap, packets: Deque<Block> = Deque() }

fn Controller.tick(edit self, is_leaky: Bool = false) {
  @packets.push_back(@heap.allocate(200, radio))
  if @packets.size > 20 and @packets.pop_front() is some(sent) and not is_leaky { @heap.free(sent) }
}

fn Controller.search(edit self, after: Mark, before: Mark) -> Report {
  cursor = @heap.start_search(limit: 2, after, before)
  loop {
    @tick() catch e {
      @heap.cancel_census(cursor)
      fail e
    }

    if @heap.advance(cursor, budget: 8) is some(report) { return report }
  }
}

fn Controller.hunt(edit self, start: Mark, end: Mark) {
  var after = start
  loop {
    report = @search(after, end)
    found = report.survivors() else panic("it was a search")
    Console.print("{found.total().blocks} left, of {report.live.blocks} live")
    warn_of(report.unreadable())
    for entry in found.oldest {
      description = "{entry.size} bytes at {entry.block.offset()}, of owner {entry.owner}"
      @heap.free(entry.block) catch why {
        Console.print("  couldn't free {description}: {why}")
        continue
      }

      Console.print("  {description}")
    }

    after = found.oldest.last()?.mark() else return
  }
}

fn warn_of(unreadable: Total) {
  if unreadable.blocks == 1 {
    Console.print("1 block of {unreadable.bytes} bytes was unreadable and may be a leak")
  } else if unreadable.blocks > 1 {
    Console.print(
      "{unreadable.blocks} blocks of {unreadable.bytes} bytes were unreadable and may be leaks"
    )
  }
}

fn main() {
  var controller = Controller { heap: Heap.new(64 * 1024) }
  start = controller.heap.mark()
  for tick in 1..=100 { controller.tick(is_leaky: tick % 30 == 0) }
  end = controller.heap.mark()

  // The job's last packets are still in use, so let them drain.
  for _ in 0..20 { controller.tick() }
  controller.hunt(start, end)
}
