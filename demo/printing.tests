// Helpers for testing what the demos and README.md's examples print.

import census { Heap }
import /tests/helpers { break_header }

// Returns each line that the test has printed so far.
pub fn printed() -> List<Text> { Console.print.calls.map(call => call.args.t) }

// Leaks a block of 0, 1, 2... bytes for each flag, and breaks its header if the flag is set.
// Returns the warnings that both hunts should give, of which there's at most one.
pub fn leak_with_damage(edit heap: Heap, is_broken: [Bool]) -> List<Text> {
  var count = 0, bytes = 0
  for size, breaks in is_broken {
    block = heap.allocate(size, 2)
    if breaks {
      break_header(edit heap, block.offset() - 16, byte: 15)
      count += 1
      bytes += size
    }
  }

  match count {
    0 => []
    1 => ["1 block of {bytes} bytes was unreadable and may be a leak"]
    else => ["{count} blocks of {bytes} bytes were unreadable and may be leaks"]
  }
}
