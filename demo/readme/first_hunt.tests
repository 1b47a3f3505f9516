import census { Block }
import /demo/printing { leak_with_damage, printed }
import /tests/helpers { break_header, take_census }

test "the hunt finds the block that leaked" {
  expect main() == 0
  expect printed() == ["blocks left: 1", "owner 2 leaked 30 bytes"]
}

// Hunts with the same work as `main` does.
fn hunt_while_resizing(edit heap: Heap, cursor: Cursor, edit packet: Block) {
  hunt(edit heap, cursor, (edit busy) => { packet = busy.resize(packet, 300) })
}

test "however little room there is, the hunt ends just its own search" {
  capacity = 16 * each(8..30)
  var heap = Heap.new(capacity)
  var packet = heap.allocate(100, 1)
  other = heap.start_census()
  cursor = heap.start_search(10, after: heap.mark())
  hunt_while_resizing(edit heap, cursor, edit packet) catch census.OutOfMemory {
    expect capacity < 320
  }

  expect heap.census_count() == 1
  heap.cancel_census(other)
}

type Jammed {}

test "the work's failure is passed on even if the work has canceled the search" {
  var heap = Heap.new(1024)
  cursor = heap.start_search(10)
  expect hunt(edit heap, cursor, (edit busy) => {
    _ = busy.cancel_all_censuses()
    fail Jammed {}
  }) fails Jammed {}
}

test "a block that's freed just after the search starts isn't a leak, and the hunt goes on" {
  var heap = Heap.new(64 * 1024)
  var packet = heap.allocate(100, 1)
  start = heap.mark()
  scratch = heap.allocate(50, 2)
  _ = heap.allocate(30, 2)
  cursor = heap.start_search(10, start, heap.mark())
  heap.free(scratch)

  hunt_while_resizing(edit heap, cursor, edit packet)
  expect printed() == [
    "blocks left: 2",
    "couldn't free owner 2's 50 bytes: the block has been freed, resized or handed over",
    "owner 2 leaked 30 bytes",
  ]

  expect take_census(edit heap).by_owner(2) == census.Total {}
}

type Fate = leaked | freed | resized | handed_over | broken

test "whatever happens to the listed blocks, the hunt frees just the leaks, and explains the rest" (
  fates: [Fate; 5],
) {
  var heap = Heap.new(64 * 1024)
  var packet = heap.allocate(300, 1)
  start = heap.mark()
  blocks = List.filled_by(5, size => heap.allocate(size, 2))
  cursor = heap.start_search(10, start)
  _ = heap.advance(cursor, 6)

  var expected: List<Text> = ["blocks left: 5"]
  for size, block in blocks {
    match fates[size] {
      :leaked => {}
      :freed => heap.free(block)
      :resized => _ = heap.resize(block, size)
      :handed_over => _ = heap.hand_over(block, 3)
      :broken => break_header(edit heap, block.offset() - 16, byte: 15)
    }

    expected.push(match fates[size] {
      :leaked => "owner 2 leaked {size} bytes"
      :broken => "couldn't free owner 2's {size} bytes: the block's header is broken"
      else =>
        "couldn't free owner 2's {size} bytes: the block has been freed, resized or handed over"
    })
  }

  hunt_while_resizing(edit heap, cursor, edit packet)
  expect printed() == expected
  expect take_census(edit heap).live.blocks == 1 + fates.count(fate => fate is not :leaked | :freed)
}

test "the hunt warns of a leak whose header an overrun broke" {
  var heap = Heap.new(64 * 1024)
  var packet = heap.allocate(100, 1)
  start = heap.mark()
  scratch = heap.allocate(32, 2)
  _ = heap.allocate(30, 2)
  heap.memory()[scratch.offset()..][..33].fill(0xa5)
  heap.free(scratch)

  cursor = heap.start_search(10, start, heap.mark())
  hunt_while_resizing(edit heap, cursor, edit packet)
  expect printed() == ["blocks left: 0", "1 block of 30 bytes was unreadable and may be a leak"]
}

test "whichever headers are broken, the hunt frees each leak or warns of it" (
  is_broken: [Bool; 5],
) {
  var heap = Heap.new(64 * 1024)
  var packet = heap.allocate(300, 1)
  start = heap.mark()
  warnings = leak_with_damage(edit heap, is_broken)
  cursor = heap.start_search(10, start)
  hunt_while_resizing(edit heap, cursor, edit packet)
  expect printed().filter(line => line.contains("unreadable")) == warnings
  expect take_census(edit heap).by_owner(2).blocks == 0
}
