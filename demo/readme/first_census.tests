import census
import /demo/printing { printed }

test "the census has the packet at the size that it started with" {
  expect main() == 0
  expect printed() == ["owner 1 had 100 bytes"]
}

test "no census is left running after 1,000 allocations that fail" {
  var heap = Heap.new(64 * 1024)
  _ = heap.allocate(10, 255)
  for _ in 0..1000 {
    expect take_census(edit heap, (edit busy) => {
      _ = busy.allocate(1 << 20, 0)
    }) fails census.OutOfMemory { size: 1_048_576 }
  }

  expect heap.census_count() == 0
}

type Jammed {}

test "whichever turn fails, the loop ends just its own census, and passes the failure on" (
  blocks: u8,
  good_turns: u8,
) {
  var heap = Heap.new(64 * 1024), turns = 0
  for _ in 0..blocks { _ = heap.allocate(10, 1) }
  other = heap.start_census()
  counted = some(
    take_census(edit heap, _ => {
      if turns == good_turns { fail Jammed {} }
      turns += 1
    }).live.blocks
  ) catch Jammed {
    none
  }

  expect counted == if good_turns > blocks { some(Int(blocks)) } else { none }
  expect heap.census_count() == 1 and heap.position(other) == 0
}

test "the work's failure is passed on even if the work has canceled the census" {
  var heap = Heap.new(1024)
  expect take_census(edit heap, (edit busy) => {
    _ = busy.cancel_all_censuses()
    fail Jammed {}
  }) fails Jammed {}
}
