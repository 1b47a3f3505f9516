import census { Block, BrokenHeader, Heap, Mark, OutOfMemory, Total, WrongHeap }
import ./helpers {
  break_header, entries_in, finish, handles_in, repair_header, run_search, survivors_in,
  take_census,
}

// The headers are at 0, 32 and 160, and the gap's is at 208. Mark m was taken after c was made.
data Scene { heap: Heap, a: Block, b: Block, c: Block, m: Mark }

fn Scene.new() -> Scene {
  var heap = Heap.new(1024)
  a = heap.allocate(10, 1)
  b = heap.allocate(100, 1)
  c = heap.allocate(20, 2)
  m = heap.mark()
  Scene { heap, a, b, c, m }
}

test "a block that's handed over keeps its place and its bytes, and is its new owner's" {
  var scene = Scene.new()
  scene.heap.bytes(scene.b).fill(7)
  handed = scene.heap.hand_over(scene.b, 2)
  expect handed.offset() == 48 and scene.heap.bytes(handed) == List.filled(100, u8(7))
  report = take_census(edit scene.heap)
  expect report.live == Total { blocks: 3, bytes: 130 }
  expect report.by_owner(1) == Total { blocks: 1, bytes: 10 }
  expect report.by_owner(2) == Total { blocks: 2, bytes: 120 }
  expect scene.heap.allocate(1, 0).offset() == 224
}

test "the old handle is stale, and a resize through the new one keeps the new owner" {
  var scene = Scene.new()
  handed = scene.heap.hand_over(scene.b, 255)
  expect scene.heap.bytes(scene.b) fails :stale
  expect scene.heap.resize(scene.b, 300) fails :stale
  expect scene.heap.free(scene.b) fails :stale
  expect scene.heap.hand_over(scene.b, 1) fails :stale
  expect scene.heap.resize(handed, 300).offset() == 224
  expect take_census(edit scene.heap).by_owner(255) == Total { blocks: 1, bytes: 300 }
}

test "a hand-over makes a block the newest, even to the owner that it has" {
  var scene = Scene.new()
  handed = scene.heap.hand_over(scene.a, 1)
  expect scene.heap.bytes(scene.a) fails :stale
  expect scene.heap.mark() != scene.m
  report = run_search(edit scene.heap)
  expect entries_in(report) == [(48, 1, 100), (176, 2, 20), (16, 1, 10)]
  expect handles_in(report).last() == handed
  expect entries_in(run_search(edit scene.heap, after: scene.m)) == [(16, 1, 10)]
  expect entries_in(run_search(edit scene.heap, before: scene.m)) == [(48, 1, 100), (176, 2, 20)]
}

test "a hand-over works in a full heap" {
  var scene = Scene.new()
  d = scene.heap.allocate(800, 3)
  expect scene.heap.allocate(0, 0) fails OutOfMemory { size: 0 }
  expect scene.heap.hand_over(d, 0).offset() == 224
  report = take_census(edit scene.heap)
  expect report.by_owner(0) == Total { blocks: 1, bytes: 800 } and report.by_owner(3) == Total {}
}

test "a broken header or another heap's block is refused, and nothing changes" {
  var scene = Scene.new(), other = Heap.new(1024, id: 1)
  byte = each(0..16)
  break_header(edit scene.heap, 32, byte)
  expect scene.heap.hand_over(scene.b, 2) fails :broken_header
  expect scene.heap.hand_over(other.allocate(10, 1), 2) fails WrongHeap {}
  expect scene.heap.mark() == scene.m

  repair_header(edit scene.heap, 32, byte)
  expect scene.heap.bytes(scene.b).size == 100
  expect take_census(edit scene.heap).by_owner(1) == Total { blocks: 2, bytes: 110 }
}

test "a hand-over erases neither neighbor's broken header" {
  var scene = Scene.new()
  scene.heap.free(scene.b)
  for at in [32, 208] { break_header(edit scene.heap, at) }
  _ = scene.heap.hand_over(scene.c, 1)
  report = take_census(edit scene.heap)
  expect report.by_owner(1) == Total { blocks: 2, bytes: 30 }
  expect report.erased_count == 0 and report.last_erased is none
  expect report.broken_headers == [
    BrokenHeader { at: 32, span: 128, is_free: true },
    BrokenHeader { at: 208, span: 816, is_free: true },
  ]
}

test "a running search counts a block once under its first owner, wherever the cursor is" {
  var scene = Scene.new()
  cursor = scene.heap.start_search(10, owner: 1)
  _ = scene.heap.advance(cursor, each(0..4))
  handed = scene.heap.hand_over(scene.b, 255)
  _ = scene.heap.hand_over(handed, 1)
  _ = scene.heap.hand_over(scene.c, 1)
  report = finish(edit scene.heap, cursor)
  expect report.by_owner(1) == Total { blocks: 2, bytes: 110 }
  expect report.by_owner(2) == Total { blocks: 1, bytes: 20 } and report.by_owner(255) == Total {}
  expect survivors_in(report).total() == report.by_owner(1)
  expect handles_in(report) == [scene.a, scene.b]
}

test "a running census still has a block whose header breaks after it's handed over" {
  var scene = Scene.new()
  cursor = scene.heap.start_census()
  _ = scene.heap.hand_over(scene.b, 2)
  break_header(edit scene.heap, 32)
  report = finish(edit scene.heap, cursor)
  expect report.by_owner(1) == Total { blocks: 2, bytes: 110 } and report.unreadable() == Total {}
  expect report.broken_headers == [BrokenHeader { at: 32, span: 128, is_free: false }]
}
