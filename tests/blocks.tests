import census { Heap }

test "blocks are packed from the bottom, each after its header" {
  var heap = Heap.new(1024)
  offsets = [0, 1, 16, 17, 5].map(size => heap.allocate(size, 0).offset())
  expect offsets == [16, 32, 64, 96, 144]
}

test "a block's bytes can be changed in place" {
  var heap = Heap.new(1024)
  block = heap.allocate(5, 0)
  heap.bytes(block).copy_from("hello")
  expect heap.bytes(block) == "hello".bytes
  expect heap.memory()[block.offset()..][..5] == "hello".bytes
}

test "memory lends the whole of a large heap" {
  heap = Heap.new(2_097_159)
  expect heap.memory().size == 2_097_152
}

test "one block can take the whole heap, and no more" {
  var heap = Heap.new(each(1024, 1039))
  size = each(1009, 1 << 32, 1 << 56)
  expect heap.allocate(size, 0) fails census.OutOfMemory { size }
  _ = heap.allocate(1008, 0)
  expect heap.allocate(0, 0) fails census.OutOfMemory { size: 0 }
}

test "the smallest heap holds one empty block" {
  var heap = Heap.new(16)
  block = heap.allocate(0, 0)
  expect heap.bytes(block).is_empty()
  heap.free(block)
}

test "freed blocks merge, whichever goes first" {
  var heap = Heap.new(96)
  blocks = [16, 16, 16].map(size => heap.allocate(size, 0))
  for index in each([0, 1, 2], [2, 1, 0], [0, 2, 1]) { heap.free(blocks[index]) }
  expect heap.allocate(80, 0).offset() == 16
}

test "a freed block is stale, even once another has its place" {
  var heap = Heap.new(1024)
  block = heap.allocate(8, 0)
  heap.free(block)
  expect heap.free(block) fails :stale

  successor = heap.allocate(8, 0)
  expect successor.offset() == block.offset()
  expect heap.free(block) fails :stale
  expect heap.bytes(block) fails :stale
  expect heap.bytes(successor).size == 8
}

test "a block is stale though its old header survives inside another" {
  var heap = Heap.new(1024)
  first = heap.allocate(8, 0)
  second = heap.allocate(8, 0)
  heap.free(first)
  heap.free(second)
  _ = heap.allocate(500, 0)
  expect heap.free(second) fails :stale
}
