import census { Heap, OutOfMemory }
import ./helpers { allocate_row, take_census }

test "marks are equal if no block was made between them" {
  var heap = Heap.new(1024)
  blocks = allocate_row(edit heap, 2)
  first = heap.mark()
  heap.free(blocks[0])
  expect heap.allocate(2000, 0) fails OutOfMemory { size: 2000 }
  expect heap.resize(blocks[1], 2000) fails OutOfMemory { size: 2000 }
  _ = take_census(edit heap)
  expect heap.mark() == first
}

test "an allocation makes a block, and so does a resize that changes nothing" {
  var heap = Heap.new(1024)
  first = heap.mark()
  block = heap.allocate(10, 0)
  second = heap.mark()
  _ = heap.resize(block, 10)
  expect first != second and second != heap.mark() and first != heap.mark()
}

test "marks of heaps with different ids differ" {
  expect Heap.new(1024, id: 1).mark() != Heap.new(1024, id: 2).mark()
}
