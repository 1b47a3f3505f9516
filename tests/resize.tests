import census { Block, Heap }
import random

const letters = "abcdefghijklmnopqrstuvwxyzABCDEFGHIJKLMNOPQRSTUVWXYZ"

fn allocate_letters(edit heap: Heap) -> Block {
  block = heap.allocate(letters.size, 0)
  heap.bytes(block).copy_from(letters)
  block
}

test "a block shrinks where it is, and gives back its tail" {
  var heap = Heap.new(80)
  block = heap.resize(allocate_letters(edit heap), 3)
  expect block.offset() == 16 and heap.bytes(block) == "abc".bytes
  expect heap.allocate(32, 0).offset() == 48
}

test "a block grows where it is, even if there's a lower gap" {
  var heap = Heap.new(1024)
  lower = heap.allocate(400, 0)
  block = allocate_letters(edit heap)
  heap.free(lower)
  grown = heap.resize(block, 300)
  expect grown.offset() == block.offset() and heap.bytes(grown).starts_with(letters)
  expect heap.bytes(block) fails :stale
}

test "a block that's hemmed in moves, and frees its old place" {
  var heap = Heap.new(1024)
  block = allocate_letters(edit heap)
  _ = heap.allocate(0, 0)
  grown = heap.resize(block, 100)
  expect grown.offset() == 112 and heap.bytes(grown).starts_with(letters)
  expect heap.allocate(64, 0).offset() == 16
}

test "a block slides down over its own bytes when only its neighbor has room" {
  var heap = Heap.new(128)
  lower = heap.allocate(32, 0)
  block = allocate_letters(edit heap)
  heap.free(lower)
  grown = heap.resize(block, 65)
  expect grown.offset() == 16 and heap.bytes(grown).starts_with(letters)
}

test "a large block keeps every byte, whether it moves up or slides down" {
  size = each(65_537, 1_000_003)
  var heap = Heap.new(3 * size), rng = random.new(size)
  lower = heap.allocate(32, 0)
  block = heap.allocate(size, 0)
  _ = heap.allocate(0, 0)
  contents = rng.bytes(size)
  heap.bytes(block).copy_from(contents)
  slides = each(true, false)
  if slides { heap.free(lower) }
  grown = heap.resize(block, size + 16)
  expect if slides { grown.offset() == 16 } else { grown.offset() > size }
  expect heap.bytes(grown).starts_with(contents)
}

test "a resize that can't fit leaves the block as it was" {
  var heap = Heap.new(128)
  block = allocate_letters(edit heap)
  size = each(113, 1 << 56)
  expect heap.resize(block, size) fails census.OutOfMemory { size }
  expect heap.bytes(block) == letters.bytes
}
