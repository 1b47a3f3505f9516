import census { BadBlock, CensusEnded, MarksOutOfOrder, OutOfMemory, WrongHeap }

test "each failure says what went wrong" {
  expect "{OutOfMemory { size: 9 }}" == "the heap has no room for 9 bytes"
  expect "{BadBlock.stale}" == "the block has been freed, resized or handed over"
  expect "{BadBlock.broken_header}" == "the block's header is broken"
  expect "{WrongHeap {}}" == "it belongs to another heap"
  expect "{CensusEnded {}}" == "the census has already finished or been canceled"
  expect "{MarksOutOfOrder {}}" == "the marks are out of order"
}
