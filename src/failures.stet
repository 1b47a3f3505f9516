// Each way that a call on a heap can fail.

// No free block has room for this many bytes.
pub data OutOfMemory { size: Size }

OutOfMemory is Shown {
  fn text(self) -> Text { "the heap has no room for {@size} bytes" }
}

// A block, a cursor or a mark came from a heap with a different id.
pub data WrongHeap {}

WrongHeap is Shown {
  fn text(self) -> Text { "it belongs to another heap" }
}

// A block is no longer live, or its header can't be believed.
pub type BadBlock = stale | broken_header

BadBlock is Shown {
  fn text(self) -> Text {
    match self {
      :stale => "the block has been freed, resized or handed over"
      :broken_header => "the block's header is broken"
    }
  }
}

// A cursor's census has finished or been canceled.
pub data CensusEnded {}

CensusEnded is Shown {
  fn text(self) -> Text { "the census has already finished or been canceled" }
}

// A search's `after` is later than its `before`.
pub data MarksOutOfOrder {}

MarksOutOfOrder is Shown {
  fn text(self) -> Text { "the marks are out of order" }
}
