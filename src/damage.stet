// Broken headers, as a census lists them and as a heap remembers those that it has erased.

import ./layout { Offset }

// `at` is where the header starts in the heap's memory, and `span` is how far it is to the next.
pub data BrokenHeader { at: Offset, span: Int, is_free: Bool }

// The broken headers of free blocks that a heap has overwritten or merged away: how many, and the
// latest. Of several in one call, that's the highest.
pub data Erasures { count: Int = 0, last: BrokenHeader? = none }

pub fn Erasures.followed_by(self, header: BrokenHeader) -> Erasures {
  Erasures { count: @count + 1, last: header }
}
