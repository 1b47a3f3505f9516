// A heap that's slow and obviously right, and shares no code with the real one. It's a list of the
// live blocks, and a census is a copy of that list.

// `start` is where the block's header is.
pub data PlainBlock { start: Int, size: Int, owner: u8 }

pub fn PlainBlock.end(self) -> Int { @start + span(@size) }

fn span(size: Int) -> Int { 16 + (size + 15) / 16 * 16 }

pub data PlainHeap { capacity: Int, blocks: List<PlainBlock> = [] }

// Returns the start of the first live block at or after `at`, or else the end of the heap.
fn PlainHeap.next_start(self, at: Int) -> Int {
  var next = @capacity
  for block in @blocks {
    if at <= block.start < next { next = block.start }
  }

  next
}

fn PlainHeap.has_room(self, at: Int, size: Int) -> Bool { at + span(size) <= @next_start(at) }

// Returns where each block starts, whether it's live or free, and then the end of the heap.
pub fn PlainHeap.boundaries(self) -> List<Int> {
  var all = @blocks.flat_map(block => [block.start, block.end()]) + [0, @capacity]
  all.sort()
  all.dedup()
  all
}

pub fn PlainHeap.allocate(edit self, size: Int, owner: u8) -> PlainBlock? {
  start = try @boundaries().first_where(at => @has_room(at, size))
  @blocks.push(PlainBlock { start, size, owner })
  PlainBlock { start, size, owner }
}

pub fn PlainHeap.free(edit self, block: PlainBlock) { @blocks.retain(other => other != block) }

pub fn PlainHeap.resize(edit self, block: PlainBlock, size: Int) -> PlainBlock? {
  @free(block)
  if @has_room(block.start, size) {
    @blocks.push(PlainBlock { ..block, size })
    return PlainBlock { ..block, size }
  }

  moved = @allocate(size, block.owner)
  if moved is none { @blocks.push(block) }
  moved
}

pub fn PlainHeap.hand_over(edit self, block: PlainBlock, owner: u8) -> PlainBlock {
  @free(block)
  @blocks.push(PlainBlock { ..block, owner })
  PlainBlock { ..block, owner }
}

pub fn plain_size_class(size: Int) -> Int {
  var class = 0
  while 2.pow(class) <= size { class += 1 }
  class
}
