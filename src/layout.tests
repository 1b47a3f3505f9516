import random

// The plain version is a list of every block, in order.
data PlainBlock { start: Int, end: Int, is_free: Bool }

fn plain_occupy(edit blocks: List<PlainBlock>, index: Int, size: Int) {
  PlainBlock { start, end, .. } = copy blocks[index]
  blocks[index] = PlainBlock { start, end: start + size, is_free: false }
  if start + size < end {
    blocks.insert(index + 1, PlainBlock { start: start + size, end, is_free: true })
  }
}

fn plain_vacate(edit blocks: List<PlainBlock>, index: Int) {
  blocks[index].is_free = true
  for later in reverse 1..blocks.size {
    if blocks[later - 1].is_free and blocks[later].is_free {
      absorbed = blocks.remove(later)
      blocks[later - 1].end = absorbed.end
    }
  }
}

fn expect_same(layout: Layout, blocks: [PlainBlock]) {
  expect layout.pages.sum(page => page.starts.count_ones()) == blocks.size + 1
  for block in blocks {
    expect layout.has_block_at(block.start) and layout.is_free(block.start) == block.is_free
    expect layout.block_at(block.start).end == block.end
    expect layout.start_before(block.end) == block.start
  }
}

test "it agrees with a plain list of blocks" (seed: u32) {
  capacity = each(16, 1008, 1024, 1040, 40_000)
  var rng = random.new(seed), layout = Layout.new(capacity)
  var blocks: List<PlainBlock> = [PlainBlock { start: 0, end: capacity, is_free: true }]
  for _ in 0..200 {
    picked = rng.below(blocks.size)
    if not blocks[picked].is_free and rng.chance(0.6) {
      block = layout.block_at(blocks[picked].start)
      layout.vacate(block, layout.with_free_neighbors(block))
      plain_vacate(edit blocks, picked)
    } else {
      size = alignment * (1 + rng.below(if rng.chance(0.8) { 8 } else { 200 }))
      index = blocks.find_where(block => block.is_free and block.end - block.start >= size)
      expect layout.first_fit(size)?.start == index.map(found => blocks[found].start)
      if index is some(found) {
        layout.occupy(layout.block_at(blocks[found].start), size)
        plain_occupy(edit blocks, found, size)
      }
    }

    expect_same(layout, blocks)
  }
}

test "no block starts inside another, or at or past the end" {
  layout = Layout.new(64)
  expect not layout.has_block_at(each(1, 16, 64, 1 << 20))
}

test "a size that's too large for any heap doesn't fit" {
  expect Layout.new(64).first_fit(each(80, 1 << 32, (1 << 32) + 16)) is none
}
