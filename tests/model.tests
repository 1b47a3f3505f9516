// Makes the same calls on the real heap and the plain one, and compares them after each.

import census { Block, Cursor, Heap, Report, Total }
import random
import ./helpers { finish }
import ./plain { PlainBlock, PlainHeap, plain_size_class }

// The first number in a step picks one of the live blocks or the running censuses.
type Step =
  | allocate(u16, u8)
  | free(u8)
  | resize(u8, u16)
  | start_census
  | advance(u8, u8)
  | cancel(u8)

data Held { block: Block, plain: PlainBlock, contents: List<u8> }
data Running { cursor: Cursor, snapshot: List<PlainBlock> }

type Pair {
  heap: Heap,
  plain: PlainHeap,
  held: List<Held> = [],
  running: List<Running> = [],
  rng: random.Rng = random.new(0),
}

fn Pair.new(capacity: Int) -> Pair {
  Pair { heap: Heap.new(capacity), plain: PlainHeap { capacity } }
}

fn Pair.take_step(edit self, step: Step) {
  match step {
    :allocate(size, owner) => @allocate(size, owner)
    :free(pick) => if @held.size > 0 { @free(Int(pick) % @held.size) }
    :resize(pick, size) => if @held.size > 0 { @resize(Int(pick) % @held.size, size) }
    :start_census =>
      @running.push(Running { cursor: @heap.start_census(), snapshot: @plain.blocks })
    :advance(pick, budget) => if @running.size > 0 { @advance(Int(pick) % @running.size, budget) }
    :cancel(pick) => if @running.size > 0 {
      @heap.cancel_census(@running.remove(Int(pick) % @running.size).cursor)
    }
  }

  boundaries = @plain.boundaries()
  for running in @running { expect boundaries.has(@heap.position(running.cursor)) }
  for held in @held { expect @heap.bytes(held.block) == held.contents }
}

// The plain heap places a block without looking at any census, so the real one has to as well.
fn Pair.hold(edit self, block: Block, plain: PlainBlock) {
  expect block.offset() == plain.start + 16
  contents = @rng.bytes(plain.size)
  @heap.bytes(block).copy_from(contents)
  @held.push(Held { block, plain, contents })
}

fn Pair.allocate(edit self, size: Size, owner: u8) {
  if @plain.allocate(size, owner) is some(plain) {
    @hold(@heap.allocate(size, owner), plain)
  } else {
    expect @heap.allocate(size, owner) fails census.OutOfMemory { size }
  }
}

fn Pair.free(edit self, index: Size) {
  held = @held.remove(index)
  @heap.free(held.block)
  @plain.free(held.plain)
  expect @heap.free(held.block) fails :stale
}

fn Pair.resize(edit self, index: Size, size: Size) {
  held = copy @held[index]
  plain = @plain.resize(held.plain, size) else {
    expect @heap.resize(held.block, size) fails census.OutOfMemory { size }
    return
  }

  block = @heap.resize(held.block, size)
  expect @heap.bytes(block).starts_with(held.contents.first_items(size))
  _ = @held.remove(index)
  @hold(block, plain)
}

fn Pair.advance(edit self, index: Size, budget: Size) {
  cursor = @running[index].cursor
  from = @heap.position(cursor)
  ahead = @plain.boundaries().filter(at => at >= from)
  if @heap.advance(cursor, budget) is some(report) {
    @expect_report(report, @running.remove(index))
  } else {
    expect @heap.position(cursor) == ahead[budget]
  }
}

fn Pair.finish_all(edit self) {
  while @running.pop() is some(running) {
    @expect_report(finish(edit @heap, running.cursor), running)
  }
}

fn total_of(blocks: [PlainBlock]) -> Total {
  Total { blocks: blocks.size, bytes: blocks.sum(block => block.size) }
}

fn Pair.expect_report(self, report: Report, running: Running) {
  expect report.live == total_of(running.snapshot)
  expect report.broken_headers.is_empty() and report.unreadable() == Total {}
  cells = running.snapshot.group_by(block => (block.owner, plain_size_class(block.size)))
  for (owner, class), blocks in cells {
    expect report.by_owner_and_size(owner, class) == total_of(blocks)
  }
}

fn random_step(edit rng: random.Rng) -> Step {
  pick = u8(rng.below(256))
  size = u16(rng.below(if rng.chance(0.9) { 80 } else { 2500 }))
  match rng.below(100) {
    0..=34 => :allocate(size, pick)
    35..=57 => :free(pick)
    58..=75 => :resize(pick, size)
    76..=78 => :start_census
    79 => :cancel(pick)
    else => :advance(pick, u8(rng.below(5)))
  }
}

test "any steps agree with the plain heap" (steps: List<Step>) {
  var pair = Pair.new(2048)
  for step in steps { pair.take_step(step) }
  pair.finish_all()
}

test "a long, busy run agrees with the plain heap" (seed: u32) {
  var pair = Pair.new(each(512, 4096, 40_000)), rng = random.new(seed)
  for _ in 0..400 { pair.take_step(random_step(edit rng)) }
  pair.finish_all()
}

test "every three changes agree with the plain heap, with a cursor on each header" {
  var pair = Pair.new(192)
  for owner in 0..4 { pair.take_step(:allocate(10, u8(owner))) }
  for index in 0..5 {
    pair.take_step(:start_census)
    pair.take_step(:advance(u8(index), u8(index)))
  }

  for _ in 0..3 {
    pick = u8(each(0..3))
    pair.take_step(each(Step.free(pick), :resize(pick, 0), :resize(pick, 40), :allocate(16, 9)))
  }

  pair.finish_all()
}
