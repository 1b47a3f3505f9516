// Makes the same calls on the real heap and the plain one, and compares them after each.

import census { Block, BrokenHeader, Cursor, Heap, Mark, Report, Survivors, Total }
import random
import ./helpers { break_header, finish }
import ./plain { PlainBlock, PlainHeap, plain_size_class }

// The first number in a step picks one of the live blocks, running censuses or headers.
type Step =
  | allocate(u16, u8)
  | free(u8)
  | resize(u8, u16)
  | hand_over(u8, u8)
  | start_census
  | take_mark
  | start_search(Picks)
  | advance(u8, u8)
  | cancel(u8)
  | cancel_all
  | flip_bit(u8, u8)

// `after` and `before` each pick a mark that was taken, and the next two a live block to be like.
data Picks { limit: u8, after: u8?, before: u8?, owner: u8?, class: u8? }

// A mark, and how many blocks had been made when it was taken.
data Taken { mark: Mark, made: Int }

// `taken` is from just after it was made.
data Held { block: Block, plain: PlainBlock, contents: List<u8>, taken: Taken }

// The marks are given as counts of the blocks that had been made.
data Wanted { limit: Size, after: Int, before: Int, owner: u8?, class: census.SizeClass? }

data Damage { header: BrokenHeader, bytes: List<u8> }

data Running {
  cursor: Cursor,
  live: Total,
  last_header: Int,
  readable: List<Held>,  // What was live at the start, less any that broke before it was counted.
  broken_ahead: List<BrokenHeader>,
  erased: List<BrokenHeader>,
  wanted: Wanted?,
}

type Pair {
  heap: Heap,
  plain: PlainHeap,
  held: List<Held> = [],
  running: List<Running> = [],
  ended: List<Cursor> = [],
  damage: List<Damage> = [],
  erased: List<BrokenHeader> = [],
  made: Int = 0,
  marks: List<Taken> = [],
  rng: random.Rng = random.new(0),
}

fn Pair.new(capacity: Int) -> Pair {
  Pair { heap: Heap.new(capacity), plain: PlainHeap { capacity } }
}

fn Pair.take_step(edit self, step: Step) {
  match step {
    :allocate(size, owner) => @allocate(size, owner)
    :free(pick) => if @held.size > 0 { @free(Int(pick) % @held.size) }
    :resize(pick, size) => if @held.size > 0 { @resize(Int(pick) % @held.size, size) }
    :hand_over(pick, owner) => if @held.size > 0 { @hand_over(Int(pick) % @held.size, owner) }
    :start_census => @start_census()
    :take_mark => @take_mark()
    :start_search(picks) => @start_search(picks)
    :advance(pick, budget) => if @running.size > 0 { @advance(Int(pick) % @running.size, budget) }
    :cancel(pick) => if @running.size > 0 { @cancel(Int(pick) % @running.size) }
    :cancel_all => @cancel_all()
    :flip_bit(pick, bit) => @flip_bit(pick, Int(bit) % 128)
  }

  // Damage lasts until its header is merged away or overwritten.
  boundaries = @plain.boundaries()
  erased = @damage.filter(damage => {
    not boundaries.has(damage.header.at)
      or not @heap.memory()[damage.header.at..].starts_with(damage.bytes)
  })

  @damage.retain(damage => not erased.has(damage))
  @erased += erased.map(damage => damage.header).sorted_by(header => header.at)

  expect @heap.census_count() == @running.size
  for running in @running { expect boundaries.has(@heap.position(running.cursor)) }
  for cursor in @ended { expect @heap.position(cursor) fails census.CensusEnded {} }
  for held in @held { expect @heap.bytes(held.block) == held.contents }
}

// The plain heap places a block without looking at any census, so the real one has to as well.
fn Pair.hold(edit self, block: Block, plain: PlainBlock) {
  expect block.offset() == plain.start + 16
  contents = @rng.bytes(plain.size)
  @heap.bytes(block).copy_from(contents)
  @made += 1
  @held.push(Held { block, plain, contents, taken: Taken { mark: @heap.mark(), made: @made } })
}

fn Pair.allocate(edit self, size: Size, owner: u8) {
  if @plain.allocate(size, owner) is some(plain) {
    @hold(@heap.allocate(size, owner), plain)
  } else {
    expect @heap.allocate(size, owner) fails census.OutOfMemory { size }
  }
}

fn Pair.free(edit self, index: Size) {
  held = @held.remove(index)
  @heap.free(held.block)
  @plain.free(held.plain)
  expect @heap.free(held.block) fails :stale
}

fn Pair.resize(edit self, index: Size, size: Size) {
  held = copy @held[index]
  plain = @plain.resize(held.plain, size) else {
    expect @heap.resize(held.block, size) fails census.OutOfMemory { size }
    return
  }

  block = @heap.resize(held.block, size)
  expect @heap.bytes(block).starts_with(held.contents.first_items(size))
  _ = @held.remove(index)
  @hold(block, plain)
}

fn Pair.hand_over(edit self, index: Size, owner: u8) {
  held = @held.remove(index)
  earlier = copy @heap.memory()
  block = @heap.hand_over(held.block, owner)
  expect @heap.hand_over(held.block, owner) fails :stale
  expect @heap.bytes(block) == held.contents

  at = held.plain.start
  expect @heap.memory()[..at] == earlier[..at] and @heap.memory()[at + 16..] == earlier[at + 16..]
  @hold(block, @plain.hand_over(held.plain, owner))
}

fn Pair.take_mark(edit self) {
  mark = @heap.mark()
  for earlier in @marks { expect (mark == earlier.mark) == (@made == earlier.made) }
  @marks.push(Taken { mark, made: @made })
}

fn Pair.start_census(edit self) { @follow(@heap.start_census(), none) }

fn Pair.start_search(edit self, picks: Picks) {
  (after, before) = (picked(@marks, picks.after), picked(@marks, picks.before))
  wanted = Wanted {
    limit: picks.limit,
    after: after?.made else 0,
    before: before?.made else @made,
    owner: picked(@plain.blocks, picks.owner)?.owner,
    class: picked(@plain.blocks, picks.class)
      .map(block => census.SizeClass(plain_size_class(block.size))),
  }

  cursor = @heap.start_search(
    wanted.limit,
    after?.mark,
    before?.mark,
    wanted.owner,
    wanted.class,
  ) catch census.MarksOutOfOrder {
    expect wanted.after > wanted.before
    return
  }

  expect wanted.after <= wanted.before
  @follow(cursor, wanted)
}

fn picked<T: Copy>(items: [T], pick: u8?) -> T? {
  if items.is_empty() { return none }
  items[Int(try pick) % items.size]
}

fn Pair.follow(edit self, cursor: Cursor, wanted: Wanted?) {
  boundaries = @plain.boundaries()
  @running.push(Running {
    cursor,
    live: total_of(@plain.blocks),
    last_header: boundaries[boundaries.size - 2],
    readable: @held,
    broken_ahead: @damage.map(damage => damage.header),
    erased: @erased,
    wanted,
  })
}

fn Pair.advance(edit self, index: Size, budget: Size) {
  cursor = @running[index].cursor
  from = @heap.position(cursor)
  ahead = @plain.boundaries().filter(at => at >= from)
  if @heap.advance(cursor, budget) is some(report) {
    expect_report(report, @running.remove(index))
    @ended.push(cursor)
  } else {
    expect @heap.position(cursor) == ahead[budget]
  }
}

fn Pair.cancel(edit self, index: Size) {
  cursor = @running.remove(index).cursor
  @heap.cancel_census(cursor)
  @ended.push(cursor)
}

fn Pair.cancel_all(edit self) {
  memory = copy @heap.memory()
  mark = @heap.mark()
  expect @heap.cancel_all_censuses() == @running.size
  expect @heap.memory() == memory and @heap.mark() == mark
  while @running.pop() is some(running) { @ended.push(running.cursor) }
}

// A live block that's damaged stays in the plain heap, but no later step picks it.
fn Pair.flip_bit(edit self, pick: u8, bit: Size) {
  boundaries = @plain.boundaries()
  index = Int(pick) % (boundaries.size - 1)
  at = boundaries[index]
  if @damage.any(damage => damage.header.at == at) { return }

  break_header(edit @heap, at, byte: bit / 8, bit: bit % 8)
  victim = @held.find_where(held => held.plain.start == at).map(found => @held.remove(found).block)
  if victim is some(block) {
    expect @heap.free(block) fails :broken_header
    expect @heap.hand_over(block, 0) fails :broken_header
  }

  header = BrokenHeader { at, span: boundaries[index + 1] - at, is_free: victim is none }
  @damage.push(Damage { header, bytes: @heap.memory()[at..at + 16] })
  for edit running in @running {
    if at >= @heap.position(running.cursor) {
      running.broken_ahead.push(header)
      running.readable.retain(held => held.block != victim)
    }
  }
}

// The census and the search that are started here see whatever the last steps did.
fn Pair.finish_all(edit self) {
  @start_census()
  @start_search(search_for_all(255))
  while @running.pop() is some(running) {
    expect_report(finish(edit @heap, running.cursor), running)
  }
}

fn search_for_all(limit: u8) -> Picks {
  Picks { limit, after: none, before: none, owner: none, class: none }
}

fn total_of(blocks: [PlainBlock]) -> Total {
  Total { blocks: blocks.size, bytes: blocks.sum(block => block.size) }
}

fn expect_report(report: Report, running: Running) {
  readable = running.readable.map(held => held.plain)
  expect report.live == running.live
  expect report.erased_count == running.erased.size and report.last_erased == running.erased.last()
  expect report.unreadable().blocks == running.live.blocks - readable.size
  expect report.unreadable().bytes == running.live.bytes - total_of(readable).bytes
  for (owner, class), blocks in readable.group_by(
    block => (block.owner, plain_size_class(block.size))
  ) {
    expect census.size_class(u32(blocks[0].size)) == class
    expect report.by_owner_and_size(owner, class) == total_of(blocks)
  }

  // The cursor stops at the last header of the start, so it needn't meet one that's higher.
  for header in report.broken_headers + running.broken_ahead {
    reported = report.broken_headers.count(other => other == header)
    broken = running.broken_ahead.count(other => other == header)
    if header.at <= running.last_header {
      expect reported == broken
    } else {
      expect reported <= broken
    }
  }

  if running.wanted is some(wanted) {
    expect_survivors(report.survivors() else panic("it was a search"), running.readable, wanted)
  } else {
    expect report.survivors() is none
  }
}

fn expect_survivors(found: Survivors, readable: [Held], wanted: Wanted) {
  survivors = readable.filter(held => {
    wanted.after < held.taken.made <= wanted.before
      and (wanted.owner else held.plain.owner) == held.plain.owner
      and (wanted.class is none or wanted.class == plain_size_class(held.plain.size))
  })

  oldest = survivors.sorted_by(held => held.taken.made)
  expect found.oldest.map(entry => (entry.block, entry.owner, Int(entry.size), entry.mark()))
    == oldest.first_items(wanted.limit)
      .map(held => (held.block, held.plain.owner, held.plain.size, held.taken.mark))

  blocks = survivors.map(held => held.plain)
  expect found.total() == total_of(blocks)
  for held in readable {
    (owner, class) = (held.plain.owner, plain_size_class(held.plain.size))
    of_owner = blocks.filter(block => block.owner == owner)
    expect found.by_owner(owner) == total_of(of_owner)
    expect found.by_size(class) == total_of(in_class(blocks, class))
    expect found.by_owner_and_size(owner, class) == total_of(in_class(of_owner, class))
  }
}

fn in_class(blocks: [PlainBlock], class: Int) -> List<PlainBlock> {
  blocks.filter(block => plain_size_class(block.size) == class)
}

fn random_pick(edit rng: random.Rng, chance: F64) -> u8? {
  if rng.chance(chance) { u8(rng.below(256)) } else { none }
}

// A few owners are shared, so that a search for one of them has several blocks to find.
fn random_owner(edit rng: random.Rng) -> u8 {
  u8(rng.below(if rng.chance(0.5) { 3 } else { 256 }))
}

fn random_step(edit rng: random.Rng) -> Step {
  pick = u8(rng.below(256))
  size = u16(rng.below(if rng.chance(0.9) { 80 } else { 2500 }))
  match rng.below(133) {
    0..=34 => :allocate(size, random_owner(edit rng))
    35..=57 => :free(pick)
    58..=75 => :resize(pick, size)
    76..=78 => :start_census
    79 => :cancel(pick)
    80..=83 => :take_mark
    84..=87 => :start_search(Picks {
      limit: u8(rng.below(12)),
      after: random_pick(edit rng, 0.5),
      before: random_pick(edit rng, 0.5),
      owner: random_pick(edit rng, 0.3),
      class: random_pick(edit rng, 0.3),
    })
    88..=99 => :hand_over(pick, random_owner(edit rng))
    100 if rng.chance(0.25) => :cancel_all
    else => :advance(pick, u8(rng.below(5)))
  }
}

test "any steps agree with the plain heap" (steps: List<Step>) {
  var pair = Pair.new(2048)
  for step in steps { pair.take_step(step) }
  pair.finish_all()
}

test "a long, busy run agrees with the plain heap" (seed: u32) {
  var pair = Pair.new(each(512, 4096, 40_000)), rng = random.new(seed)
  for _ in 0..400 { pair.take_step(random_step(edit rng)) }
  pair.finish_all()
}

test "a run in which headers keep breaking agrees with the plain heap" (seed: u32) {
  var pair = Pair.new(each(512, 4096)), rng = random.new(seed)
  for _ in 0..300 {
    if rng.chance(0.05) {
      pair.take_step(:flip_bit(u8(rng.below(256)), u8(rng.below(128))))
    }

    pair.take_step(random_step(edit rng))
  }

  pair.finish_all()
}

test "every three changes agree with the plain heap, with a cursor on each header" {
  var pair = Pair.new(192)
  for owner in 0..4 { pair.take_step(:allocate(10, u8(owner))) }
  for index in 0..5 {
    pair.take_step(:start_census)
    pair.take_step(:advance(u8(2 * index), u8(index)))
    pair.take_step(:start_search(search_for_all(2)))
    pair.take_step(:advance(u8(2 * index + 1), u8(index)))
  }

  for _ in 0..3 {
    pick = u8(each(0..3))
    pair.take_step(
      each(
        Step.free(pick),
        :resize(pick, 0),
        :resize(pick, 40),
        :hand_over(pick, 9),
        :allocate(16, 9),
      )
    )
  }

  pair.finish_all()
}

test "every change agrees with the plain heap, whichever gaps' headers are broken" {
  var pair = Pair.new(448)
  for size in [80, 10, 10, 10, 10, 10, 10] { pair.take_step(:allocate(u16(size), 0)) }
  for pick in [5, 3, 0] { pair.take_step(:free(u8(pick))) }
  for gap in [0, 3, 5, 7] {
    if each(true, false) { pair.take_step(:flip_bit(u8(gap), 0)) }
  }

  pair.take_step(:start_census)
  pair.take_step(:start_search(search_for_all(3)))
  pick = u8(each(0..4))
  size = u16(each(0, 40, 80, 120))
  pair.take_step(
    each(Step.free(pick), :resize(pick, size), :hand_over(pick, 9), :allocate(size, 9))
  )
  pair.finish_all()
}
