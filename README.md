# census

A heap that can be walked a few blocks at a time while allocation continues, and yet reports exactly
what was live when the walk began. It's for a controller that can't pause to take an inventory.

Add it to a Stet project with `stet add PATH/TO/THIS/FOLDER local/census`, and then:

```stet
import local/census { Heap }

fn main() {
  var heap = Heap.new(64 * 1024)
  var packet = heap.allocate(100, owner: 1)
  heap.bytes(packet).fill(0)

  cursor = heap.start_census()
  loop {
    // The program carries on, and the census gets one header a turn.
    packet = heap.resize(packet, 300)
    report = heap.advance(cursor, budget: 1) else continue
    Console.print("owner 1 had {report.by_owner(1).bytes} bytes")  // owner 1 had 100 bytes
    return
  }
}
```

demo/main.stet is a longer example, which also finds a buffer overrun. Build it with
`stet build demo/main.stet -o tmp/demo`, and run `tmp/demo`.

## Calls

| On a `Heap` | What it does |
|-|-|
| `Heap.new(capacity)` | Makes a heap of at least 16 bytes and under 4 GiB. |
| `allocate(size, owner)` | Returns a `Block` in the lowest gap that has room. An owner is 0 to 255. |
| `resize(block, size)` | Returns a new `Block` that replaces the old one. It moves only if it has to. |
| `free(block)` | Frees it, and merges it with any free neighbors. |
| `bytes(block)` | Returns its bytes, to read or change in place. |
| `memory()` | Returns all of the heap's bytes, for a driver that uses `block.offset()`. |
| `start_census()` | Returns a `Cursor`. Any number of censuses can run at once. |
| `advance(cursor, budget)` | Reads at most `budget` headers, and returns the `Report` if that finishes it. |
| `position(cursor)` | Returns the offset that the census has reached. |
| `cancel_census(cursor)` | Drops a census. |

A call fails with `OutOfMemory` if no gap is large enough, `BadBlock` if the block is `:stale` or has
a `:broken_header`, and `CensusEnded` if the census is over.

| On a `Report` | What it is |
|-|-|
| `live` | The `Total`, in blocks and bytes, of all that was live at the start. |
| `by_owner(owner)`, `by_size(class)`, `by_owner_and_size(owner, class)` | A part of that total. `size_class(size)` gives a class, of which there's one for each power of two. |
| `broken_headers` | Each broken header that it met: where, its block's span, and whether that was free. |
| `unreadable()` | The part of `live` that's under no owner or size, because its headers were broken. |

## How it works

Each block has a 16-byte header with its size, its owner, a checksum, and a stamp that gives its age.
A cursor counts the blocks that are older than its census. Just before a call splits, merges or resizes
blocks, each census reads those that it hasn't reached, and a cursor that's among them moves past them.

Where blocks start is also kept outside the heap, in bitmaps that take another 3% of its size. So a
stray write can't mislead the allocator, and a cursor can step over a broken header to the next one.

## What it costs

Allocating, freeing and resizing take time that's logarithmic in the heap's size, plus the copy if a
block moves. Each running census adds at most four header reads to a call. A census's table takes
528 bytes of the host's memory for each owner up to the highest that's been used, and is made when it
starts. After that, a census asks for memory only to list a broken header.

These times are from bench/main.stet, on a shared x86-64 server. Blocks are freed at random, so the
larger heaps mostly wait for memory.

| Live blocks | Free and allocate | The same, with a census reading one header | Walking, for each block |
|-:|-:|-:|-:|
| 1,000 | 95 ns | 135 ns | 9 ns |
| 100,000 | 300 ns | 370 ns | 13 ns |
| 10,000,000 | 750 ns | 950 ns | 40 ns |

## What's proved

- **A census never changes where an allocation lands.** Starting, advancing or canceling one changes
  nothing else in the heap. Two heaps that differ only in their censuses return the same block from
  `allocate` or `resize`, both accept or both refuse a `free`, and still differ only in that way.
- **No split, merge or resize leaves a cursor inside a block:** it's always where the bitmaps say that
  a block starts, or at the end of the heap. That the place it moves to is such a place is checked
  at run time on every move.
- `advance` reads no more headers than its budget. With a budget of one or more, it moves the cursor
  forward or finishes the census.
- An `allocate`, `resize` or `free` that fails changes nothing.
- A header reads back as it was written, and damage within any one of its four 32-bit words always
  fails its checksum. Wider damage is missed about one time in four billion, which isn't proved.

## What's only tested

- **A census counts each block that was live at its start exactly once, at the size it had then,** and
  reports the broken headers that it meets.
- Blocks go in the lowest gap, never overlap and keep their bytes, and a stale `Block` is refused.

The tests compare the heap with a plain list of blocks, through random calls, overlapping censuses
and flipped bits. A script runs a heap of the largest size. Indexes and sums that aren't proved safe
are checked at run time.
