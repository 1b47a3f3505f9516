# census

This package is a heap for a controller that needs an accurate inventory of its memory, but can't pause
to take one. The inventory is called a *census.* It reads a few blocks at a time while your program goes
on allocating, and yet reports exactly what was live when it began. The heap makes three promises:

1. A census counts every block that was live at its start exactly once, at the size that it had then.
2. No census's cursor is ever left pointing inside a merged block.
3. Running a census never changes where an allocation lands.

All three are proved, and [What's proved](#whats-proved) says what the first assumes about stray writes.
If one has broken a block's header, the census reports that header in place of the block.

Each block has an *owner,* which is a number from 0 to 255 that you choose. It stands for the part of your
program that answers for the block, such as the radio or the log. A census gives its totals by owner and
by size, so it shows which part is holding the memory. An owner is only a label, and doesn't limit who
may use a block.

## Taking a census

Start a census, and advance it a little on each turn of your program until it returns its report. To try
that, add the package to a Stet project with `stet add PATH/TO/THIS/FOLDER local/census`. Save this
program as src/main.stet, and run it with `stet run src/main.stet`.

```stet
import local/census { Heap, Report }

fn main() {
  var heap = Heap.new(64 * 1024)
  var packet = heap.allocate(100, owner: 1)
  heap.bytes(packet).fill(0)

  report = take_census(edit heap, (edit busy) => { packet = busy.resize(packet, 300) })
  Console.print("owner 1 had {report.by_owner(1).bytes} bytes")  // owner 1 had 100 bytes
}

// The program carries on with its work, and the census gets one header a turn.
fn take_census<E>(edit heap: Heap, work: fn(edit Heap) fails E) -> Report {
  cursor = heap.start_census()
  loop {
    work(edit heap) catch e {
      // A census that's left running slows the heap. This only fails if it has already ended.
      heap.cancel_census(cursor) catch _ {}
      fail e
    }

    if heap.advance(cursor, budget: 1) is some(report) { return report }
  }
}
```

The packet grows to 300 bytes during the census, but the report has the 100 that it started with.

A census runs until it's finished or canceled, even if its cursor is lost. Until then it keeps its table,
and slows every call that changes a block. So cancel it when a call in your loop fails, as this loop
does. If cursors have been lost, `census_count()` shows it, and `cancel_all_censuses()` ends them, along
with every other census.

demo/main.stet is a longer example, which also finds a buffer overrun. Build it with
`stet build demo/main.stet -o tmp/demo`, and run `tmp/demo`.

## Hunting a leak

Mark the start and the end of a job, let the program run on, and then search for the job's blocks that
are left. Those are its *survivors.*

```stet
import local/census { Cursor, Heap, Report, Survivor, Total }

fn main() {
  var heap = Heap.new(64 * 1024)
  var packet = heap.allocate(100, owner: 1)

  start = heap.mark()
  scratch = heap.allocate(50, owner: 2)
  _ = heap.allocate(30, owner: 2)  // This one leaks.
  end = heap.mark()
  heap.free(scratch)

  cursor = heap.start_search(limit: 10, after: start, before: end)
  hunt(edit heap, cursor, (edit busy) => { packet = busy.resize(packet, 300) })
}

fn hunt<E>(edit heap: Heap, cursor: Cursor, work: fn(edit Heap) fails E) {
  report = finish_search(edit heap, cursor, work)
  found = report.survivors() else panic("it was a search")
  Console.print("blocks left: {found.total().blocks}")  // blocks left: 1
  warn_of(report.unreadable())
  for entry in found.oldest { free_leak(edit heap, entry) }
}

// The program carries on with its work, and the search gets one header a turn.
fn finish_search<E>(edit heap: Heap, cursor: Cursor, work: fn(edit Heap) fails E) -> Report {
  loop {
    work(edit heap) catch e {
      // A search that's left running slows the heap. This only fails if it has already ended.
      heap.cancel_census(cursor) catch _ {}
      fail e
    }

    if heap.advance(cursor, budget: 1) is some(report) { return report }
  }
}

// An entry may have gone stale during the search, so it's only called a leak once it's freed.
fn free_leak(edit heap: Heap, entry: Survivor) {
  heap.free(entry.block) catch why {
    Console.print("couldn't free owner {entry.owner}'s {entry.size} bytes: {why}")
    return
  }

  Console.print("owner {entry.owner} leaked {entry.size} bytes")  // owner 2 leaked 30 bytes
}

fn warn_of(unreadable: Total) {
  if unreadable.blocks == 1 {
    Console.print("1 block of {unreadable.bytes} bytes was unreadable and may be a leak")
  } else if unreadable.blocks > 1 {
    Console.print(
      "{unreadable.blocks} blocks of {unreadable.bytes} bytes were unreadable and may be leaks"
    )
  }
}
```

A search lists what was live when it started. If the program has since freed, resized or handed over a
block, its entry is stale and doesn't show a leak. So the hunt only calls a block a leak once it has
freed it, and goes on past any that it can't free.

A block whose header the search finds broken isn't among the survivors, since nothing shows when it was
made. So the hunt also warns of what was unreadable in the whole heap, which may be leaks too.

A block is *made* by the `allocate`, `resize` or `hand_over` that returned it. So a resize or a
hand-over makes it the newest block, even if nothing else about it changes, and one that's resized or
handed over after the job's end is no longer the job's.

When one owner passes a block to another, say so with `packet = heap.hand_over(packet, owner: 2)`.
Later reports then blame the owner that has it, and the last one's handle is stale.

### Listing many survivors

If there may be more survivors than the limit, list them a page at a time. **Take the second mark once,
before the first page, and give it to every page as `before`.** For each later page, give the last
entry's `mark()` as `after`, and stop at a page that's empty. demo/leak_hunt.stet does that, and
`stet run demo/leak_hunt.stet` runs it.

If you leave `before` out, it means now, which is later for each page. Later pages then have the blocks
that were made meanwhile, including a listed one that you've resized or handed over. So the same block
can keep coming back, and the paging may never end.

Each page of a search walks the whole heap, so listing every survivor takes quadratic time. It was
measured at 0.18 s for 100,000 survivors, and 2.9 s for 400,000. Totals need just one search, since they
count every survivor whatever the limit.

## Calls

| On a `Heap` | What it does |
|-|-|
| `Heap.new(capacity, id)` | Makes a heap of at least 16 bytes and under 4 GiB. An id is 0 to 255, and 0 if it's left out. |
| `allocate(size, owner)` | Returns a `Block` in the lowest gap that has room. An owner is 0 to 255. |
| `resize(block, size)` | Returns a new `Block` that replaces the old one. It moves only if it has to. |
| `hand_over(block, owner)` | Gives it to that owner, and returns a new `Block` that replaces the old one, even if the owner is the same. It keeps its offset, size and bytes, needs no free room, and fails just as `free` would. |
| `free(block)` | Frees it, and merges it with any free neighbors. |
| `bytes(block)` | Returns its bytes, to read or change in place. |
| `memory()` | Returns all of the heap's bytes, for a driver that uses `block.offset()`. |
| `start_census()` | Returns a `Cursor`. Any number of censuses can run at once. |
| `mark()` | Returns a `Mark`, which names this moment and never expires. Two of a heap's are equal if no block was made between them. |
| `start_search(limit, after, before, owner, class)` | Returns the `Cursor` of a census that also finds the blocks that are live now, were made between the marks, and have that owner and size class. `limit` is 0 to 1,000. The rest may be left out, and the marks are then the heap's beginning and now. |
| `advance(cursor, budget)` | Reads at most `budget` headers, and returns the `Report` if that finishes it. |
| `position(cursor)` | Returns the offset that the census has reached. |
| `cancel_census(cursor)` | Drops a census. |
| `census_count()` | Returns how many censuses are running, counting searches. |
| `cancel_all_censuses()` | Drops every census and search, even one whose cursor is lost, gives back their tables, and returns how many there were. |

A call fails with `OutOfMemory` if no gap is large enough, `BadBlock` if the block is `:stale` or has
a `:broken_header`, `CensusEnded` if the census is over, and `MarksOutOfOrder` if `after` is later than
`before`. Ahead of those, it fails with `WrongHeap` if a `Block`, `Cursor` or `Mark` came from a heap
with a different id.

Heaps with the same id can't be told apart, so **give each of your heaps its own id.** A heap that's made
again, as when one part of a program restarts, needs a new id too. Otherwise it may take the old one's
handles for its own, and freeing an old block could then free a new one.

| On a `Report` | What it is |
|-|-|
| `live` | The `Total`, in blocks and bytes, of all that was live at the start. |
| `by_owner(owner)`, `by_size(class)`, `by_owner_and_size(owner, class)` | A part of that total. `size_class(size)` gives a class, of which there's one for each power of two. |
| `broken_headers` | Each broken header that it met: where, its block's span, and whether that was free. |
| `erased_count` | How many broken headers had been erased, in the heap's whole life, when the census started. |
| `last_erased` | The latest of those, as it was just before, or none. Of several in one call, it's the highest. |
| `unreadable()` | The part of `live` that's under no owner or size, because its headers were broken. |
| `survivors()` | A search's `Survivors`, or none for a plain census. The rest of the report is about the whole heap either way. |

A free block's broken header is *erased* when an `allocate`, `resize` or `free` overwrites it or merges
it away. The heap counts those whether or not a census is running. So to find an overrun, look at both
`broken_headers` and `erased_count`.

| On `Survivors` | What it is |
|-|-|
| `total()` | The `Total` of them all, whatever the limit. A block whose header was found broken isn't among them. |
| `by_owner(owner)`, `by_size(class)`, `by_owner_and_size(owner, class)` | A part of that total. |
| `oldest` | A list of the oldest, oldest first, as many as the limit allows. |

Each `Survivor` in that list has its `owner`, its `size`, the `block` that was returned when it was
made, and the `mark()` of the moment just after that. One that's freed, resized or handed over while
the search runs is still counted and listed as it was, and its `block` is then stale.

## How it works

Each block has a 16-byte header with its size, its owner, a checksum, and a stamp that gives its age.
The checksum is a CRC-32C, which random bytes pass about one time in four billion. It also covers the
header's offset and the heap's id.

A cursor counts the blocks that are older than its census. Just before a call splits, merges, resizes
or hands over blocks, each census reads those that it hasn't reached, and a cursor that's among them
moves past them.

A mark is the stamp that the next block will take. A search looks at each header that its census
counts, and keeps those whose stamps are between its marks.

Where blocks start is also kept outside the heap, in bitmaps that take another 3% of its size. So a
stray write can't mislead the allocator, and a cursor can step over a broken header to the next one.

## What it costs

Allocating, freeing and resizing take time that's logarithmic in the heap's size, plus the copy if a
block moves. They read at most four headers, and each running census adds at most four more. A
census's table takes 528 bytes of the host's memory for each owner up to the highest that's been used,
and is made when it starts. After that, a census asks for memory only to list a broken header.

Counting the censuses takes the same time however many there are. Canceling them all frees each one's
table in that call, which took about 75 ms for 10,000 with the largest tables.

A hand-over takes the same time whatever the size of the heap or the block. It reads one header, and
each running census adds at most one more.

A search reads just the headers that a census would. When it starts, it takes a second table, and 24
bytes for each entry that its limit allows. It keeps its list in order as it goes, so finishing takes
no sort, but a survivor may move every entry along. In the worst order, a search took about 30 ns a
block with a limit of 0, 40 ns with 10, and 400 ns with 1,000.

These times are from bench/main.stet, on a shared x86-64 server. Blocks are freed at random, so the
larger heaps mostly wait for memory.

| Live blocks | Free and allocate | The same, with a census reading one header | Walking, for each block |
|-:|-:|-:|-:|
| 1,000 | 95 ns | 135 ns | 9 ns |
| 100,000 | 300 ns | 370 ns | 13 ns |
| 10,000,000 | 750 ns | 950 ns | 40 ns |

## What's proved

The main claims are in census.stet, proved.stet and src/header_proofs.stet. They compare the heap with
a ledger of its live blocks (src/ledger.stet), which exists only in the proofs and costs nothing at
run time. All that's said here of a census is proved of a search too.

A stray write can harm a header in two ways:

- A header is *broken* if it fails its checksum, or disagrees with the bitmaps. Only headers are checked,
  so nothing notices a stray write to a block's bytes, or to the up to 15 bytes of padding after them.
- A header is *forged* if it's changed through `memory()` into another that passes every check. That can
  happen by accident, if you write back an old copy of a header, such as one from before a hand-over, or
  copy one from the same offset of another heap with the same id. A forged header isn't reported. It can
  make a stale `Block` work again, and totals wrong.

Every rule below holds however many headers are broken. Those that are marked † assume that none has ever
been forged, and the rest hold whatever is written to the heap's memory.

### The three promises

1. **A census counts each block that was live at its start exactly once,** with the owner and size that
   it had then, unless it lists that block's header as broken. It counts nothing else. A report that
   lists none has exact totals, and in a heap where no header has ever been broken, none is listed. †
2. **No cursor is ever left inside a block,** live or free. It's always where a live block starts or
   ends, or at an end of the heap.
3. **A census changes neither where an allocation lands nor what's counted as erased.** Starting,
   advancing or canceling one changes nothing else in the heap. An `allocate`, `resize`, `hand_over` or
   `free` does the same to the blocks whether or not any census is running.

### Blocks

- No two live blocks share a byte, and each is inside the heap. An `allocate`, `resize`, `hand_over` or
  `free` changes no byte of any other live block, and nor does a write through `bytes`. `memory` lends
  all of the heap.
- A block goes in the lowest gap that has room, and `OutOfMemory` means that none has. A resized block
  moves only if it doesn't fit where it is. An `allocate`, `resize` or `free` that fails changes nothing.
- A resize keeps the block's owner, and as many of its bytes as fit. †
- A hand-over gives the block the owner that was asked for and keeps its size, however full the heap is. †
- A hand-over changes no byte outside the block's own header. It moves no block or gap, erases no broken
  header, and doesn't change where the next allocation lands. It fails just when a `free` would, with
  the same failure, and then changes nothing.

### Handles

- A `Block` from this heap is accepted just when it's live and its header isn't broken. Once it's been
  freed, resized or handed over, it's refused for good. †
- A cursor whose census has finished or been canceled never names another of that heap's.
- A heap never acts on a block, cursor or mark from a heap with a different id. The call fails with
  `WrongHeap` and changes nothing. A heap's own never get that failure. Heaps that are given no id all
  have id 0, so this doesn't keep them apart.

### Running and ending a census

- `advance` reads no more headers than its budget, and either finishes the census or moves its cursor
  past exactly that many. No call moves a cursor back, and only `cancel_all_censuses` ends a census
  without its cursor.
- `census_count` goes up by one when a census starts, and down by one when it finishes or is canceled.
  `cancel_all_censuses` returns that count, leaves none running, and changes nothing else in the heap.

### Marks and searches

- Each `allocate`, `resize` or `hand_over` that succeeds makes the mark later, and no other call changes
  it. Given the heap's own marks, `start_search` fails just when they're out of order, and then changes
  nothing.
- A search counts each survivor exactly once, unless it lists that block's header as broken, and counts
  nothing else. It lists just the oldest that it counted, in order, as many as the limit allows, with
  the owner and size that each had at the start. A plain census has no survivors. †
- A listed handle never names another block. It's the `Block` that the survivor had at the start. †
- The next page of a search skips no survivor and repeats none. That's proved if the search listed no
  broken header, the live blocks haven't changed, and the only new argument is the last entry's `mark()`
  as `after`. †

### Broken headers

- A census lists each header that was broken at its start, even if it's erased meanwhile, unless a write
  through `memory()` repairs it. It lists it just once, unless it's rewritten and breaks again. A header
  that breaks after the start may be left for the next census.
- Each header that a census reads is listed if it's broken, with its true span, and no other is. The
  heap never breaks a header, and nor does a write through `bytes`.
- Each broken header that a call erases is counted, and nothing else is. A report's `erased_count` and
  `last_erased` are those of the moment that its census started.
- A header reads back as it was written. It always fails its checksum if one, two or three of its bits
  flip, or if the damage is all within one of its four 32-bit words.
- A heap never believes a header that a heap with a different id wrote at that offset, whether it's live
  or free. Nor does it believe one that was written at another offset, if the ids are the same or both
  offsets are in the first 256 MiB.

### Work, memory and panics

- An `allocate` or a `hand_over` reads at most one header, a `free` three and a `resize` four. Each
  running census adds at most as many again.
- `mark`, `census_count` and `cancel_all_censuses` read no header, ask for no memory and don't panic.
- A census's table never grows after it starts, and nor does a search's second one. †
- `new`, `allocate`, `resize`, `hand_over`, `free` and `advance` always end.
- Those calls, `bytes` and `memory` don't panic if their arguments are in range, unless the stamps or
  the host's memory run out, or a total or a count overflows 64 bits. **An argument that's out of range
  does panic,** such as a negative size or budget, a capacity under 16 or a limit over 1,000.

A project that imports the package proves part of this again at its first release, which takes about
two minutes of processor time.

## What's only tested

- A running census or search asks for memory only to list a broken header, and counting erased ones
  asks for none. A search needs no more for a fuller heap with the same highest owner. Tests count the
  bytes that calls ask for, in heaps of up to a million blocks.
- A block that a search reports as broken isn't among its survivors too. But if a survivor is freed,
  resized or handed over meanwhile, the new header in its place may break and be listed.
- A hand-over copies none of the block's bytes, and asks for no memory. A script hands over a block of
  nearly 4 GiB a million times.
- A header fails its checksum if four, five or six of its bits flip, or any run of them is inverted.
- Paging with one `before` shows each block once and ends, even if you free, resize or hand over those
  that are listed, or allocate more.
- The examples here and the demos end their census if a call in the loop fails. Both hunts go on past an
  entry that they can't free, and warn of what was unreadable.
- A caller gets the right one of `:stale` and `:broken_header`, and each failure has the right message.
- `start_census`, `start_search`, `cancel_census`, `position` and the calls that read a report don't
  panic if their arguments are in range. Their indexes and sums are proved safe or checked at run time.

The tests also compare the heap with a plain list of blocks, through random calls, overlapping censuses
and searches, and flipped bits, and try each of a stamp's 56 bits. Scripts run a heap of the largest
size and one that has used 2^24 stamps, and check that an importer can compare marks and blocks.

The proofs limit how many headers a call reads, and not how long it takes. Nothing checks that calls take
logarithmic time, or that a hand-over's time doesn't grow with the heap. That canceling gives the tables'
memory back was only measured by hand.
