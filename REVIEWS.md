# Reviews

## 2027-01-09, at 1fac673: no bug found

### What I tried
All of it was from a separate project that imports the package.

- 2.3 million random calls on 4,000 heaps of 16 to 300,000 bytes, against a model of my own. They mixed
  every call that changes a heap with overlapping censuses and searches, stale handles, ended cursors,
  sizes and budgets from 0 to 2^56 - 1, and headers that were broken and repaired. Every offset, failure,
  cursor position and stored byte that I read back matched, and so did 129,000 reports.
- 1.5 million random steps in which old copies of memory were written back. Nothing panicked.
- Paging through 20,000 blocks that were handed over in a shuffled order. Each came once, in order.
- The largest heap, cut into 1,000, 100,000 and 10 million blocks. Allocating, handing over and starting
  a search took no longer with more blocks. With all 10 million headers wiped, a census listed them all
  in 0.8 s, and its slowest `advance` of one header took 2 ms.
- README.md's two examples, both demos, and an importer's first release.

### Gaps for the owner to decide
None is a bug, since README.md or NOTES.md allows each. The heaps have 1,024 bytes. The worst is first.

1. **An old header that's put back undoes a hand-over, with no warning.** You accepted put-back headers
   before there were hand-overs. One passes if the block's span is the same, and after a hand-over it
   always is. Allocate 10 bytes and then B (100 bytes), both for owner 1. Save the first 64 bytes of
   `memory()`, start a search, hand B to owner 2, and write the 64 bytes back, as a driver might with a
   cache line. The old handle works again, and the new one is stale. The search lists B twice, and gives
   owner 1 three blocks and 210 bytes, of two blocks and 110 bytes live. `unreadable()` is -1 block and
   -100 bytes. A new census is clean, and has B under owner 1. Is that still acceptable?
2. **A header that's copied from the same offset of another heap passes, even if the ids differ.** In heap
   1, allocate 32 and 100 bytes for owner 1. In heap 2, allocate 32 and 110 bytes for owner 2. Through
   `memory()`, copy heap 1's first block to heap 2's, 16 bytes too far. Heap 2 lists no broken header.
   Its 110-byte block is now owner 1's, and `bytes` lends only 100 of them. It counts as a forged header,
   but it's a plain overrun between two heaps that are laid out alike. Should it be noticed?
3. **Two heaps that are given no id take each other's blocks.** Allocate 100 bytes in `a` and 40 in `b`.
   `b.free` of a's block succeeds, and frees b's own. You chose the default of 0, and README.md warns of
   it. Should an id be required?
4. **A leak that's handed over after the job's end is missed by the job's search.** Take a mark, allocate
   100 bytes, take another, and hand the block over. A search between the marks finds nothing. The ticket
   asks for that, but it's just what happens to a packet that the radio passes late to a leaky logger.
5. **A search can find no survivors when a leak's header is broken.** Between two marks, allocate 32 bytes
   and then 30. Write 33 bytes to the first, and free it. The search's `total()` is 0 blocks, and only
   `broken_headers` and `unreadable()` show the other, which can't be freed. You asked for that too, but
   README.md's leak hunt looks at neither, so a program that copies it prints "blocks left: 0".

## 2027-01-09, at 424eddd: no bug found

### What I tried
I looked where the review above didn't, again from a separate project that imports the package.

- Large heaps and real overruns. 1.7 million random calls on 1,300 heaps, most of them over 1 GiB and up
  to the largest, against a new model. Sizes were chosen to just fit or just miss a gap, and runs of up to
  300 bytes were written across headers while censuses and searches ran. Every offset, failure and byte
  that I read back matched, and so did 18,000 reports. That was over four builds: plain, `--dev`, `--min`
  and `--no-avx512`. Resizes that would move more than 4 MiB were left out.
- Other targets. The same model matched 640,000 calls built as JavaScript and as Wasm. There a heap of
  over 2 GiB stops with "Memory". I had no way to run an ARM build.
- Eight tasks that share one heap, each changing it while taking 500 censuses. All 4,000 were exact.
- Misuse by an importer. The compiler refuses to copy a heap, to write through a read-only one, to keep
  `bytes` across a `free`, to build a `Block`, or to edit a report's broken headers.
- The checksum, worked out apart from the code. It catches every flip of up to six bits and every inverted
  run. A header that's filled with one byte can't pass for a block of under 1.6 GB.
- `stet release` of the package itself, which passes.

### Gaps for the owner to decide
None is a bug, since README.md or NOTES.md allows each, and none is in the list above. The heaps have
1,024 bytes unless a size is given. The worst is first.

1. **A census whose cursor is lost slows the heap for good.** Nothing lists the running censuses or cancels
   them all. In a heap of 64 KiB, allocate 10 bytes for owner 255. Then call a function that's shaped like
   README.md's first example, in which an allocation fails with `OutOfMemory` inside the loop, and catch
   that outside it. Each time, a census is left running, with a table of 135 KB. An allocation and a free
   took 95 ns at first, 3.5 µs after 100 such failures, and 700 µs after 10,000, when the program had
   1.3 GB. Should there be a way to find or drop them, or should the examples cancel on a failure?
2. **A heap that's made again takes its predecessor's blocks.** Allocate A (8 bytes), replace the heap with
   a new one of the same id, as a restart of one part might, and allocate X (500 bytes, another owner).
   Freeing A succeeds, and frees X. Requiring an id, as gap 3 above asks, wouldn't stop this, since each
   restart needs a new one and there are only 256.
3. **README.md's leak hunt stops at a survivor that was freed during the search.** Allocate 50 and 30 bytes
   between two marks, start the search, and free the first. The example's loop prints "owner 2 leaked 50
   bytes", and then its `free` fails with "the block has been freed, resized or handed over". The real
   leak is never printed or freed. README.md says that such a handle is stale, but neither its example
   nor demo/leak_hunt.stet allows for one.
4. **Paging may never end if `before` is left out.** Allocate three blocks. Search with a limit of 2 and no
   `before`, hand each listed block to an owner that's kept for suspects, and page on until a list is
   empty. The same blocks keep coming back, and I stopped at 10,000 pages. README.md says to keep "the same
   `before`", but one that's left out means now, which is later for each page.
5. **A short overrun isn't noticed.** Allocate two blocks of 100 bytes, and write 112 bytes to the first
   through `memory()`. A census has no broken or erased header. With 113 it has one, and the second block
   can't be freed. So an overrun by one byte is only caught if the size is a multiple of 16. README.md
   says that padding isn't checked. Should it be?
6. **Listing every survivor takes quadratic time.** Each page of at most 1,000 walks the whole heap. In a
   heap of 64 MiB with blocks of 16 bytes, paging through 100,000 survivors took 0.4 s, a million took 27 s,
   and two million took 108 s. That follows from the limit that you asked for, and totals need just one
   search. But README.md offers paging as the way to get the rest, and doesn't give this cost.
