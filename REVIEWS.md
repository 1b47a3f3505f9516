# Reviews

## 2027-01-09, at 1fac673: no bug found

### What I tried
All of it was from a separate project that imports the package.

- 2.3 million random calls on 4,000 heaps of 16 to 300,000 bytes, against a model of my own. They mixed
  every call that changes a heap with overlapping censuses and searches, stale handles, ended cursors,
  sizes and budgets from 0 to 2^56 - 1, and headers that were broken and repaired. Every offset, failure,
  cursor position and stored byte that I read back matched, and so did 129,000 reports.
- 1.5 million random steps in which old copies of memory were written back. Nothing panicked.
- Paging through 20,000 blocks that were handed over in a shuffled order. Each came once, in order.
- The largest heap, cut into 1,000, 100,000 and 10 million blocks. Allocating, handing over and starting
  a search took no longer with more blocks. With all 10 million headers wiped, a census listed them all
  in 0.8 s, and its slowest `advance` of one header took 2 ms.
- README.md's two examples, both demos, and an importer's first release.

### Gaps for the owner to decide
None is a bug, since README.md or NOTES.md allows each. The heaps have 1,024 bytes. The worst is first.

1. **An old header that's put back undoes a hand-over, with no warning.** You accepted put-back headers
   before there were hand-overs. One passes if the block's span is the same, and after a hand-over it
   always is. Allocate 10 bytes and then B (100 bytes), both for owner 1. Save the first 64 bytes of
   `memory()`, start a search, hand B to owner 2, and write the 64 bytes back, as a driver might with a
   cache line. The old handle works again, and the new one is stale. The search lists B twice, and gives
   owner 1 three blocks and 210 bytes, of two blocks and 110 bytes live. `unreadable()` is -1 block and
   -100 bytes. A new census is clean, and has B under owner 1. Is that still acceptable?
2. **A header that's copied from the same offset of another heap passes, even if the ids differ.** In heap
   1, allocate 32 and 100 bytes for owner 1. In heap 2, allocate 32 and 110 bytes for owner 2. Through
   `memory()`, copy heap 1's first block to heap 2's, 16 bytes too far. Heap 2 lists no broken header.
   Its 110-byte block is now owner 1's, and `bytes` lends only 100 of them. It counts as a forged header,
   but it's a plain overrun between two heaps that are laid out alike. Should it be noticed?
3. **Two heaps that are given no id take each other's blocks.** Allocate 100 bytes in `a` and 40 in `b`.
   `b.free` of a's block succeeds, and frees b's own. You chose the default of 0, and README.md warns of
   it. Should an id be required?
4. **A leak that's handed over after the job's end is missed by the job's search.** Take a mark, allocate
   100 bytes, take another, and hand the block over. A search between the marks finds nothing. The ticket
   asks for that, but it's just what happens to a packet that the radio passes late to a leaky logger.
5. **A search can find no survivors when a leak's header is broken.** Between two marks, allocate 32 bytes
   and then 30. Write 33 bytes to the first, and free it. The search's `total()` is 0 blocks, and only
   `broken_headers` and `unreadable()` show the other, which can't be freed. You asked for that too, but
   README.md's leak hunt looks at neither, so a program that copies it prints "blocks left: 0".
