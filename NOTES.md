# Notes

## Open questions about the spec
None.

## Rules that must always hold
1. A census counts every block that was live at its start exactly once, at the size it had then, and
   counts nothing else.
2. No cursor is ever left pointing inside a merged block.
3. Running a census changes neither where an allocation lands nor what's counted as erased.
4. A census never reads more headers in one call than its budget allows, and it always finishes.
5. No two live blocks share a byte, and the heap never changes what I stored in mine.
6. A broken header is reported, is never believed, and doesn't stop the rest of the heap or the census.
   One that broke before a census started, and that I haven't repaired, is either in its
   `broken_headers` or counted in its `erased_count`, and never both.
7. A `Block` that was freed, resized or handed over never names another block, however old the heap is.
8. Each running census adds at most four header reads to a call, and asks for memory only to list a
   broken header.
9. A heap never acts on a block, cursor or mark from a heap with a different id.
10. Counting erased headers adds at most three header reads to a call, and asks for no memory.
11. A search counts each survivor whose header it can read exactly once, lists just the oldest of them
    in order, and counts and lists nothing else, whatever the budgets and whatever I allocate, resize,
    hand over or free meanwhile.
12. A listed handle never names another block.
13. Every rule for a census holds for a search too.
14. A search reads no more headers than a plain census would. It asks for its memory when it starts,
    and needs no more for a fuller heap.
15. Taking a mark changes nothing, reads no header and asks for no memory. Marks never expire.
16. A hand-over never moves a block, changes what I stored, or changes where a later allocation lands.
17. A hand-over needs no free room in the heap, and copies none of the block's bytes.
18. A hand-over rewrites only the block's own header. It fails just as a free would, and then changes
    nothing.
19. Canceling every census changes no block, mark or count of erased headers, and a canceled cursor
    never names a later census.
20. Counting the censuses changes nothing. Neither that nor canceling them all reads a header or fails.
21. A heap never believes a header that a heap with a different id wrote at that offset.

Rules 1, 7, 11 and 12 assume that no header is *forged,* which means changed into another that passes
every check. So do rule 5, for the bytes that a resize moves, and rules 8 and 14, for memory. A forged
header doesn't count as broken, so rule 6 says nothing of it. The rest hold whatever is written to the
heap.

## Other rules
- A report's totals are one table, of owner by size class, which it can add up either way. A size class
  is a power of two.
- A live block whose header is broken stays unreadable and keeps its place, since nothing shows that a
  `Block` is its own. It can't be freed, resized or read, and every census lists its header.
- An old header that's put back may go unnoticed, since keeping every stamp twice costs too much
  memory. It passes if the block there now has the same span, and is live or free as the old one was.
  A live one is then forged: the old `Block` works in place of the new one, and freeing or resizing it
  can put `live` wrong for good.
- A block takes its size rounded up to 16, plus its header, and its offset is a multiple of 16. A
  size of 0 is allowed. A report's bytes are the sizes that were asked for.
- A new block's bytes, and those that a resize adds, aren't cleared.
- A resize makes the old `Block` stale, even if it didn't move. So does a hand-over, even to the owner
  that the block already has. For marks, both count as making the block.
- A census or a search that's running when a block is handed over counts it under the owner that it had
  at the start. If the new header then breaks ahead of the cursor, that's listed as well, as it is
  after a resize.
- A census stops at what was the highest header when it started. It may miss one that breaks above
  that, and does miss one that breaks behind its cursor. The next census reports those.
- A resize that doesn't move rewrites the header of a gap just after the block, and so erases it if
  it's broken, even if the block's span stays the same. It leaves a gap just before the block alone.
- Free blocks' headers and newer blocks' headers use up a census's budget too.
- A search's limit outside 0 to 1,000 is the caller's mistake, and panics, as a bad capacity does.
- A mark from another heap with the same id is taken for this heap's, and may be in its future. As a
  second mark, it then finds no block that's newer than the search. As a first mark with no second,
  it's out of order.
- A header that's copied both to another offset and to a heap with another id passes its checksum for
  15 of the other 255 ids, each at one offset that's a multiple of 256 MiB away. An id and an offset take
  36 bits, and the checksum has 32.
- The checksum is against accidents, so a header can also be forged on purpose.
- The stamps last for 2^56 - 2 allocations, resizes and hand-overs, and the next one panics.
