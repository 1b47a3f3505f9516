# Notes

## Rules that must always hold
A search is a census, so each rule about a census holds for a search too.

1. A census counts every block that was live at its start exactly once, at the size it had then, and
   counts nothing else.
2. No cursor is ever left pointing inside a merged block.
3. Running a census changes neither where an allocation lands nor what's counted as erased.
4. A census never reads more headers in one call than its budget allows, and it always finishes.
5. No two live blocks share a byte, and the heap never changes what I stored in mine.
6. A broken header is reported, is never believed, and doesn't stop the rest of the heap or the census.
   One that broke before a census started, and that I haven't repaired, is either in its
   `broken_headers` or counted in its `erased_count`, and never both.
7. A `Block` never names another block, however old the heap is, even once it's freed, resized or handed
   over. That includes one that a search lists.
8. A heap never acts on a block, cursor or mark from a heap with a different id, and never believes a
   header that such a heap wrote at that offset.
9. Each running census adds at most four header reads to a call, and counting erased headers adds at
   most three. A search reads no more than a plain census would. A census asks for its memory when it
   starts, needs no more for a fuller heap, and after that asks only to list a broken header. Counting
   erased headers asks for none.
10. A search counts each survivor whose header it can read exactly once, lists just the oldest of them
    in order, and counts and lists nothing else, whatever the budgets and whatever I allocate, resize,
    hand over or free meanwhile.
11. Taking a mark changes nothing, reads no header and asks for no memory. Marks never expire.
12. A hand-over rewrites only the block's own header. It moves no block, copies no bytes, needs no free
    room, and doesn't change where a later allocation lands. It fails just as a free would, and then
    changes nothing.
13. Counting the censuses changes nothing, and canceling them all changes no block, mark or count of
    erased headers. Neither reads a header or fails. A canceled cursor never names a later census.

Rules 1, 7 and 10 assume that no header is *forged,* which means changed into another that passes every
check. So do rule 5, for the bytes that a resize moves, and rule 9, for a census's memory. A forged
header doesn't count as broken, so rule 6 says nothing of it. The rest hold whatever is written to the
heap.

## Other rules
- A block takes its size rounded up to 16, plus its header, and its offset is a multiple of 16. A
  size of 0 is allowed. A report's bytes are the sizes that were asked for.
- A new block's bytes, and those that a resize adds, aren't cleared.
- The stamps last for 2^56 - 2 allocations, resizes and hand-overs, and the next one panics.
- Free blocks' headers and newer blocks' headers use up a census's budget too.
- A census stops at what was the highest header when it started. It may miss one that breaks above
  that, and does miss one that breaks behind its cursor. The next census reports those.
- If a block is resized or handed over during a census, and its new header then breaks ahead of the
  cursor, the census both counts the block and lists that header.
- A live block whose header is broken stays unreadable and keeps its place, since nothing shows that a
  `Block` is its own. It can't be freed, resized or read, and every census lists its header.
- A resize that doesn't move rewrites the header of a gap just after the block, and so erases it if
  it's broken, even if the block's span stays the same. It leaves a gap just before the block alone.
- The checksum is against accidents, so a header can be forged on purpose. An old header that's put
  back passes too, if the block there now has the same span, and is live or free as the old one was,
  since keeping every stamp twice costs too much memory. A live one is then forged: the old `Block`
  works in place of the new one, and freeing or resizing it can put `live` wrong for good.
- A header that's copied both to another offset and to a heap with another id passes its checksum for
  15 of the other 255 ids, each at one offset that's a multiple of 256 MiB away. An id and an offset take
  36 bits, and the checksum has 32.
- A mark from another heap with the same id may be in this heap's future. As a second mark, it then
  finds no block that's newer than the search. As a first mark with no second, it's out of order.
