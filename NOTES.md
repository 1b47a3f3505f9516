# Notes

## Open questions about the spec
- **"Totals by owner and size"** could mean two lists or one table. A report has the table, an owner
  by a size class, and can add it up either way. A size class is a power of two.
- **A live block whose header is broken** has no owner or size that can be trusted. A census lists
  its header as broken, and counts it as unreadable and not under any owner. It can't be freed,
  resized or read by its `Block`, so it keeps its place for good, and every later census reports it.
  Should there be a call that frees it? That would need each block's size kept outside the heap.
- **Should an old header that's put back be noticed?** It passes if the block there now has the same
  span and is live or free as the old one was, as when a driver writes back a stale copy of memory.
  The old `Block` then works in place of the new one. Freeing or resizing it can put `live` wrong for
  good, even below zero. Noticing it would need each block's stamp kept outside the heap.

## Rules that must always hold
1. A census counts every block that was live at its start exactly once, at the size it had then, and
   counts nothing else.
2. No cursor is ever left pointing inside a merged block.
3. Running a census changes neither where an allocation lands nor what's counted as erased.
4. A census never reads more headers in one call than its budget allows, and it always finishes.
5. No two live blocks share a byte, and the heap never changes what I stored in mine.
6. A broken header is reported, is never believed, and doesn't stop the rest of the heap or the census.
   One that broke before a census started, and that I haven't repaired, is either in its
   `broken_headers` or counted in its `erased_count`, and never both.
7. A `Block` that was freed or resized never names another block, however old the heap is.
8. Each running census adds at most four header reads to a call, and asks for memory only to list a
   broken header.
9. A heap never acts on a block or cursor from a heap with a different id.
10. Counting erased headers adds at most three header reads to a call, and asks for no memory.

## Other rules
- A block takes its size rounded up to 16, plus its header, and its offset is a multiple of 16. A
  size of 0 is allowed. A report's bytes are the sizes that were asked for.
- A new block's bytes, and those that a resize adds, aren't cleared.
- A resize makes the old `Block` stale, even if it didn't move.
- A census stops at what was the highest header when it started. It may miss one that breaks above
  that, and does miss one that breaks behind its cursor. The next census reports those.
- A resize that doesn't move rewrites the header of a gap just after the block, and so erases it if
  it's broken, even if the block's span stays the same. It leaves a gap just before the block alone.
- Free blocks' headers and newer blocks' headers use up a census's budget too.
- The checksum is against accidents, so a header that's made on purpose can pass it.
- The stamps last for 2^56 - 2 allocations and resizes, and the next one panics.
