# Notes

## Open questions about the spec
- **"Totals by owner and size"** could mean two lists or one table. A report has the table, an owner
  by a size class, and can add it up either way. A size class is a power of two.
- **A live block whose header is broken** has no owner or size that can be trusted. A census lists
  its header as broken, and counts it as unreadable and not under any owner.

## Rules that must always hold
1. A census counts every block that was live at its start exactly once, at the size it had then, and
   counts nothing else.
2. No cursor is ever left pointing inside a merged block.
3. Running a census never changes where an allocation lands.
4. A census never reads more headers in one call than its budget allows, and it always finishes.
5. No two live blocks share a byte, and the heap never changes what I stored in mine.
6. A broken header is reported and never believed, and doesn't stop the rest of the heap or the census.
