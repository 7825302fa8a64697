# Notes

## Open questions about the spec
None.

## Rules that must always hold
1. A shared mapping and an ordinary read always see the same bytes.
2. What I store in a private mapping never reaches the file, the disk or another mapping.
3. Touching a page wholly beyond the file's end faults, and an access that faults changes nothing.
4. Shortening a file erases what's past its new end from the file, the disk and every mapping, private
   copies included. So if it's then extended, the regained part is zeros however I look at it, except
   for bytes that were put there after the shortening.
5. A flush loses no write. It writes just the dirty pages, in runs that are as long as they can be.
6. Flushing or shortening finds every mapping of the pages concerned, and leaves other entries alone.
7. A child starts out seeing exactly what its parent sees, and after that no space ever sees another's
   private stores.
8. A fork takes no page of memory. A private copy is only duplicated when a store needs it, and is freed
   exactly when its last holder lets go.
9. No store to a read-only page succeeds, whatever was stored there before.
10. Making a range read-only or writable changes no byte that anyone sees, and takes no page of memory.
11. Once a space has dirtied a shared page, storing there again takes no page fault until it's flushed,
    cut off or unmapped. It doesn't matter where the file's end has moved, whether the store runs past
    it, or whether the page was switched there and back.
12. A shared store past the file's end never shows up when the file grows.
13. All of these hold for forked spaces too.

## Other rules that a user would notice
- A private mapping sees the file's changes to a page until it has a copy of that page, which it gets by
  storing to it or from its parent at a fork.
- A shared store past the file's end, but inside its last page, succeeds. Those bytes are dropped, so
  they still load as zero. If all of them are, it dirties nothing and counts nothing.
- Page faults go by address. A space that maps one page of a file twice takes a first store's fault at
  each, and a child takes its own for a shared page that its parent had dirtied.
- A private store past the file's end, but inside its last page, is kept, even if the file then grows.
  Shortening the file to that byte or less erases it.
- Shortening a file cuts private copies to the byte. One that's held jointly is cut for all its holders,
  and what's left is still one copy, held jointly.
- The disk is simulated inside the package. A change of size reaches it at once, and bytes reach it only
  when they're flushed.
- A child's mappings count as made at the fork, in order of address. So where mappings start at the same
  offset, `mappings_of` lists the child's after those that were there before.
- A fork flushes nothing and dirties nothing. Loads, and stores that fault, copy nothing.
- An access may cross pages and mappings. A fault names the first address that can't be touched, and
  a store to a read-only page beyond the end is `read_only`. An access of no bytes never faults.
- A store goes in order of address. So if it reaches one page of a file twice, the later bytes win, and
  a private copy that it makes has what it stored through an earlier shared mapping.
- A store never changes a file's size, and nor does a write of no bytes.
- A mapping's address and offset are multiples of the page size, and its size is rounded up to one.
  Its rounded ends have to fit in an Int. It may go past the file's end, and may be at address 0.
- A mapping that overlaps another is refused. Neighboring mappings are never merged.
- Unmapping lets go of private copies, and doesn't flush. Its address is a multiple of the page size too,
  and its rounded end has to fit in an Int, so a size of the largest Int doesn't mean "everything".
- Making a range read-only or writable takes its address and size as unmapping does, and skips gaps. It
  splits a mapping that's partly in the range, unless that's already as asked.
- In `mappings_of`, a mapping that's made read-only or writable keeps its place. If it's split, its first
  piece does, and the others count as made then.
- Switching adds no page fault to a load or a store, and changes no count. It doesn't spare the first
  store to a page its fault, or the first since a flush or a fork that came while the page was writable.
- A fork or a flush that came while a page was read-only is judged at its next store. That's still free
  if the copy's other holders have let go by then, or the shared page is dirty again.
- A flush doesn't count a read-only page's entry as `protected`.
- Writing a byte dirties its whole page, even if the byte is unchanged. Truncating dirties nothing.
- A run covers whole pages, except that it stops at the file's end.
- `sync` flushes what a range shows through shared mappings, whoever dirtied it, and skips gaps. Its runs
  come file by file, in the order that the range first shows the files, and then in order of offset.
- A Machine holds at most 2^32 pages of memory, and panics beyond that.
