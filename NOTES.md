# Notes

## Open questions about the spec
- **What does a shared store do past the file's end, but inside its last page?** The spec only makes
  whole pages fault. Here the store succeeds and those bytes are dropped, so they still load as zero.
  Linux keeps them for a while, but then a mapping holds bytes that no read can see.
- **Does shortening a file cut into private copies?** Here it does, to the byte, so that the regained
  part is zeros in every view. Linux drops whole pages, but leaves the copy of the new last page alone.
- **Is a private store past the file's end kept when the file grows?** With pages of 4 bytes: write
  "abcd", map it privately, shorten it to 2, store "X" at byte 3 and extend it to 4. Here that mapping
  shows the X, and the file doesn't. So its regained part isn't all zeros. The alternative
  is to drop such a store, as a shared one is dropped.
- **Where are dirty pages written back to?** Here, to a simulated disk inside the package. A change of
  size reaches that disk at once, and bytes reach it only when they're flushed.

## Rules that must always hold
1. A shared mapping and an ordinary read always see the same bytes.
2. What I store in a private mapping never reaches the file, the disk or another mapping.
3. Touching a page wholly beyond the file's end faults, and an access that faults changes nothing.
4. Shortening a file erases what's past its new end from the file, the disk and every mapping, private
   copies included. So if it's then extended, the regained part is zeros however I look at it, except
   for bytes that were put there after the shortening.
5. A flush loses no write. It writes just the dirty pages, in runs that are as long as they can be.
6. Flushing or shortening finds every mapping of the pages concerned, and leaves other entries alone.

## Other rules that a user would notice
- A private mapping sees the file's changes to a page until it first stores to that page.
- A private store past the file's end, but inside its last page, is kept, even if the file then grows.
  Shortening the file to that byte or less erases it.
- An access may cross pages and mappings. A fault names the first address that can't be touched, and
  a store to a read-only page beyond the end is `read_only`. An access of no bytes never faults.
- A store goes in order of address. So if it reaches one page of a file twice, the later bytes win, and
  a private copy that it makes has what it stored through an earlier shared mapping.
- A store never changes a file's size, and nor does a write of no bytes.
- A mapping's address and offset are multiples of the page size, and its size is rounded up to one.
  Its rounded ends have to fit in an Int. It may go past the file's end, and may be at address 0.
- A mapping that overlaps another is refused. Neighboring mappings are never merged.
- Unmapping loses private copies, and doesn't flush. Its address is a multiple of the page size too, and
  its rounded end has to fit in an Int, so a size of the largest Int doesn't mean "everything".
- Writing a byte dirties its whole page, even if the byte is unchanged. Truncating dirties nothing.
- A run covers whole pages, except that it stops at the file's end.
- `sync` flushes what a range shows through shared mappings, whoever dirtied it, and skips gaps. Its runs
  come file by file, in the order that the range first shows the files, and then in order of offset.
- A Machine holds at most 2^32 pages of memory, and panics beyond that.
