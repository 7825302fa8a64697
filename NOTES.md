# Notes

## Open questions about the spec
None.

## Rules that must always hold
These hold for every space, forked or not.

1. A shared mapping and an ordinary read always see the same bytes.
2. A private store never reaches the file, the disk or another mapping. A child starts out seeing
   exactly what its parent sees, and after that neither sees the other's private stores.
3. Touching a page wholly beyond the file's end faults, and so does any store to a read-only page. An
   access that faults changes nothing.
4. Shortening a file erases what's past its new end from the file, the disk and every mapping, private
   copies included. So if it's then extended, the regained part is zeros however I look at it, except
   for bytes that were put there after the shortening.
5. A shared store past the file's end, but inside its last page, succeeds and drops those bytes. They
   load as zeros, even once the file has grown.
6. A flush loses no write. It writes just the dirty pages, in runs that are as long as they can be.
7. Flushing or shortening finds every mapping of the pages concerned, and leaves other entries alone.
8. A fork takes no page of memory. A private copy is only made or duplicated when a store needs it, and
   is freed exactly when its last holder lets go.
9. Making a range read-only or writable changes no byte that anyone sees and no count, and takes no page
   of memory.
10. Once a space has dirtied a shared page, storing there again takes no page fault until it's flushed,
    cut off or unmapped. It doesn't matter where the file's end has moved, whether the store runs past
    it, or whether the page was switched there and back.

## Other rules that a user would notice

### Loads and stores
- An access may cross pages and mappings, and one of no bytes never faults. A store to a read-only page
  beyond the file's end faults as `read_only`.
- A store goes in order of address. So if it reaches one page of a file twice, the later bytes win, and
  a private copy that it makes has what it stored through an earlier shared mapping.
- A private store past the file's end, but inside its last page, is kept, even if the file then grows.
  Shortening the file to that byte or less erases it.

### Files and flushing
- Only a truncate, or a write of at least one byte, changes a file's size. The new size reaches the disk
  at once, without a flush.
- A page is dirtied just when a write or a shared store puts a byte of the file in it, even if that byte
  is unchanged.
- Shortening a file cuts a joint copy for all its holders, and what's left is still one copy, held jointly.
- A run covers whole pages, except that it stops at the file's end.
- `sync` flushes a page whoever dirtied it. Its runs come file by file, in the order that the range
  first shows the files, and then in order of offset.

### Mappings
- The address for `map`, `unmap` or `set_writable` has to be a multiple of the page size, and so does a
  mapping's offset. The size is rounded up to one. The rounded ends have to fit in an Int, so a size of
  the largest Int doesn't mean "everything".
- A mapping may go past the file's end, and may be at address 0. Neighboring mappings are never merged.
- `unmap`, `set_writable` and `sync` skip the gaps in their range.
- `mappings_of` lists mappings by offset, and those at one offset in the order that they were made. A
  child's count as made at the fork, in order of address, and every piece that an unmap leaves counts as
  made then. A mapping that's switched keeps its place. If that splits it, its first piece does, and the
  others count as made then.

### Counts
- Page faults go by address. A space that maps one page of a file twice takes a first store's fault at
  each, and a child takes its own for a shared page that its parent had dirtied.
- A fork changes no count. The child starts with entries for just its parent's private copies, and they
  count as `dropped` when it loses them. Loading those copies is free in both spaces. Each space's next
  store to one is a page fault, which only counts as `copied` if it's still held jointly. The child's
  other pages fault as a new space's would.
- A shared store whose bytes are all dropped counts nothing.
- Switching adds no page fault to a load or a store. It doesn't spare the first store to a page its
  fault, or the first since the page was cut off, or since a flush or a fork that came while it was
  writable.
- A fork or a flush that came while a page was read-only is judged at its next store. That's still free
  if the copy's other holders have let go by then, or the shared page is dirty again. Otherwise it's a
  page fault, and takes a page of memory. Such a flush doesn't count the page's entry as `protected`.
