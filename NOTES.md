# Notes

## Open questions about the spec
- **What does a shared store do past the file's end, but inside its last page?** The spec only makes
  whole pages fault. Here the store succeeds and those bytes are dropped, so they still load as zero.
  Linux keeps them for a while, but then a mapping holds bytes that no read can see.
- **Does shortening a file cut into private copies?** Here it does, to the byte, so that the regained
  part is zeros in every view. Linux drops whole pages, but leaves the copy of the new last page alone.
- **Where are dirty pages written back to?** Here, to a simulated disk inside the package. A change of
  size reaches that disk at once, and bytes reach it only when they're flushed.

## Rules that must always hold
1. A shared mapping and an ordinary read always see the same bytes.
2. What I store in a private mapping never reaches the file, the disk or another mapping.
3. Touching a page wholly beyond the file's end faults, and an access that faults changes nothing.
4. A file that's shortened and then extended shows zeros in the regained part, however I look at it.
5. A flush loses no write. It writes just the dirty pages, in runs that are as long as they can be.
6. Flushing or shortening finds every mapping of the pages concerned, and leaves other entries alone.
