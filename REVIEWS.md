# Reviews

## 2027-01-07, at 6db50ae
I found two bugs, both about cost. I found no wrong byte, wrong `Fault` or lost write.

### Bugs
**1. A shared store that runs past the file's end takes a page fault every time, even straight after a
switch back.**
- Input: pages are 4 bytes, and the file holds "abcdefghij" and is flushed. A space maps 12 bytes of it
  at 0, shared. It stores "A" at 8 and "B" at 9, so `counts.filled` is 1. It makes 4 bytes at 8 read-only
  and then writable, and stores "WXYZ" at 8. Then it makes that store 1,000 more times.
- Right answer: `filled` stays 1. The page took stores without a page fault when it was made read-only,
  so the ticket says that "the next store goes straight in". None of the exceptions in README.md or
  NOTES.md applies. The page stays dirty and mapped, so the repeats need no fault either.
- What it did: `filled` was 2 after the first "WXYZ", and 1,002 after the repeats. The same bytes as two
  stores, "WX" at 8 and "YZ" at 10, took no fault in 1,000 rounds. The bytes were right.
- It needs no switch: with the file "ab", 1,000 stores of "WXYZ" at 0 counted 1,000 faults. So a
  simulator overcharges a program that keeps storing a word across its file's end. The plain version
  in tests/ counts these faults too.

**2. Filling holes that were loaded first takes minutes when many idle spaces map the file.**
- Input: pages are 4096 bytes. A space maps all of a sparse file of 4 GiB, shared, and forks 10,000
  times. The children touch nothing. For each page, the parent loads one byte and then stores one, as a
  server does that adds to counters in shared memory.
- Right answer: a few seconds. Only the parent has any entries. It takes 2.5 s with no children, and
  0.3 s with the children but without the loads. README.md gives 1 µs for a new page, and only warns
  that a flush takes a step for every mapping.
- What it did: it took 110 s in an optimized build, with the right counts. For 1 GiB, it took 0.09 s with
  no children, 0.3 s with 100, 1.9 s with 1,000 and 27 s with 10,000.

### For the owner to decide
README.md or NOTES.md names each of these gaps, and each did just what they say.
- **The next store after a switch back isn't always free,** though the ticket makes no exception. It cost
  a fault and a page of memory after a fork, a flush or a truncate while the page was read-only, which is
  the open question in NOTES.md. It also cost a fault when the fork or the flush came once the page was
  writable again, even though the child was gone, or the page was dirty again, by the time of the store.
- **Another Machine's id can change the wrong file, with no warning.** With one file in each of `a` and
  `b`, `b.write(a_file, 0, "oops")` wrote to `b`'s file. A Machine and its snapshot also give out equal
  ids for the different files that they create afterwards.
- **A simulated program's size for `load` can end the simulator.** A size of -1 panicked, and 2^55 in a
  huge sparse mapping ran out of memory. `load_into` avoids both.
- **Holes that were loaded keep host memory after they're unmapped.** A million scattered ones took
  400 MB, while `frames_in_use` was 0.

### What I tried
- README.md's three examples, in a new project after `stet add`. They print what it says.
- 4.3 million random calls in built code, against a new byte-by-byte model in Python, with pages of 1 to
  16 bytes, ranges of up to 400 pages, the top of an Int, forks, switches, removed files and snapshots.
  Bytes, disks, faults, refusals, runs, mappings, copies and `frames_in_use` all agreed. Storing again
  after a switch there and back was free across several pages too, unless it ran past the file's end.
- 200,000 pages at strides of 1 to 2^38 pages, each stored to, switched, synced, unmapped and cut off
  (about 1 s), 5 million generations of forks (2.5 s), a file of 5 GiB in pages of 1 GiB, and a flush of
  50,000 runs under 1,000 mappings (0.4 s).
