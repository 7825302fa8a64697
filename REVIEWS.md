# Reviews

## 2027-01-07, at 6db50ae
I found two bugs, both about cost. I found no wrong byte, wrong `Fault` or lost write.

### Bugs
**1. A shared store that runs past the file's end takes a page fault every time, even straight after a
switch back.**
- Input: pages are 4 bytes, and the file holds "abcdefghij" and is flushed. A space maps 12 bytes of it
  at 0, shared. It stores "A" at 8 and "B" at 9, so `counts.filled` is 1. It makes 4 bytes at 8 read-only
  and then writable, and stores "WXYZ" at 8. Then it makes that store 1,000 more times.
- Right answer: `filled` stays 1. The page took stores without a page fault when it was made read-only,
  so the ticket says that "the next store goes straight in". None of the exceptions in README.md or
  NOTES.md applies. The page stays dirty and mapped, so the repeats need no fault either.
- What it did: `filled` was 2 after the first "WXYZ", and 1,002 after the repeats. The same bytes as two
  stores, "WX" at 8 and "YZ" at 10, took no fault in 1,000 rounds. The bytes were right.
- It needs no switch: with the file "ab", 1,000 stores of "WXYZ" at 0 counted 1,000 faults. So a
  simulator overcharges a program that keeps storing a word across its file's end. The plain version
  in tests/ counts these faults too.

**2. Filling holes that were loaded first takes minutes when many idle spaces map the file.**
- Input: pages are 4096 bytes. A space maps all of a sparse file of 4 GiB, shared, and forks 10,000
  times. The children touch nothing. For each page, the parent loads one byte and then stores one, as a
  server does that adds to counters in shared memory.
- Right answer: a few seconds. Only the parent has any entries. It takes 2.5 s with no children, and
  0.3 s with the children but without the loads. README.md gives 1 µs for a new page, and only warns
  that a flush takes a step for every mapping.
- What it did: it took 110 s in an optimized build, with the right counts. For 1 GiB, it took 0.09 s with
  no children, 0.3 s with 100, 1.9 s with 1,000 and 27 s with 10,000.

### For the owner to decide
README.md or NOTES.md names each of these gaps, and each did just what they say.
- **The next store after a switch back isn't always free,** though the ticket makes no exception. It cost
  a fault and a page of memory after a fork, a flush or a truncate while the page was read-only, which is
  the open question in NOTES.md. It also cost a fault when the fork or the flush came once the page was
  writable again, even though the child was gone, or the page was dirty again, by the time of the store.
- **Another Machine's id can change the wrong file, with no warning.** With one file in each of `a` and
  `b`, `b.write(a_file, 0, "oops")` wrote to `b`'s file. A Machine and its snapshot also give out equal
  ids for the different files that they create afterwards.
- **A simulated program's size for `load` can end the simulator.** A size of -1 panicked, and 2^55 in a
  huge sparse mapping ran out of memory. `load_into` avoids both.
- **Holes that were loaded keep host memory after they're unmapped.** A million scattered ones took
  400 MB, while `frames_in_use` was 0.

### What I tried
- README.md's three examples, in a new project after `stet add`. They print what it says.
- 4.3 million random calls in built code, against a new byte-by-byte model in Python, with pages of 1 to
  16 bytes, ranges of up to 400 pages, the top of an Int, forks, switches, removed files and snapshots.
  Bytes, disks, faults, refusals, runs, mappings, copies and `frames_in_use` all agreed. Storing again
  after a switch there and back was free across several pages too, unless it ran past the file's end.
- 200,000 pages at strides of 1 to 2^38 pages, each stored to, switched, synced, unmapped and cut off
  (about 1 s), 5 million generations of forks (2.5 s), a file of 5 GiB in pages of 1 GiB, and a flush of
  50,000 runs under 1,000 mappings (0.4 s).

## 2027-01-07, at 5a6627b
This review looked where the one above didn't. I found two more bugs, both about cost, and no wrong byte,
wrong `Fault` or lost write. The code hasn't changed, so the two bugs above are still open.

### Bugs
**1. Each time a file grows within its last page, a shared page that's mapped and dirty faults again.**
- Input: pages are 4096 bytes. A space maps 1 MiB of an empty file, shared, and appends to it as a log
  does. For each record of 8 bytes, it extends the file by 8 with `truncate`, and then stores the record.
  No store runs past the file's end, so this isn't bug 1 above.
- Right answer: `counts.filled` is 256, one for each page. Nothing flushes, forks, shortens or switches,
  and neither README.md nor NOTES.md says that growing a file costs a page fault.
- What it did: `filled` was 131,072, so a simulator would charge 512 times too much. It was 256 when the
  file grew a page at a time. Growing by `write` does it too: 512 faults for 512 records in one page.
- It also breaks "Switching adds no page fault to a load or a store", in NOTES.md. Pages are 4 bytes, and
  a space maps the file "a" at 0, shared. Store "A" at 0, extend the file to 2, make the page read-only and
  then writable, store "A" at 0, extend it to 3, store "B" at 1, and store "C" at 2. The last store
  faults, and without the switch it doesn't. The total is 2 either way.
- The plain version in tests/ counts these faults too.

**2. With huge pages, shortening a file takes minutes if many spaces hold one copy of its last page.**
- Input: pages are 2 MiB, and a file has 100,000 bytes. A space maps it privately, stores one byte, and
  forks 10,000 times. The file is then shortened by 64 bytes, 1,000 times.
- Right answer: under a second. There's one copy to cut, and `frames_in_use` is 2 throughout. It takes
  0.07 s with no children, and a truncate under 10,000 mappings with no entries takes 0.2 ms.
- What it did: it took 239 s in an optimized build, 25 s with 1,000 children and 2.4 s with 100. With pages
  of 1 GiB and 2,000 children, a single truncate took 95 s.

### For the owner to decide
- **A regained part isn't always zeros in a private mapping,** though SPEC.md makes no exception. Rule 4 in
  NOTES.md allows this. Pages are 4 bytes, and "abcd" is shortened to 1. A private mapping stores "XY"
  at 2, and the file is extended to 4. The mapping loads "a", a zero and "XY". A read has three zeros.
- **Replacing a removed file's only mapping ends the simulator.** The comment on `map` says to unmap
  first, to do what MAP_FIXED does. That frees the file, with its bytes, and so mapping it again panics.
  README.md does say that a removed file lasts until nothing maps it. A simulator whose program still has
  the file open has to put off `remove_file` until it's closed.
- **Idle mappings slow each truncate, as they do each run of a flush.** README.md only warns of the flush.
  Cutting a sparse file of 1 GiB a page at a time took 45 s under 10,000 idle children, and 0.01 s with
  none. A flush of 50,000 runs under 10,000 private mappings took 4 s. No entry was affected in either.

### What I tried
- 32 million random calls on two Machines, only one of which was ever switched, with loads, stores, writes,
  truncates, forks, exits, flushes and syncs between the switches. Bytes, runs, `copied`, `dropped` and
  `frames_in_use` agreed, and the switched one never took more faults. That missed the case in bug 1,
  which I found by reading.
- Every call that takes an id, but for the `has_` ones, with a stale id and nothing to do, in an optimized
  build and after a new file and space had been made. Each panicked.
- A mapping switched into 2 million pieces, and then stored to, forked, synced, cut off and unmapped (about
  1 s each), and 500,000 removed files that one space maps, syncs and drops (1 s).
- 10 million rounds of creating, mapping and removing a file and a space, in which host memory didn't grow.
  A space that once had 2 million scattered copies was no slower afterwards.
- `stet prove` and `stet release` of a program that imports the package, and the demo, which all work.
  The benchmark's times were within a factor of 2 of README.md's, but for a new page, which took 3 µs.
