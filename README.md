# filemap

This is a Stet package for people who build operating system simulators. It gives simulated programs
files that they can treat as memory. You map a file into any number of address spaces, and the package
keeps those mappings in agreement with ordinary reads and writes, even when the file is shortened
underneath them.

## Mapping a file
Add the package to your project with `stet add PATH/TO/filemap sim/filemap`. A `Machine` holds all the
files, the address spaces and the disk of one simulated computer.

```stet
import sim/filemap { Machine, Mapping }

fn main() {
  var machine = Machine.new()  // Pages are 4096 bytes, unless you give another power of two.
  file = machine.create_file()
  machine.write(file, 0, "hello, world")

  space = machine.create_space()
  machine.map(Mapping { space, address: 0x10000, size: 4096, file, sharing: :shared })
  machine.map(Mapping { space, address: 0x20000, size: 4096, file, sharing: :private })
  machine.store(space, 0x10000, "HELLO")
  machine.store(space, 0x20000, "J")
  Console.print(machine.read(file, 0, 99).utf8_lossy())         // HELLO, world
  Console.print(machine.load(space, 0x20000, 12).utf8_lossy())  // JELLO, world

  for run in machine.flush(file) {
    Console.print("wrote {run.size} bytes at {run.offset}")  // wrote 12 bytes at 0
  }

  machine.truncate(file, 0)
  _ = machine.load(space, 0x10000, 1) catch fault {
    Console.print("{fault.kind} at {fault.address.hex(5)}")  // beyond_end at 10000
  }
}
```

A store to a shared mapping changes the file. A store to a private one gives that space its own *copy*
of the page, and until then it sees the file's changes there. A page of the file that has been changed
is *dirty* until a flush writes it to the disk, and the flush returns the contiguous *runs* that it
wrote. For a longer example, run `stet run demo/main.stet`.

| A Machine's calls | Like | What they do |
|-|-|-|
| `create_file`, `remove_file`, `has_file`, `file_size` | creat, unlink | A removed file lasts until nothing maps it. |
| `read`, `read_into`, `write`, `truncate` | pread, pwrite, ftruncate | A file can be as long as the largest Int. A page that was never written is a *hole*, which reads as zeros and takes no page of memory. |
| `create_space`, `remove_space`, `has_space` | a process | Removing a space unmaps all of it. |
| `map`, `unmap` | mmap, munmap | You choose the address. Unmapping can split a mapping. It lets go of private copies, and doesn't flush. |
| `load`, `load_into`, `store` | memory access | These reach a file's bytes by their addresses in a space. |
| `flush`, `flush_range`, `sync` | fsync, msync | These flush a file, a range of it, or what a range of addresses shows through shared mappings. |
| `read_disk` | | This returns what a power cut would leave. |
| `fork`, `copies_held` | fork | A child holds its parent's copies jointly, until either stores to one. `copies_held` counts those that a space holds alone and jointly. |
| `set_writable` | mprotect | This *switches* a range to read-only or writable, and keeps its copies. It splits a mapping that's partly in the range, unless that's already as asked. |
| `mappings_in`, `mappings_of` | | These list a space's mappings, or all those that show part of a file. |

## When a call fails
A load or a store fails with a `Fault`, which a simulator would deliver as a signal. It names the first
address that can't be touched, and says whether that's `unmapped`, `read_only` or `beyond_end`. Other
calls fail with a `Refusal` if an offset or a size is bad, or if a mapping overlaps another.

Take care over these:
- The id of something that's gone panics, unless the call is refused first. An id from another Machine
  isn't noticed, and may name an unrelated file or space. That includes an id that's made after a
  Machine is copied, if you give it to the other copy.
- `read` and `load` allocate all that they return, and a negative size for `load` panics. Use
  `read_into` and `load_into` if a simulated program chooses the size.
- The package knows nothing of open files, so only remove a file once it's both unlinked and closed.
  That matters when you replace a mapping, as MAP_FIXED does, by unmapping it first. If it was a removed
  file's only mapping, the file goes, with its bytes, and mapping it again panics.

## Charging for page faults and memory
Each space has a page table, which gets an *entry* for a page when the space first touches it. Making
an entry, or opening one for stores, is a *page fault*. That isn't a `Fault`: the package serves it,
and the access succeeds. `machine.counts` has four totals that a simulator can charge for.

| Count | What it counts |
|-|-|
| `filled` | Page faults that were served. |
| `copied` | Those of them that made a private copy. |
| `protected` | Shared entries that a flush closed to stores, so that the next store dirties the page again. |
| `dropped` | Entries that were removed by an unmap, by shortening a file or by filling a hole. |

`frames_in_use` gives the pages of memory in use. A dirty page takes a second one for any bytes that the
disk still has. NOTES.md has the finer rules, such as what a store costs after a fork or a switch, and
what happens in a file's last page.

## Limits and speed
There's no anonymous memory or eviction. All of a file's data stays in memory, and freed pages are reused
but not given back to the host until the Machine is dropped. A Machine holds at most 2^32 pages of memory,
and panics beyond that. It also remembers each hole that a mapping has loaded, which takes up to about
400 bytes that `frames_in_use` doesn't count.

A truncate, or each run of a flush, may take a step for every mapping of its pages, even an idle one. So
50,000 runs under 1,000 mappings take about a second. Filling a hole takes a step for each mapping that
has loaded a hole in the same group of 64 pages. These times are from
`stet build bench/main.stet -o tmp/bench && tmp/bench`, on one x86-64 core.

| Call | Time |
|-|-|
| Load or store 8 bytes at random in 256 KiB | 4 to 8 ns |
| The same in 1 GiB, where the host's cache misses | 20 to 90 ns |
| Flush or truncate 1 GiB that one space has mapped | 2 ms |
| Map, unmap, or flush or cut off one page, among 100,000 mappings of a file | under 1 µs |
| Fork a space with 64 MiB of private copies, and remove the child | 140 µs |

## What's proved
These hold after any calls, for any page size and any number of mappings and spaces.

- **Shared mappings and reads agree.** A write or a shared store changes just the bytes that it names,
  and dirties just their pages. A shared store drops any that are past the file's end.
- **Private stores stay private.** They can be loaded back, and change no file, no disk and no other
  address, in any space.
- **An access faults exactly when** it touches a page that's unmapped, wholly beyond the file's end, or
  read-only for a store. A call is refused exactly when its numbers are bad or its mapping overlaps
  another. Either failure gives a true reason, and changes nothing.
- **Shortening a file erases just what's past its new end,** from the file, the disk and every private
  copy. So a regained part is zeros, except for what was put there after the shortening.
- **A flush loses no write.** The disk then has the file's bytes for the pages that were asked for, and
  is unchanged elsewhere. The runs are just the dirty pages among those, and no two could be joined.
- **`flush`, `flush_range` and `truncate` change only the affected entries.** They only search for the
  mappings of the pages that they write or cut, and a write or a store searches for none.
- **A child starts out seeing what its parent sees.** A fork takes no page of memory. A copy is only
  duplicated by a store while it's held jointly, and lasts just as long as some space holds it.
- **A switch changes only whether its pages can be stored to.** If a store is repeated straight after a
  switch there and back, it costs nothing. That's proved of a store within one page, unless it's shared
  and wholly past the file's end.
- **A shared page that a space has dirtied takes no more page faults at that address** until it's
  flushed, cut off or unmapped. That's proved of stores that are each within one page.
- **Mapping and unmapping change only their own pages,** and the two listings give just the right mappings.
- **A file or a space only goes if it's removed,** and a file is never freed while it's mapped.
- **No call loops forever.**

proved.stet states the main rules as short laws that compare real calls, and the exact claims are on
each call. The proofs rely on the claims of Stet's own maps and lists. The first `stet prove` of a
program that imports the package repeats some of them, which takes about a minute.

The proofs are about calls that return, and the package isn't proved free of panics. Besides the panics
above, the indexes and sums that the compiler can't prove are checked at run time.

## What's only tested
- The exact `counts` and `frames_in_use` are only tested, apart from what's said above. So is that a
  removed file goes with its last mapping, and that none of a file's memory is lost.
- The order of the two listings is only tested, as is that they list nothing twice, and that mapping and
  unmapping merge no mappings and split none needlessly.
- For `sync`, the order of the files in its runs is only tested, as is that it leaves other entries alone.
- One store can change a file's page through a shared mapping and also make a private copy of it. What
  the copy has at the changed bytes is only tested.
- A search for a file's mappings has a proved bound, but that their interval tree stays balanced is only
  tested. So is the speed of forks, switches and calls under many spaces. The times above are only measured.

`stet test` runs the tests. One of them takes random steps in the package and in a plain byte-by-byte
version, and compares every file, disk, mapping and count after each. With `--scripts`, it also runs the
large and timed tests.
