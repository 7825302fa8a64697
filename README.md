# filemap

A Stet package for operating system simulators. It maps simulated files into address spaces, shared
or private, and keeps those mappings in agreement with ordinary reads and writes, even when a file is
shortened underneath them.

Add it with `stet add PATH/TO/filemap sim/filemap`, and then:

```stet
import sim/filemap { Machine, Mapping }

fn main() {
  var machine = Machine.new()  // Pages are 4096 bytes, unless you give another power of two.
  file = machine.create_file()
  machine.write(file, 0, "hello, world")

  space = machine.create_space()
  machine.map(Mapping { space, address: 0x10000, size: 8192, file, sharing: :shared })
  machine.store(space, 0x10000, "HELLO")
  Console.print(machine.read(file, 0, 99).utf8_lossy())  // HELLO, world

  for run in machine.flush(file) {
    Console.print("wrote {run.size} bytes at {run.offset}")  // wrote 12 bytes at 0
  }

  _ = machine.load(space, 0x11000, 1) catch fault {
    Console.print("{fault.kind} at {fault.address.hex(5)}")  // beyond_end at 11000
  }
}
```

The demo adds a private mapping, and shortens the file: `stet build demo/main.stet -o tmp/demo && tmp/demo`.

| A Machine's calls | Like | What they do |
|-|-|-|
| `create_file`, `remove_file`, `has_file`, `file_size` | creat, unlink | A removed file lasts until nothing maps it. |
| `read`, `read_into`, `write`, `truncate` | pread, pwrite, ftruncate | Files are sparse, and can be as long as the largest Int. |
| `create_space`, `remove_space`, `has_space` | a process | Removing a space unmaps all of it. |
| `map`, `unmap` | mmap, munmap | You choose the address. Unmapping can split a mapping. |
| `load`, `load_into`, `store` | memory access | These fail with a `Fault`: `unmapped`, `read_only` or `beyond_end`. |
| `flush`, `flush_range`, `sync` | fsync, msync | These write dirty pages to the simulated disk, and return the contiguous runs. |
| `read_disk` | | Returns what a power cut would leave. |
| `mappings_in`, `mappings_of` | | List a space's mappings, or all those of some of a file's pages. |
| `counts`, `frames_in_use` | | Page faults, entries that were taken back, and memory. |

A bad offset, size or mapping fails with a `Refusal`. The id of something that's gone panics.
NOTES.md has the finer rules, such as what happens in a file's last page. There's no fork, mprotect,
anonymous memory or eviction. All of a file's data stays in memory, and freed pages are reused but
not given back to the host until the Machine is dropped.

## How it works
Each space has a page table that's filled on demand, so an access to a page that it has touched is
one lookup and a copy. Each file has an interval tree of its mappings. A flush uses it to make the
written pages' entries read-only, so that the next store dirties them again, and a truncate uses it
to drop the entries of the lost pages.

These times are from `stet build bench/main.stet -o tmp/bench && tmp/bench`, on one x86-64 core.

| Call | Time |
|-|-|
| Load or store 8 bytes at random in 256 KiB | 6 to 8 ns |
| The same in 1 GiB, where the host's cache misses | 30 to 50 ns |
| Write a new page of 4 KiB | 1 µs |
| Flush or truncate 1 GiB that one space has mapped | 2 ms |
| Map, unmap, or flush or cut off one page, among 100,000 mappings of a file | under 1 µs |

## What's proved
- A load or a store that faults changes nothing, including the caller's buffer. Nor does a write,
  truncate, map or unmap that's refused.
- The interval tree returns exactly those of its intervals that overlap a range, and adding or
  removing one leaves the others alone. That each mapping is put in the tree is only tested.
- A range of a file's pages is translated to exactly the pages of a mapping that show it, and the
  part of a mapping that's cut out for a range shows what it did before.
- Gathering ascending pages into runs loses none, adds none, and leaves no two runs that could be
  joined. Knowing which pages are dirty is only tested.

## What's only tested
Everything else, including the main rules: that shared mappings and reads agree, that private stores
stay private, which accesses fault, that a regained part is zeros, and that a flush loses nothing.
tests/model.tests takes random steps in the package and in a plain byte-by-byte version, and compares
every file, disk and mapping after each one. Other tests check that the tree stays balanced and that
unaffected entries are left alone, and test/large.stet tries large sizes. The package isn't proved
free of panics: indexes and sums that the compiler can't prove are checked at run time.
