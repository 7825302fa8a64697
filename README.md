# filemap

A Stet package for operating system simulators. It maps simulated files into address spaces, shared
or private, and keeps those mappings in agreement with ordinary reads and writes, even when a file is
shortened underneath them.

Add it with `stet add PATH/TO/filemap sim/filemap`, and then:

```stet
import sim/filemap { Machine, Mapping }

fn main() {
  var machine = Machine.new()  // Pages are 4096 bytes, unless you give another power of two.
  file = machine.create_file()
  machine.write(file, 0, "hello, world")

  space = machine.create_space()
  machine.map(Mapping { space, address: 0x10000, size: 8192, file, sharing: :shared })
  machine.store(space, 0x10000, "HELLO")
  Console.print(machine.read(file, 0, 99).utf8_lossy())  // HELLO, world

  for run in machine.flush(file) {
    Console.print("wrote {run.size} bytes at {run.offset}")  // wrote 12 bytes at 0
  }

  _ = machine.load(space, 0x11000, 1) catch fault {
    Console.print("{fault.kind} at {fault.address.hex(5)}")  // beyond_end at 11000
  }
}
```

The demo adds a private mapping, and shortens the file: `stet build demo/main.stet -o tmp/demo &&
tmp/demo`.

| A Machine's calls | Like | What they do |
|-|-|-|
| `create_file`, `remove_file`, `has_file`, `file_size` | creat, unlink | A removed file lasts until nothing maps it. |
| `read`, `read_into`, `write`, `truncate` | pread, pwrite, ftruncate | Files are sparse, and can be as long as the largest Int. |
| `create_space`, `remove_space`, `has_space` | a process | Removing a space unmaps all of it. |
| `fork`, `copies_held` | fork | A child holds its parent's private copies jointly, until either stores to one. |
| `map`, `unmap` | mmap, munmap | You choose the address. Unmapping can split a mapping. |
| `set_writable` | mprotect | Makes a range read-only or writable, and keeps its private copies. This can split a mapping too. |
| `load`, `load_into`, `store` | memory access | These fail with a `Fault`: `unmapped`, `read_only` or `beyond_end`. |
| `flush`, `flush_range`, `sync` | fsync, msync | These write dirty pages to the simulated disk, and return the contiguous runs. |
| `read_disk` | | Returns what a power cut would leave. |
| `mappings_in`, `mappings_of` | | List a space's mappings, or all those of some of a file's pages. |
| `counts`, `frames_in_use` | | Page faults, entries that were taken back, and memory. |

A bad offset, size or mapping fails with a `Refusal`, except that `load` only fails with a `Fault`, so
a negative size for it panics. The id of something that's gone panics too, unless the call is refused
first. Keep each Machine's ids apart: one from another Machine isn't noticed, and may name an unrelated
file or space. `read` and `load` allocate all that they return, so use `read_into` and `load_into` if
a simulated program chooses the size.

The package knows nothing of open files, so a simulator should only remove a file once it's both
unlinked and closed. That matters when you replace a mapping, as MAP_FIXED does, by unmapping it first.
If it was a removed file's only mapping, the file goes, with its bytes, and mapping it again panics.

NOTES.md has the finer rules, such as what happens in a file's last page. There's no anonymous
memory or eviction. All of a file's data stays in memory, and freed pages are reused but
not given back to the host until the Machine is dropped. A Machine also remembers each hole that a
mapping has loaded. That takes up to about 400 bytes for a page, which `frames_in_use` doesn't count.
A Machine holds at most 2^32 pages of memory, and panics beyond that.

## Forking
`fork` returns a new space that has its parent's mappings and sees the same bytes. It copies no page.
`copies_held` counts the private copies that a space holds alone, which removing it would free, and those
that it holds jointly. A file's own pages are in neither number.

```stet
import sim/filemap { Machine, Mapping }

fn main() {
  var machine = Machine.new()
  file = machine.create_file()
  machine.write(file, 0, "hello")
  parent = machine.create_space()
  machine.map(Mapping { space: parent, address: 0, size: 4096, file, sharing: :private })
  machine.store(parent, 0, "j")

  child = machine.fork(parent)
  Console.print("{machine.copies_held(child)}")  // HeldCopies { alone: 0, jointly: 1 }

  machine.store(child, 4, "y")
  Console.print("{machine.copies_held(child)}")  // HeldCopies { alone: 1, jointly: 0 }
  Console.print(machine.load(child, 0, 5).utf8_lossy())   // jelly
  Console.print(machine.load(parent, 0, 5).utf8_lossy())  // jello
}
```

The fork itself changes none of the `counts`. It makes the parent's private copies read-only in both
spaces, and the child starts with entries for just those pages. So page faults are counted like this:

| After a fork | `filled` | `copied` |
|-|-|-|
| Either space loads from one of those copies | 0 | 0 |
| Either stores to one that's still held jointly | 1 | 1 |
| Either first stores to one that it now holds alone | 1 | 0 |
| The child touches any other page | as in a new space | as in a new space |

The parent's other pages fault no more than they would have. The entries that a child starts with
count as `dropped` when it loses them. If a page was made read-only before the fork, see below.

## Making a range read-only or writable
`set_writable` takes a range of one space, as `unmap` does, and skips its gaps. A mapping that's partly
in the range is split, unless it's already as asked, and the pieces are never merged again.

```stet
import sim/filemap { Machine, Mapping }

fn main() {
  var machine = Machine.new()
  file = machine.create_file()
  machine.write(file, 0, "hello")
  space = machine.create_space()
  machine.map(Mapping { space, address: 0, size: 4096, file, sharing: :private })
  machine.store(space, 0, "j")

  machine.set_writable(space, 0, 4096, false)
  machine.store(space, 4, "y") catch fault { Console.print("{fault.kind}") }  // read_only

  machine.set_writable(space, 0, 4096, true)
  machine.store(space, 4, "y")
  Console.print(machine.load(space, 0, 5).utf8_lossy())  // jelly
  Console.print("{machine.counts.filled} page fault")    // 1 page fault
}
```

Switching is free. It changes none of the `counts`, and loads take no more page faults for it. If a page
took stores without a page fault when it was made read-only, then so it does once it's writable again,
with these exceptions:

| While the page was read-only | Its next store |
|-|-|
| A fork shared its private copy, which is still held jointly | faults, and makes a copy |
| It was flushed, and the mapping is shared and the page still clean | faults, and takes a page of memory for the disk's bytes |
| It was cut off the file | is like a first store to it |

Once it's writable, a fork or a flush treats it like any other page.

## How it works
Each space has a page table that's filled on demand, so an access to a page that it has touched is
one lookup and a copy. Each file has an interval tree of its mappings. A flush uses it to make the
written pages' entries read-only, so that the next store dirties them again, and a truncate uses it
to drop the entries of the lost pages. A flush or a truncate may take a step for every mapping of its
pages, even one that has no entry there. A flush does so for each run, so 50,000 runs under 1,000
mappings take about a second. A truncate under 10,000 mappings takes about 0.2 ms.

An index lists the entries that show each hole, so a write or a store that fills one searches no
mappings. It takes a step for each mapping that has an entry for a hole in the same group of 64 pages.

Each private copy has a count of the spaces that hold it. A fork takes a step for each of the parent's
mappings and each entry in its page table, and `copies_held` takes one for each entry. A truncate
erases the end of a copy once, however many spaces hold it.

`set_writable` takes a step for each mapping in its range, and for each entry that it makes read-only.
Such an entry remembers whether it let stores in, and the next store restores it with no page fault.

These times are from `stet build bench/main.stet -o tmp/bench && tmp/bench`, on one x86-64 core.

| Call | Time |
|-|-|
| Load or store 8 bytes at random in 256 KiB | 6 to 8 ns |
| The same in 1 GiB, where the host's cache misses | 30 to 50 ns |
| Write a new page of 4 KiB | 1 µs |
| Flush or truncate 1 GiB that one space has mapped | 2 ms |
| Map, unmap, or flush or cut off one page, among 100,000 mappings of a file | under 1 µs |
| Fork a space with 64 MiB of private copies, and remove the child | 130 µs |
| Make one page read-only and then writable, and store to it | 200 ns |
| The same, switching 64 MiB of private copies | 25 µs |

## What's proved
These hold after any calls, for any page size and any number of mappings, for forked spaces, for ranges
that were made read-only or writable, and for a removed file that's still mapped.

- **Shared mappings and reads agree.** A load through a shared mapping gets the file's bytes, as a
  read does. A write or a shared store changes just the bytes that it names, and dirties just their
  pages. A shared store drops any that are past the file's end.
- **Private stores stay private.** They can be loaded back, and change no file, no disk and no other
  address, in any space. A private mapping shows the file until it has a copy of a page, from a store or
  a fork, and keeps that until it's unmapped or cut off.
- **An access faults exactly when** it touches a page that's unmapped, wholly beyond the file's end, or
  read-only for a store. The fault names the first such address and says why. Nothing changes then,
  including the caller's buffer.
- **Shortening a file erases just what's past its new end,** from the file, the disk and every private
  copy, and extending it changes no byte. So a regained part is zeros, except for what was put there
  after the shortening.
- **A flush loses no write.** The disk then has the file's bytes for the pages that were asked for, and
  is unchanged elsewhere. `sync` asks for just the pages that its range shows through shared
  mappings. The runs from `flush`, `flush_range` and `sync` are just the dirty pages among those, in
  order for each file, and no two could be joined.
- **A child starts out seeing what its parent sees.** It has the same mappings, bytes and faults. A fork
  takes no page of memory, and changes no file, no disk, no count and nothing that another space sees.
- **A switch (`set_writable`) changes only whether its pages can be stored to,** in just that space. It
  splits just the mappings that are partly in its range and not already as asked, and merges none. It
  changes no byte that anyone sees, no private copy, no disk, no dirty page and no count, and takes no
  page of memory.
- **Switching back is free.** Store to a page, make it read-only and then writable, and the same store
  takes no page fault, no copy and no page of memory. That's proved of a store within one page, with no
  other calls in between, unless it's shared and wholly past the file's end.
- **A dirtied page takes no more page faults.** Once a space has dirtied a page through a shared mapping,
  its later stores there count nothing until the page is flushed, cut off or unmapped. It doesn't matter
  where the file's end has moved, whether a store runs past it, or whether the page was switched there
  and back. That's proved of stores that are each within one page.
- **A private copy is only duplicated when a store needs it,** which is when a space stores to that page
  and holds it jointly. Shortening a file doesn't split one. It stays in memory for just as long as some
  space holds it, and `copies_held` gives the exact numbers that a space holds alone and jointly.
- **Flushing or shortening changes only the affected page table entries.** `flush` and `flush_range` make
  just the shared entries of their dirty pages read-only, and a truncate drops or trims just the entries
  that show what's lost. They only search for the mappings of the pages that they write or cut. That
  `sync` leaves other entries alone is only tested.
- **A write or a store never searches a file's mappings,** even to fill a hole.
- **Every mapping is found.** `mappings_of` lists each mapping that shows some of a range, and
  `mappings_in` each of a space's. They list them whole, and list no other. A search of the interval
  tree looks at no more than 1 + 2 × depth × (found + 1) mappings, where depth is the tree's.
- **Mapping and unmapping change only their own pages,** and no byte of a file that still exists. That
  they merge no mappings, and split none but at the ends of an unmapped range, is only tested.
- **A file or a space only goes if it's removed,** and a file is never freed while it's mapped.
- **A call is refused exactly when** its numbers are bad or its mapping overlaps another. The
  `Refusal` gives a true reason, and the call changes nothing.
- **No call loops forever.**

proved.stet has short laws for the first nine, which compare real calls. The exact claims are on each
call, in the terms of meaning.stet, storing.stet and switching.stet, and agreement.stet says what every
Machine keeps true between calls. The proofs rely on the claims of Stet's own maps and lists. The first
`stet prove` of a program that imports the package repeats some of them, which takes about a minute.

## What's checked at run time
The proofs are about calls that return, and the package isn't proved free of panics. An id that's gone,
a negative size for `load`, the limit of 2^32 frames, and the indexes and sums that the compiler can't
prove are checked at run time, and panic.

## What's only tested
- `counts`, apart from what's said above of forks, switches and dirtied pages. That includes how many page
  faults a load or a first store takes, that a shared store wholly past the file's end takes none, and how
  many entries a store or a write drops.
- What a store costs if it crosses pages, and what one costs after a switch back if a fork, a flush or a
  truncate came in between, unless its page is shared and stayed dirty.
- `frames_in_use` after calls other than a fork, a switch or a free store, that none of a file's frames
  is lost, and that a removed file goes when its last mapping does.
- The order of `mappings_in` and `mappings_of`, including where a child's mappings and split ones come,
  and that they list nothing twice.
- If one store changes a file's page through a shared mapping and also makes a private copy of it,
  what the copy has at the changed bytes.
- The order of the files in the runs that `sync` returns.
- That the interval tree stays balanced, and that neither a fork nor a switch is slowed by untouched
  ranges, nor a fork by other spaces. The times above are only measured.
- That idle spaces don't slow the filling of holes, and that a copy's extra holders add no step that grows
  with the page size.

tests/model.tests takes random steps in the package and in a plain byte-by-byte version, and compares
every file, disk, mapping and count after each one. tests/scale.tests has large pages and pages that
many mappings show, tests/extremes.tests looks for panics at the edges of an Int, tests/gone.tests gives
every call a stale id, and tests/large/ tries large sizes in built code, and times switches, forks
and calls under 10,000 spaces.
