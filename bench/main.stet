// Times the package on a file of 1 GiB, on 100,000 mappings, on forks and on switches.

import filemap { Machine, Mapping, SpaceId }
import random

const page = 4096
const gib = 1 << 30
const base = 0x7f00_0000_0000

// `work` returns a checksum, so that the compiler can't drop it.
fn timed<E>(name: Str, count: Int, work: fn() -> Int fails E) fails E {
  start = Clock.monotonic()
  checksum = work()
  each_ns = F64((Clock.monotonic() - start).micros()) * 1000.0 / F64(count)
  Console.print("{name.pad_end(50)}{each_ns.to_fixed(1).pad_start(10)} ns  (checksum {checksum})")
}

fn one_large_file() {
  var machine = Machine.new(), rng = random.new(1)
  file = machine.create_file()
  space = machine.create_space()
  machine.map(Mapping { space, address: base, size: gib, file, sharing: :shared })
  pages = gib / page

  timed("write a new page", pages, () => {
    for at in 0..gib by page { machine.write(file, at, [u8(1); page]) }
    machine.file_size(file)
  })

  timed("first store to a page", pages, () => {
    for at in 0..gib by page { machine.store(space, base + at, [2]) }
    machine.counts.filled
  })

  for (name, span) in [("256 KiB", 1 << 18), ("1 GiB", gib)] {
    addresses = List.filled_by(10_000_000, _ => base + rng.below(span / 8) * 8)
    timed("load 8 bytes at random in {name}", addresses.size, () => {
      var word = [u8(0); 8], total = 0
      for address in addresses {
        machine.load_into(space, address, edit word)
        total += Int(word.load_le64(0) % 256)
      }

      total
    })

    timed("store 8 bytes at random in {name}", addresses.size, () => {
      for address in addresses { machine.store(space, address, u64(address).le_bytes()) }
      machine.counts.filled
    })
  }

  timed("flush, for each page", pages, () => machine.flush(file).size)
  timed("store to a clean page, and flush it", pages, () => {
    for at in 0..gib by page {
      machine.store(space, base + at, [3])
      machine.flush(file)
    }

    machine.counts.protected
  })

  timed("truncate, for each page", pages, () => {
    machine.truncate(file, 0)
    machine.counts.dropped
  })
}

fn many_mappings() {
  count = 100_000
  var machine = Machine.new()
  file = machine.create_file()
  machine.truncate(file, count * page)
  spaces = List.filled_by(100, _ => machine.create_space())

  timed("map, up to 100,000 of one file", count, () => {
    for i in 0..count {
      at = i * page
      machine.map(Mapping {
        space: spaces[i % 100],
        address: base + at,
        size: 4 * page,
        file,
        offset: at,
        sharing: :shared,
      })
    }

    machine.mappings_in(spaces[0]).size
  })

  for i in 0..count { machine.store(spaces[i % 100], base + i * page, [1]) }
  timed("flush one page among them", count, () => {
    for i in 0..count { machine.flush_range(file, i * page, 1) }
    machine.counts.protected
  })

  timed("cut off one page among them", count, () => {
    for i in reverse 0..count { machine.truncate(file, i * page) }
    machine.counts.dropped
  })

  timed("unmap one of them", count, () => {
    for i in 0..count { machine.unmap(spaces[i % 100], base + i * page, 4 * page) }
    machine.mappings_in(spaces[0]).size
  })
}

// A space that has private copies of `size` bytes at `base`.
fn space_with_copies(size: Int) -> (Machine, SpaceId) {
  var machine = Machine.new()
  file = machine.create_file()
  machine.truncate(file, size)
  space = machine.create_space()
  machine.map(Mapping { space, address: base, size, file, sharing: :private })
  for at in 0..size by page { machine.store(space, base + at, [1]) }
  (machine, space)
}

fn forks() {
  var (machine, space) = space_with_copies(64 << 20)
  timed("fork 64 MiB of copies, and remove the child", 1000, () => {
    for _ in 0..1000 { machine.remove_space(machine.fork(space)) }
    machine.counts.dropped
  })
}

fn switches() {
  size = 64 << 20
  var (machine, space) = space_with_copies(size)
  for (name, span, count) in [("64 MiB of copies", size, 1000), ("one page", page, 1_000_000)] {
    timed("switch {name} and back, and store", count, () => {
      for _ in 0..count {
        machine.set_writable(space, base, span, false)
        machine.set_writable(space, base, span, true)
        machine.store(space, base, [2])
      }

      machine.counts.filled
    })
  }
}

fn main() {
  one_large_file()
  many_mappings()
  forks()
  switches()
}
