// Runs built code at sizes that the other tests don't reach: 256 MiB of data, 50,000 mappings, and
// the largest file and mapping that an Int allows.

import filemap { Fault, Machine, Mapping, Run }
import ./helpers { TimeLimit, mapped_holes, page, verify }

fn much_data() {
  size = 256 << 20
  var (machine, file, space) = mapped_holes(size, :shared)
  machine.map(Mapping { space, address: size, size, file, sharing: :private })

  bytes = List.filled_by(size, i => u8(1 + i % 251))
  machine.store(space, 0, bytes)
  for at in 0..size by 64 * page { machine.store(space, size + at, [0]) }
  verify(machine.read(file, 0, size) == bytes, "the file has the shared store alone")
  verify(machine.flush(file) == [Run { file, offset: 0, size }], "it's flushed as one run")
  verify(machine.read_disk(file, 0, size) == bytes, "the disk has it")

  machine.truncate(file, 1)
  machine.truncate(file, size)
  verify(machine.load(space, size, size).all(byte => byte == 0), "the regained part is zeros")
  verify(machine.frames_in_use() == 2, "only the first page and its private copy are left")
}

fn many_mappings() {
  count = 50_000
  var machine = Machine.new(64)
  file = machine.create_file()
  machine.truncate(file, count * 64)
  spaces = List.filled_by(count, _ => machine.create_space())
  for i, space in spaces {
    machine.map(Mapping { space, address: 0, size: 64, file, offset: i * 64, sharing: :shared })
    machine.store(space, 0, [1])
  }

  for i in reverse 0..count {
    machine.flush_range(file, i * 64, 1)
    machine.truncate(file, i * 64)
    verify(machine.counts.protected == count - i, "a flush protects one entry")
    verify(machine.counts.dropped == count - i, "a truncate drops one entry")
  }
}

fn largest_range(page_size: Int) {
  size = Int.max_value().round_down(page_size)
  var machine = Machine.new(page_size)
  file = machine.create_file()
  machine.truncate(file, Int.max_value())
  space = machine.create_space()
  machine.map(Mapping { space, address: 0, size, file, sharing: :shared })
  machine.store(space, 0, "a")
  machine.store(space, size - 1, "z")
  verify(machine.read(file, size - 1, 1) == ['z'], "the last mapped byte is in the file")

  var fault: Fault? = none
  machine.store(space, size - 1, "no") catch e { fault = e }
  verify(fault == Fault { address: size, kind: :unmapped }, "a store past the top faults")
  verify(machine.sync(space, 0, Int.max_value()).size == 2, "both ends are flushed")

  machine.set_writable(space, 0, size, false)
  machine.store(space, size - 1, "!") catch e { fault = e }
  verify(fault == Fault { address: size - 1, kind: :read_only }, "the top can be made read-only")

  child = machine.fork(space)
  machine.remove_file(file)
  machine.remove_space(space)
  verify(machine.load(child, size - 1, 1) == ['z'], "a child has the whole mapping")
  machine.remove_space(child)
  verify(machine.frames_in_use() == 0, "all memory is freed")
}

fn huge_switches() {
  limit = TimeLimit.new(10s)
  size = 1 << 40
  var (machine, file, space) = mapped_holes(size, :private)
  machine.store(space, 0, "a")
  machine.store(space, size - 1, "z")
  for _ in 0..10_000 {
    machine.set_writable(space, 0, size, false)
    machine.set_writable(space, 0, size, true)
  }

  limit.verify("switching 1 TiB 10,000 times")
  mapping = Mapping { space, address: 0, size, file, sharing: :private }
  verify(machine.mappings_in(space) == [mapping], "it's still one mapping")
  verify(machine.load(space, 0, 1) + machine.load(space, size - 1, 1) == ['a', 'z'], "it has both")
}

// This would take minutes if a call took a step for each mapping or entry outside its range.
fn many_switches() {
  limit = TimeLimit.new(30s)
  count = 100_000
  var (machine, _, space) = mapped_holes(count * 64, :private, page_size: 64)
  machine.store(space, 0, List.filled(count * 64, u8(1)))
  counts = machine.counts
  for i in 0..count { machine.set_writable(space, i * 64, 64, false) }
  machine.set_writable(space, 0, count * 64, true)
  machine.store(space, 0, List.filled(count * 64, u8(2)))
  verify(machine.mappings_in(space).size == count, "the pieces aren't merged")
  verify(machine.counts == counts, "every page is stored to for free")
  limit.verify("switching 100,000 pages one by one")
}

fn main() {
  much_data()
  many_mappings()
  huge_switches()
  many_switches()
  for page_size in [1, page, 2 << 20] { largest_range(page_size) }
}
