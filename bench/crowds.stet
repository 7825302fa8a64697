// Times calls that a crowd of other spaces mustn't slow down. test/crowds.sh runs this.

import filemap { Counts, HeldCopies, Machine, Mapping, Sharing }

const page = 4096
const crowd = 10_000

fn verify(holds: Bool, what: Str) {
  if not holds { panic("not true: {what}") }
}

fn holes_under_idle_children() {
  start = Clock.monotonic()
  size = 1 << 30
  var machine = Machine.new()
  file = machine.create_file()
  machine.truncate(file, size)
  parent = machine.create_space()
  machine.map(Mapping { space: parent, address: 0, size, file, sharing: :shared })
  for _ in 0..crowd { _ = machine.fork(parent) }
  for at in 0..size by page {
    verify(machine.load(parent, at, 1) == [0], "a hole is zeros")
    machine.store(parent, at, "x")
  }

  verify(machine.counts == Counts { filled: 524_288, dropped: 262_144 }, "each page faults twice")
  verify(machine.frames_in_use() == 262_144, "each page takes one of memory")
  verify(Clock.monotonic() - start < 10s, "1 GiB of holes is filled in less than 10 seconds")
}

// What each of a crowd has done with a file. None of it leaves an entry for the holes that are then
// filled.
type Past = nothing | loaded_another_hole | has_a_copy | loaded_and_mapped_again

// Each of these would take half a minute if filling a hole took a step for each of its mappings.
fn holes_under_crowd(past: Past, sharing: Sharing, is_by_write: Bool) {
  start = Clock.monotonic()
  (count, last) = (250_000, 250_000 * 16)
  var machine = Machine.new(16)
  file = machine.create_file()
  machine.truncate(file, last + 1)
  mapping = Mapping {
    space: machine.create_space(),
    address: 0,
    size: last + 1,
    file,
    sharing: :shared,
  }

  reader = machine.create_space()
  machine.map(mapping)
  machine.map(Mapping { ..mapping, space: reader, sharing })
  for i in 0..crowd {
    space = machine.create_space()
    other = Mapping {
      ..mapping,
      space,
      sharing: if past == :has_a_copy { :private } else { sharing },
    }

    machine.map(other)
    match past {
      :nothing => {}
      :loaded_another_hole => _ = machine.load(space, last, 1)
      :has_a_copy => machine.store(space, i * 16, "P")
      :loaded_and_mapped_again => {
        _ = machine.load(space, i * 16, 1)
        machine.unmap(space, 0, other.size)
        machine.map(other)
      }
    }
  }

  dropped = machine.counts.dropped
  for at in 0..last by 16 {
    for space in [mapping.space, reader] {
      verify(machine.load(space, at, 1) == [0], "it's a hole")
    }

    if is_by_write { machine.write(file, at, "x") } else { machine.store(mapping.space, at, "x") }
    verify(machine.load(reader, at, 1) == ['x'], "the reader sees the hole filled")
  }

  verify(machine.counts.dropped == dropped + 2 * count, "each hole drops two entries")
  verify(Clock.monotonic() - start < 10s, "spaces that haven't loaded a hole don't slow filling it")
}

fn shortening_one_huge_copy() {
  size = 100_000
  var machine = Machine.new(2 << 20)
  file = machine.create_file()
  machine.write(file, 0, "a".repeat(size))
  parent = machine.create_space()
  machine.map(Mapping { space: parent, address: 0, size, file, sharing: :private })
  machine.store(parent, 0, "x")
  children = List.filled_by(crowd, _ => machine.fork(parent))

  start = Clock.monotonic()
  for cuts in 1..=1000 {
    machine.truncate(file, size - 64 * cuts)
    verify(Clock.monotonic() - start < 10s, "1,000 shortenings take less than 10 seconds")
  }

  verify(machine.frames_in_use() == 2, "the file and the copy take a page each")
  verify(machine.copies_held(parent) == HeldCopies { jointly: 1 }, "the copy is still joint")
  for space in [parent, children[crowd - 1]] {
    verify(machine.load(space, 0, 1) == ['x'], "the copy keeps its store")
    verify(machine.load(space, 35_999, 2) == ['a', 0], "the copy is cut at the file's end")
  }
}

// The calls that can visit each holder of a copy, or that each holder can make without a copy of
// its own.
type Call = shorten | cut_off | extend | write_and_flush | fork | load | switch | unmap | exit

// Each of these would take 20 seconds if it went over a page's bytes for each holder. There
// are two copies, whose holders take turns, so it's no use to remember only the last one.
fn huge_copies_under_crowd(call: Call) {
  var machine = Machine.new(64 << 20)
  file = machine.create_file()
  machine.write(file, 0, "abcd")
  parents = [machine.create_space(), machine.create_space()]
  for space in parents {
    machine.map(Mapping { space, address: 0, size: 4, file, sharing: :private })
    machine.store(space, 0, "x")
  }

  holders = List.filled_by(crowd, i => machine.fork(parents[i % 2]))
  start = Clock.monotonic()
  match call {
    :shorten => {
      machine.truncate(file, 2)
      for space in holders {
        verify(machine.load(space, 0, 3) == ['x', 'b', 0], "each copy is cut")
      }
    }
    :cut_off => machine.truncate(file, 0)
    :extend => machine.truncate(file, 5)
    :write_and_flush => {
      machine.write(file, 0, "A")
      machine.flush(file)
    }
    :fork => for space in holders { _ = machine.fork(space) }
    :load => for space in holders { _ = machine.load(space, 0, 1) }
    :switch => for space in holders { machine.set_writable(space, 0, 4, false) }
    :unmap => for space in holders { machine.unmap(space, 0, 4) }
    :exit => for space in holders { machine.remove_space(space) }
  }

  verify(Clock.monotonic() - start < 2s, "no holder adds a step that grows with the page size")
}

fn main() {
  holes_under_idle_children()
  for past in Past.all {
    for sharing in Sharing.all {
      for is_by_write in [false, true] { holes_under_crowd(past, sharing, is_by_write) }
    }
  }

  for call in Call.all { huge_copies_under_crowd(call) }
  shortening_one_huge_copy()
}
