// Times calls that a crowd of other spaces mustn't slow down.

import filemap { Counts, HeldCopies, Machine, Mapping, Sharing }
import ./helpers { TimeLimit, mapped_holes, page, verify }

const crowd = 10_000

fn holes_under_idle_children() {
  limit = TimeLimit.new(10s)
  size = 1 << 30
  var (machine, _, parent) = mapped_holes(size, :shared)
  for _ in 0..crowd { _ = machine.fork(parent) }
  for at in 0..size by page {
    verify(machine.load(parent, at, 1) == [0], "a hole is zeros")
    machine.store(parent, at, "x")
  }

  verify(machine.counts == Counts { filled: 524_288, dropped: 262_144 }, "each page faults twice")
  verify(machine.frames_in_use() == 262_144, "each page takes one of memory")
  limit.verify("filling 1 GiB of holes")
}

// What each of a crowd has done with a file. None of it leaves an entry for the holes that are then
// filled.
type Past = nothing | loaded_another_hole | has_a_copy | loaded_and_mapped_again

// Each of these would take half a minute if filling a hole took a step for each of its mappings.
fn holes_under_crowd(past: Past, sharing: Sharing, is_by_write: Bool) {
  limit = TimeLimit.new(10s)
  (count, last) = (250_000, 250_000 * 16)
  var (machine, file, writer) = mapped_holes(last + 1, :shared, page_size: 16)
  reader = machine.create_space()
  mapping = Mapping { space: reader, address: 0, size: last + 1, file, sharing }
  machine.map(mapping)
  for i in 0..crowd {
    space = machine.create_space()
    other = Mapping {
      ..mapping,
      space,
      sharing: if past == :has_a_copy { :private } else { sharing },
    }

    machine.map(other)
    match past {
      :nothing => {}
      :loaded_another_hole => _ = machine.load(space, last, 1)
      :has_a_copy => machine.store(space, i * 16, "P")
      :loaded_and_mapped_again => {
        _ = machine.load(space, i * 16, 1)
        machine.unmap(space, 0, other.size)
        machine.map(other)
      }
    }
  }

  dropped = machine.counts.dropped
  for at in 0..last by 16 {
    for space in [writer, reader] { verify(machine.load(space, at, 1) == [0], "it's a hole") }

    if is_by_write { machine.write(file, at, "x") } else { machine.store(writer, at, "x") }
    verify(machine.load(reader, at, 1) == ['x'], "the reader sees the hole filled")
  }

  verify(machine.counts.dropped == dropped + 2 * count, "each hole drops two entries")
  limit.verify("filling holes that the crowd has no entries for")
}

fn shortening_one_huge_copy() {
  size = 100_000
  var (machine, file, parent) = mapped_holes(size, :private, page_size: 2 << 20)
  machine.write(file, 0, "a".repeat(size))
  machine.store(parent, 0, "x")
  children = List.filled_by(crowd, _ => machine.fork(parent))

  limit = TimeLimit.new(10s)
  for cuts in 1..=1000 {
    machine.truncate(file, size - 64 * cuts)
    limit.verify("shortening the file 1,000 times")
  }

  verify(machine.frames_in_use() == 2, "the file and the copy take a page each")
  verify(machine.copies_held(parent) == HeldCopies { jointly: 1 }, "the copy is still joint")
  for space in [parent, children[crowd - 1]] {
    verify(machine.load(space, 0, 1) == ['x'], "the copy keeps its store")
    verify(machine.load(space, 35_999, 2) == ['a', 0], "the copy is cut at the file's end")
  }
}

// The calls that can visit each holder of a copy, or that each holder can make without a copy of
// its own.
type Call = shorten | cut_off | extend | write_and_flush | fork | load | switch | unmap | exit

// Each of these would take 20 seconds if it went over a page's bytes for each holder. There
// are two copies, whose holders take turns, so it's no use to remember only the last one.
fn huge_copies_under_crowd(call: Call) {
  var machine = Machine.new(64 << 20)
  file = machine.create_file()
  machine.write(file, 0, "abcd")
  parents = [machine.create_space(), machine.create_space()]
  for space in parents {
    machine.map(Mapping { space, address: 0, size: 4, file, sharing: :private })
    machine.store(space, 0, "x")
  }

  holders = List.filled_by(crowd, i => machine.fork(parents[i % 2]))
  limit = TimeLimit.new(2s)
  match call {
    :shorten => {
      machine.truncate(file, 2)
      for space in holders {
        verify(machine.load(space, 0, 3) == ['x', 'b', 0], "each copy is cut")
      }
    }
    :cut_off => machine.truncate(file, 0)
    :extend => machine.truncate(file, 5)
    :write_and_flush => {
      machine.write(file, 0, "A")
      machine.flush(file)
    }
    :fork => for space in holders { _ = machine.fork(space) }
    :load => for space in holders { _ = machine.load(space, 0, 1) }
    :switch => for space in holders { machine.set_writable(space, 0, 4, false) }
    :unmap => for space in holders { machine.unmap(space, 0, 4) }
    :exit => for space in holders { machine.remove_space(space) }
  }

  limit.verify("{call.name} under 10,000 holders of huge copies")
}

fn main() {
  holes_under_idle_children()
  for past in Past.all {
    for sharing in Sharing.all {
      for is_by_write in [false, true] { holes_under_crowd(past, sharing, is_by_write) }
    }
  }

  for call in Call.all { huge_copies_under_crowd(call) }
  shortening_one_huge_copy()
}
