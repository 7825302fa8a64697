// Forks a large space many times, and a small one into many children.

import filemap { HeldCopies, Machine, Mapping }
import ./helpers { TimeLimit, mapped_holes, page, verify }

fn busy_server() {
  limit = TimeLimit.new(10s)
  (size, sparse_size) = (64 << 20, 1 << 40)
  var (machine, file, parent) = mapped_holes(size, :private)
  machine.write(file, 0, List.filled(size, u8(1)))
  machine.flush(file)
  sparse = machine.create_file()
  machine.truncate(sparse, sparse_size)
  machine.map(Mapping {
    space: parent,
    address: size,
    size: sparse_size,
    file: sparse,
    sharing: :private,
  })

  bytes = List.filled_by(size, i => u8(1 + i % 251))
  machine.store(parent, 0, bytes)

  (frames, copied) = (machine.frames_in_use(), machine.counts.copied)
  for i in 0..1000 {
    child = machine.fork(parent)
    verify(machine.frames_in_use() == frames, "a fork takes no memory")
    machine.store(child, i * 16 * page + i, [0])
    verify(machine.frames_in_use() == frames + 1, "a store copies one page")
    held = HeldCopies { alone: 1, jointly: size / page - 1 }
    verify(machine.copies_held(child) == held, "the child holds just that page alone")
    machine.remove_space(child)
  }

  verify(machine.frames_in_use() == frames, "the children's copies are freed")
  verify(machine.counts.copied == copied + 1000, "each child made one copy")
  verify(machine.load(parent, 0, size) == bytes, "the parent's bytes are unchanged")
  limit.verify("forking 1,000 times")
}

// This would take minutes if a call took a step for each space that holds a copy.
fn many_children() {
  limit = TimeLimit.new(10s)
  var (machine, _, parent) = mapped_holes(64, :private, page_size: 64)
  machine.store(parent, 0, "P")
  children = List.filled_by(200_000, _ => machine.fork(parent))
  verify(machine.frames_in_use() == 1, "they all hold one copy")
  for child in children {
    verify(machine.copies_held(child) == HeldCopies { jointly: 1 }, "each holds it jointly")
    machine.store(child, 0, "C")
    machine.remove_space(child)
  }

  verify(machine.copies_held(parent) == HeldCopies { alone: 1 }, "the parent is its last holder")
  limit.verify("forking and removing 200,000 children")
}

fn main() {
  busy_server()
  many_children()
}
