import filemap { Counts, Fault, FileId, HeldCopies, Machine, Mapping, Sharing, SpaceId }
import ./helpers { contents, machine_with, mapped, on_disk, seen, spans }

// A parent, its child and its grandchild, which hold copies of both of a file's pages.
fn three_generations() -> (Machine, FileId, [SpaceId; 3]) {
  var (machine, file, parent) = mapped("abcdefgh", :private)
  machine.store(parent, 0, "ABCDEFGH")
  child = machine.fork(parent)
  grandchild = machine.fork(child)
  expect machine.frames_in_use() == 4
  (machine, file, [parent, child, grandchild])
}

test "a private copy is only duplicated by a store while it's held jointly" {
  var (machine, file, parent) = mapped("abcdefgh", :private)
  machine.store(parent, 0, "X")
  expect machine.frames_in_use() == 3
  child = machine.fork(parent)
  expect seen(edit machine, child, 0, 8) == "Xbcdefgh" and machine.frames_in_use() == 3
  for space in [parent, child] {
    expect machine.copies_held(space) == HeldCopies { jointly: 1 }
  }

  machine.store(child, 1, "Y")
  expect machine.frames_in_use() == 4 and machine.counts.copied == 2
  for space in [parent, child] { expect machine.copies_held(space) == HeldCopies { alone: 1 } }
  machine.store(parent, 2, "Z")
  expect machine.frames_in_use() == 4 and machine.counts.copied == 2
  expect contents(machine, file) == "abcdefgh"

  machine.write(file, 0, "12345678")
  expect seen(edit machine, parent, 0, 8) == "XbZd5678"
  expect seen(edit machine, child, 0, 8) == "XYcd5678"
}

test "after a fork, the first store to a copy is one page fault in each space" {
  var (machine, _, parent) = mapped("abcdefgh", :private)
  machine.store(parent, 0, "X")
  child = machine.fork(parent)
  (first, second) = each((parent, child), (child, parent))
  expect seen(edit machine, first, 0, 4) == "Xbcd"
  expect machine.counts == Counts { filled: 1, copied: 1 }

  for at in 1..3 { machine.store(first, at, "1") }
  expect machine.counts == Counts { filled: 2, copied: 2 }
  expect seen(edit machine, second, 0, 4) == "Xbcd"
  for at in 2..4 { machine.store(second, at, "2") }
  expect machine.counts == Counts { filled: 3, copied: 2 }
  expect seen(edit machine, first, 0, 4) == "X11d" and seen(edit machine, second, 0, 4) == "Xb22"
}

test "shared mappings stay shared, and a fork flushes nothing" {
  var (machine, file, parent) = mapped("abcdefgh", :shared)
  machine.store(parent, 0, "1")
  child = machine.fork(parent)
  expect on_disk(machine, file) == "abcdefgh"

  machine.store(child, 1, "2")
  expect seen(edit machine, parent, 0, 8) == "12cdefgh"
  expect spans(machine.flush(file)) == [(0, 4)]
  machine.store(child, 2, "3")
  machine.remove_space(child)
  expect spans(machine.flush(file)) == [(0, 4)]
  expect on_disk(machine, file) == "123defgh" and machine.counts.copied == 0
}

test "shortening a file cuts a joint copy for all its holders" {
  var (machine, file, spaces) = three_generations()
  machine.truncate(file, 2)
  expect machine.frames_in_use() == 2
  for space in spaces {
    expect machine.load(space, 4, 1) fails Fault { address: 4, kind: :beyond_end }
  }

  machine.truncate(file, 8)
  for space in spaces {
    expect seen(edit machine, space, 0, 8) == "AB......"
    expect machine.copies_held(space) == HeldCopies { jointly: 1 }
  }
}

test "a copy and a removed file last until their last holder lets go" {
  var (machine, file, [parent, child, grandchild]) = three_generations()
  machine.remove_file(file)
  machine.remove_space(parent)
  machine.unmap(child, 4, 4)
  expect machine.frames_in_use() == 4
  expect machine.copies_held(grandchild) == HeldCopies { alone: 1, jointly: 1 }

  machine.remove_space(grandchild)
  expect machine.copies_held(child) == HeldCopies { alone: 1 }
  expect machine.frames_in_use() == 3 and seen(edit machine, child, 0, 4) == "ABCD"

  machine.remove_space(child)
  expect not machine.has_file(file) and machine.frames_in_use() == 0
}

test "a store across joint copies duplicates each of them, unless it faults" {
  var (machine, _, [parent, child, grandchild]) = three_generations()
  expect machine.store(child, 6, "123") fails Fault { address: 8, kind: :unmapped }
  expect machine.frames_in_use() == 4

  machine.store(child, 3, "12")
  expect machine.frames_in_use() == 6 and machine.counts.copied == 4
  expect seen(edit machine, child, 0, 8) == "ABC12FGH"
  expect machine.copies_held(child) == HeldCopies { alone: 2 }
  for space in [parent, grandchild] {
    expect seen(edit machine, space, 0, 8) == "ABCDEFGH"
    expect machine.copies_held(space) == HeldCopies { jointly: 2 }
  }
}

test "a file's own pages aren't among the copies that a space holds" {
  var (machine, file, parent) = mapped("abcdefgh", :shared)
  machine.truncate(file, 12)
  machine.map(Mapping { space: parent, address: 8, size: 12, file, sharing: :private })
  machine.store(parent, 0, "X")
  expect seen(edit machine, parent, 0, 20) == "XbcdefghXbcdefgh...."
  child = machine.fork(parent)
  for space in [parent, child] { expect machine.copies_held(space) == HeldCopies {} }
}

test "a child has its parent's gaps and faults" {
  var (machine, file) = machine_with("abcdefgh")
  parent = machine.create_space()
  private = Mapping { space: parent, address: 0, size: 12, file, sharing: :private }
  shared = Mapping { ..private, address: 12, size: 4, sharing: :shared, is_writable: false }
  machine.map(private)
  machine.map(shared)
  machine.unmap(parent, 4, 4)
  child = machine.fork(parent)
  expect machine.mappings_in(child) == [
    Mapping { ..private, space: child, size: 4 },
    Mapping { ..private, space: child, address: 8, size: 4, offset: 8 },
    Mapping { ..shared, space: child },
  ]

  expect machine.load(child, 4, 1) fails Fault { address: 4, kind: :unmapped }
  expect machine.load(child, 8, 1) fails Fault { address: 8, kind: :beyond_end }
  expect machine.store(child, 12, "!") fails Fault { address: 12, kind: :read_only }
  machine.unmap(child, 0, 4)
  expect seen(edit machine, parent, 0, 4) == "abcd"
}

test "a child's mappings count as made at the fork, in order of address" {
  var (machine, file) = machine_with("abcd")
  (parent, other) = (machine.create_space(), machine.create_space())
  for (space, address) in [(parent, 8), (parent, 0), (other, 4)] {
    machine.map(Mapping { space, address, size: 4, file, sharing: :shared })
  }

  child = machine.fork(parent)
  expect machine.mappings_of(file, 0, 1).map(mapping => (mapping.space, mapping.address))
    == [(parent, 8), (parent, 0), (other, 4), (child, 0), (child, 8)]
}

test "a child has what its parent stored past the file's end" {
  var (machine, file, parent) = mapped("ab", :private)
  machine.store(parent, 3, "X")
  child = machine.fork(parent)
  machine.truncate(file, 4)
  for space in [parent, child] { expect seen(edit machine, space, 0, 4) == "ab.X" }
  expect contents(machine, file) == "ab.."

  machine.truncate(file, 3)
  machine.truncate(file, 4)
  for space in [parent, child] { expect seen(edit machine, space, 0, 4) == "ab.." }
}

test "a child that touches nothing still costs its parent a page fault, but no copy" {
  var (machine, _, parent) = mapped("abcdefgh", :private)
  machine.store(parent, 0, "X")
  expect seen(edit machine, parent, 4, 1) == "e"
  machine.remove_space(machine.fork(parent))
  expect machine.counts == Counts { filled: 2, copied: 1, dropped: 1 }

  machine.store(parent, 1, "Y")
  expect machine.counts == Counts { filled: 3, copied: 1, dropped: 1 }
  expect machine.copies_held(parent) == HeldCopies { alone: 1 }
  expect seen(edit machine, parent, 0, 8) == "XYcdefgh" and machine.frames_in_use() == 3
}
