import filemap { Fault, FileId, HeldCopies, Machine, Mapping, Sharing, SpaceId }
import ./helpers { contents, machine_with, on_disk, seen, spans }

// A clean file of three pages, and a space that maps `size` bytes of it at address 0.
fn mapped(
  sharing: Sharing,
  is_writable: Bool = true,
  size: Int = 12,
) -> (Machine, FileId, SpaceId) {
  var (machine, file) = machine_with("abcdefghijkl")
  space = machine.create_space()
  machine.map(Mapping { space, address: 0, size, file, sharing, is_writable })
  (machine, file, space)
}

// Each mapping's address and size, and whether it's writable.
fn layout(machine: Machine, space: SpaceId) -> List<(Int, Int, Bool)> {
  machine.mappings_in(space).map(mapping => (mapping.address, mapping.size, mapping.is_writable))
}

test "a loader patches a page, and makes it read-only" {
  var (machine, file, space) = mapped(:private)
  machine.store(space, 4, "XY")
  machine.set_writable(space, 4, 4, false)
  expect machine.mappings_in(space) == [0, 4, 8].map(at => {
    Mapping {
      space,
      address: at,
      size: 4,
      file,
      offset: at,
      sharing: :private,
      is_writable: at != 4,
    }
  })

  expect machine.store(space, 3, "12") fails Fault { address: 4, kind: :read_only }
  expect machine.store(space, 4, "1") fails Fault { address: 4, kind: :read_only }
  expect seen(edit machine, space, 0, 12) == "abcdXYghijkl"
  expect machine.copies_held(space) == HeldCopies { alone: 1 }
  expect contents(machine, file) == "abcdefghijkl"
}

test "a mapping that was first read-only can be made writable" {
  var (machine, file, space) = mapped(:shared, is_writable: false)
  expect seen(edit machine, space, 0, 4) == "abcd"
  machine.set_writable(space, 0, 1, true)
  expect layout(machine, space) == [(0, 4, true), (4, 8, false)]
  machine.store(space, 3, "Z")
  expect contents(machine, file) == "abcZefghijkl"
  expect machine.store(space, 4, "Z") fails Fault { address: 4, kind: :read_only }
}

test "sealing a shared file flushes nothing, and the mapping still follows the file" {
  var (machine, file, space) = mapped(:shared)
  machine.store(space, 0, "1")
  machine.set_writable(space, 0, 12, false)
  expect machine.store(space, 0, "2") fails Fault { address: 0, kind: :read_only }
  expect on_disk(machine, file) == "abcdefghijkl"
  expect spans(machine.flush(file)) == [(0, 4)] and machine.counts.protected == 0
  machine.write(file, 4, "3")
  expect seen(edit machine, space, 0, 12) == "1bcd3fghijkl"
}

test "only that space changes, and a later child gets the mappings as they are" {
  var (machine, _, parent) = mapped(:private)
  earlier = machine.fork(parent)
  machine.set_writable(parent, 0, 12, false)
  later = machine.fork(parent)
  machine.store(earlier, 0, "1")
  for space in [parent, later] {
    expect machine.store(space, 0, "1") fails Fault { address: 0, kind: :read_only }
  }
}

test "gaps are skipped, and pages beyond the file's end are switched too" {
  var (machine, _, space) = mapped(:private, is_writable: false, size: 16)
  machine.unmap(space, 4, 4)
  machine.set_writable(space, 0, 100, true)
  expect layout(machine, space) == [(0, 4, true), (8, 8, true)]
  expect machine.store(space, 4, "1") fails Fault { address: 4, kind: :unmapped }
  machine.store(space, 8, "1")
  expect machine.store(space, 12, "1") fails Fault { address: 12, kind: :beyond_end }
}

test "a bad range, an empty one and one that's already as asked change nothing" {
  var (machine, _, space) = mapped(each(Sharing.all))
  expect machine.set_writable(space, 2, 4, false) fails :misaligned
  for (address, size) in [(-4, 8), (0, -1), (0, Int.max_value())] {
    expect machine.set_writable(space, address, size, false) fails :out_of_range
  }

  machine.set_writable(space, 4, 0, false)
  machine.set_writable(space, 4, 4, true)
  expect layout(machine, space) == [(0, 12, true)]
}

test "a switched mapping keeps its place among those that start at the same offset" {
  var (machine, file, parent) = mapped(:shared)
  child = machine.fork(parent)
  machine.set_writable(parent, each(0, 4), each(4, 12), false)
  expect machine.mappings_of(file, 0, 1).map(mapping => mapping.space) == [parent, child]
}

test "a removed file lasts while its only mapping is split and switched" {
  var (machine, file, space) = mapped(:shared)
  machine.remove_file(file)
  machine.set_writable(space, each(0, 4), each(4, 12), false)
  expect seen(edit machine, space, 0, 12) == "abcdefghijkl"
  machine.unmap(space, 0, 12)
  expect not machine.has_file(file) and machine.frames_in_use() == 0
}
