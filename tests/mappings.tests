import filemap { Mapping }
import ./helpers { machine_with, mapped, space_with }

// Each mapping's address, size and offset.
fn extents(mappings: [Mapping]) -> List<(Int, Int, Int)> {
  mappings.map(each => (each.address, each.size, each.offset))
}

test "a mapping's size is rounded up to whole pages" {
  var (machine, file) = machine_with("abc")
  space = machine.create_space()
  mapping = Mapping {
    space,
    address: 8,
    size: 5,
    file,
    offset: 4,
    sharing: :private,
    is_writable: false,
  }

  machine.map(mapping)
  expect machine.mappings_in(space) == [Mapping { ..mapping, size: 8 }]
}

test "a bad mapping is refused" {
  var (machine, file) = machine_with("abc")
  space = space_with(edit machine, file, :shared)
  good = Mapping { space, address: 96, size: 4, file, sharing: :shared }
  expect machine.map(Mapping { ..good, size: each(5, 99) }) fails :overlap
  expect machine.map(Mapping { ..good, address: 112 }) fails :overlap
  expect machine.map(Mapping { ..good, size: 0 }) fails :empty
  expect machine.map(Mapping { ..good, address: 1 }) fails :misaligned
  expect machine.map(Mapping { ..good, offset: 1 }) fails :misaligned
  expect machine.map(Mapping { ..good, address: -4 }) fails :out_of_range
  expect machine.map(Mapping { ..good, size: -4 }) fails :out_of_range
  expect machine.map(Mapping { ..good, offset: Int.max_value() - 3, size: 1 }) fails :out_of_range
  expect machine.unmap(space, 101, 4) fails :misaligned
  expect extents(machine.mappings_in(space)) == [(100, 16, 0)]

  machine.map(good)
  machine.map(Mapping { ..good, address: 116 })
}

test "unmapping splits and trims mappings, and each part keeps its place in the file" {
  var (machine, file) = machine_with("abc")
  space = space_with(edit machine, file, :shared)
  machine.unmap(space, 104, 0)
  expect extents(machine.mappings_in(space)) == [(100, 16, 0)]
  machine.unmap(space, 104, 1)
  expect extents(machine.mappings_in(space)) == [(100, 4, 0), (108, 8, 8)]
  expect machine.mappings_of(file, 4, 4).is_empty()
  machine.unmap(space, 0, 112)
  expect extents(machine.mappings_in(space)) == [(112, 4, 12)]
  expect machine.mappings_of(file, 0, 99) == machine.mappings_in(space)
}

test "every mapping of a file's page is found, in any space" {
  var (machine, file) = machine_with("abc")
  first = space_with(edit machine, file, :shared)
  second = space_with(edit machine, file, :private)
  _ = space_with(edit machine, machine.create_file(), :shared)
  machine.map(Mapping { space: first, address: 0, size: 8, file, offset: 12, sharing: :shared })
  expect machine.mappings_of(file, 15, 1).map(each => each.space) == [first, second, first]
  expect extents(machine.mappings_of(file, 16, 1)) == [(0, 8, 12)]
}

test "a switch leaves a split mapping's first piece in its place, and an unmap doesn't" {
  var (machine, file, first) = mapped("abcdefgh", :shared)
  second = machine.create_space()
  for at in [0, 4] {
    machine.map(Mapping { space: second, address: at, size: 4, file, offset: at, sharing: :shared })
  }

  var switched = copy machine
  switched.set_writable(first, 4, 4, false)
  expect switched.mappings_of(file, 0, 8).map(each => (each.space, each.address))
    == [(first, 0), (second, 0), (second, 4), (first, 4)]

  machine.unmap(first, 4, 4)
  expect machine.mappings_of(file, 0, 8).map(each => (each.space, each.address))
    == [(second, 0), (first, 0), (second, 4)]
}
