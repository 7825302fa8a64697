import filemap { Fault, Sharing }
import ./helpers { contents, machine_with, on_disk, seen, space_with, spans }

test "removing a space frees its private copies, and keeps its shared stores" {
  var (machine, file) = machine_with("aaaabbbb")
  private = space_with(edit machine, file, :private)
  shared = space_with(edit machine, file, :shared)
  machine.store(private, 100, "PPPPPPPP")
  machine.store(shared, 100, "S")
  machine.remove_space(private)
  expect not machine.has_space(private) and machine.has_space(shared)
  machine.remove_space(shared)
  expect machine.mappings_of(file, 0, 99).is_empty()
  expect machine.flush(file).size == 1 and machine.frames_in_use() == 2
}

test "a removed file lasts until its last page is unmapped" {
  var (machine, file) = machine_with("aaaabbbb")
  space = space_with(edit machine, file, :shared)
  machine.store(space, 104, "B")
  machine.remove_file(file)
  machine.unmap(space, 100, 4)
  expect machine.has_file(file) and seen(edit machine, space, 104, 4) == "Bbbb"
  machine.unmap(space, 104, 12)
  expect not machine.has_file(file) and machine.frames_in_use() == 0
  expect machine.create_file() != file
}

test "a removed file that's still mapped can be shortened under its mappings" {
  var (machine, file) = machine_with("aaaabbbb")
  space = space_with(edit machine, file, each(Sharing.all))
  machine.store(space, 100, "AAAABBBB")
  machine.remove_file(file)
  machine.truncate(file, 2)
  expect machine.load(space, 104, 1) fails Fault { address: 104, kind: :beyond_end }
  machine.truncate(file, 8)
  expect seen(edit machine, space, 100, 8) == "AA......"
}

test "a removed file that's still mapped can be written and flushed" {
  var (machine, file) = machine_with("aaaabbbb")
  space = space_with(edit machine, file, :shared)
  machine.remove_file(file)
  machine.write(file, 0, "A")
  expect spans(machine.flush(file)) == [(0, 4)]
  machine.store(space, 104, "B")
  expect spans(machine.sync(space, 100, 8)) == [(4, 4)]
  machine.store(space, 105, "C")
  expect spans(machine.flush_range(file, 4, 1)) == [(4, 4)]
  expect contents(machine, file) == "AaaaBCbb" and on_disk(machine, file) == "AaaaBCbb"
}

test "a file that isn't mapped goes at once" {
  var (machine, file) = machine_with("aaaabbbb")
  machine.remove_file(file)
  expect not machine.has_file(file) and machine.frames_in_use() == 0
}
