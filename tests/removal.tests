import ./helpers { machine_with, seen, space_with }

test "removing a space frees its private copies, and keeps its shared stores" {
  var (machine, file) = machine_with("aaaabbbb")
  private = space_with(edit machine, file, :private)
  shared = space_with(edit machine, file, :shared)
  machine.store(private, 100, "PPPPPPPP")
  machine.store(shared, 100, "S")
  machine.remove_space(private)
  expect not machine.has_space(private) and machine.has_space(shared)
  machine.remove_space(shared)
  expect machine.mappings_of(file, 0, 99).is_empty()
  expect machine.flush(file).size == 1 and machine.frames_in_use() == 2
}

test "a removed file lasts until its last page is unmapped" {
  var (machine, file) = machine_with("aaaabbbb")
  space = space_with(edit machine, file, :shared)
  machine.store(space, 104, "B")
  machine.remove_file(file)
  machine.unmap(space, 100, 4)
  expect machine.has_file(file) and seen(edit machine, space, 104, 4) == "Bbbb"
  machine.unmap(space, 104, 12)
  expect not machine.has_file(file) and machine.frames_in_use() == 0
  expect machine.create_file() != file
}

test "a file that isn't mapped goes at once" {
  var (machine, file) = machine_with("aaaabbbb")
  machine.remove_file(file)
  expect not machine.has_file(file) and machine.frames_in_use() == 0
}
