// A simulator that keeps a stale id has to be told, however little its call asks for.

import filemap { FileId, Machine, Mapping, Sharing, SpaceId }
import sim
import tasks
import ./helpers { machine_with, seen, space_with }

type FileCall =
  | remove_file
  | file_size
  | read
  | read_into
  | read_disk
  | write
  | truncate
  | flush
  | flush_range
  | map
  | mappings_of

type SpaceCall =
  | fork
  | copies_held
  | remove_space
  | map
  | unmap
  | set_writable
  | sync
  | mappings_in
  | load
  | load_into
  | store

fn call_on_file(take machine: Machine, call: FileCall, file: FileId, size: Size) {
  var bytes = List.filled(size, u8(1))
  space = machine.create_space()
  match call {
    :remove_file => machine.remove_file(file)
    :file_size => _ = machine.file_size(file)
    :read => _ = machine.read(file, 0, size)
    :read_into => _ = machine.read_into(file, 0, edit bytes)
    :read_disk => _ = machine.read_disk(file, 0, size)
    :write => machine.write(file, 0, bytes)
    :truncate => machine.truncate(file, size)
    :flush => _ = machine.flush(file)
    :flush_range => _ = machine.flush_range(file, 0, size)
    :map => machine.map(Mapping { space, address: 0, size: size + 1, file, sharing: :shared })
    :mappings_of => _ = machine.mappings_of(file, 0, size)
  }
}

// `address` is only for an access, since the other calls would refuse a wild one.
fn call_on_space(take machine: Machine, call: SpaceCall, space: SpaceId, address: Int, size: Size) {
  var bytes = List.filled(size, u8(1))
  file = machine.create_file()
  match call {
    :fork => _ = machine.fork(space)
    :copies_held => _ = machine.copies_held(space)
    :remove_space => machine.remove_space(space)
    :map => machine.map(Mapping { space, address: 0, size: size + 1, file, sharing: :shared })
    :unmap => machine.unmap(space, 0, size)
    :set_writable => machine.set_writable(space, 0, size, false)
    :sync => _ = machine.sync(space, 0, size)
    :mappings_in => _ = machine.mappings_in(space)
    :load => _ = machine.load(space, address, size)
    :load_into => machine.load_into(space, address, edit bytes)
    :store => machine.store(space, address, bytes)
  }
}

test "every call panics if its file is gone" {
  var (machine, file) = machine_with("aaaa")
  machine.remove_file(file)
  (call, size) = (each(FileCall.all), each(0, 1, 9))
  sim.allow_panics(1)
  expect tasks.isolated(() => call_on_file(machine, call, file, size)) fails tasks.StopReport { .. }
}

test "replacing a file's only mapping keeps its bytes, but panics if the file was removed" {
  var (machine, file) = machine_with("aaaa")
  space = space_with(edit machine, file, each(Sharing.all))
  machine.unmap(space, 100, 16)
  machine.map(Mapping { space, address: 100, size: 16, file, sharing: each(Sharing.all) })
  expect seen(edit machine, space, 100, 4) == "aaaa"

  machine.remove_file(file)
  machine.unmap(space, 100, 16)
  expect not machine.has_file(file) and machine.frames_in_use() == 0
  sim.allow_panics(1)
  expect tasks.isolated(() => call_on_file(machine, :map, file, 16)) fails tasks.StopReport { .. }
}

test "every call panics if its space is gone" {
  var (machine, file) = machine_with("aaaa")
  space = space_with(edit machine, file, :shared)
  machine.remove_space(space)
  (call, address, size) = (each(SpaceCall.all), each(-1, 100), each(0, 1, 9))
  sim.allow_panics(1)
  expect tasks.isolated(
    () => call_on_space(machine, call, space, address, size)
  ) fails tasks.StopReport { .. }
}
