import filemap { FileId, Machine, Mapping, Run, Sharing, SpaceId }

// A machine with pages of four bytes, and a clean file that holds `contents`.
pub fn machine_with(contents: Str) -> (Machine, FileId) {
  var machine = Machine.new(4)
  file = machine.create_file()
  machine.write(file, 0, contents)
  machine.flush(file)
  (machine, file)
}

// Like `machine_with`, with a space that maps the file at address 0. The mapping is as long as the
// file, unless it's given a size.
pub fn mapped(
  contents: Str,
  sharing: Sharing,
  size: Int? = none,
  is_writable: Bool = true,
) -> (Machine, FileId, SpaceId) {
  var (machine, file) = machine_with(contents)
  space = machine.create_space()
  machine.map(Mapping {
    space,
    address: 0,
    size: size else contents.size,
    file,
    sharing,
    is_writable,
  })

  (machine, file, space)
}

// Makes an address space that has the file's first four pages at address 100.
pub fn space_with(edit machine: Machine, file: FileId, sharing: Sharing) -> SpaceId {
  space = machine.create_space()
  machine.map(Mapping { space, address: 100, size: 16, file, sharing })
  space
}

// Shows each zero as a dot.
pub fn shown(bytes: [u8]) -> Text { bytes.replace([0], ".").utf8_lossy() }

pub fn contents(machine: Machine, file: FileId) -> Text {
  shown(machine.read(file, 0, Int.max_value()))
}

// What a space sees at an address.
pub fn seen(edit machine: Machine, space: SpaceId, address: Int, size: Int) -> Text {
  shown(machine.load(space, address, size))
}

pub fn on_disk(machine: Machine, file: FileId) -> Text {
  shown(machine.read_disk(file, 0, Int.max_value()))
}

// Each run's offset and size.
pub fn spans(runs: [Run]) -> List<(Int, Int)> { runs.map(run => (run.offset, run.size)) }
