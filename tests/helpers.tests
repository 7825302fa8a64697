import filemap { FileId, Machine }

// A machine with pages of four bytes, and a file that holds `contents`.
pub fn machine_with(contents: Str) -> (Machine, FileId) {
  var machine = Machine.new(4)
  file = machine.create_file()
  machine.write(file, 0, contents)
  (machine, file)
}

// Shows each zero as a dot.
pub fn shown(bytes: [u8]) -> Text { bytes.replace([0], ".").utf8_lossy() }

pub fn contents(machine: Machine, file: FileId) -> Text {
  shown(machine.read(file, 0, Int.max_value()))
}
