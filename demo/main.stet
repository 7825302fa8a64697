// Two processes map one file, one of them privately, and then the file is shortened under them.

import filemap { Machine, Mapping, SpaceId }

const address = 0x1000

// Prints what a process sees, with a dot for each zero.
fn show(edit machine: Machine, name: Str, space: SpaceId) {
  bytes = machine.load(space, address, 24) catch fault {
    Console.print("  {name}: {fault}")
    return
  }

  Console.print("  {name}: {bytes.replace([0], ".").utf8_lossy()}")
}

fn show_both(edit machine: Machine, title: Str, editor: SpaceId, viewer: SpaceId) {
  Console.print(title)
  show(edit machine, "editor", editor)
  show(edit machine, "viewer", viewer)
}

fn main() {
  // Pages of 8 bytes are easy to see. The default is 4096.
  var machine = Machine.new(page_size: 8)
  file = machine.create_file()
  machine.write(file, 0, "page onepage twopage six")
  machine.flush(file)

  editor = machine.create_space()
  viewer = machine.create_space()
  machine.map(Mapping { space: editor, address, size: 24, file, sharing: :shared })
  machine.map(Mapping { space: viewer, address, size: 24, file, sharing: :private })

  machine.store(viewer, address, "mine")
  machine.store(editor, address + 5, "ONEPAGE")
  show_both(edit machine, "Each has stored something:", editor, viewer)
  Console.print("  read:   {machine.read(file, 0, 24).utf8_lossy()}")
  Console.print("  disk:   {machine.read_disk(file, 0, 24).utf8_lossy()}")

  for run in machine.flush(file) {
    Console.print("A flush writes {run.size} bytes at offset {run.offset}.")
  }

  machine.truncate(file, 12)
  show_both(edit machine, "The file is shortened to 12 bytes:", editor, viewer)
  machine.truncate(file, 24)
  show_both(edit machine, "And extended again:", editor, viewer)
}
