// Times calls that a crowd of other spaces mustn't slow down. test/crowds.sh runs this.

import filemap { Counts, Machine, Mapping }

const page = 4096
const crowd = 10_000

fn verify(holds: Bool, what: Str) {
  if not holds { panic("not true: {what}") }
}

fn holes_under_idle_children() {
  start = Clock.monotonic()
  size = 1 << 30
  var machine = Machine.new()
  file = machine.create_file()
  machine.truncate(file, size)
  parent = machine.create_space()
  machine.map(Mapping { space: parent, address: 0, size, file, sharing: :shared })
  for _ in 0..crowd { _ = machine.fork(parent) }
  for at in 0..size by page {
    verify(machine.load(parent, at, 1) == [0], "a hole is zeros")
    machine.store(parent, at, "x")
  }

  verify(machine.counts == Counts { filled: 524_288, dropped: 262_144 }, "each page faults twice")
  verify(machine.frames_in_use() == 262_144, "each page takes one of memory")
  verify(Clock.monotonic() - start < 10s, "1 GiB of holes is filled in less than 10 seconds")
}

fn main() { holes_under_idle_children() }
