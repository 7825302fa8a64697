// What the large tests share. Each is a program that panics if it fails, and test/large.sh runs
// them.

import filemap { FileId, Machine, Mapping, Sharing, SpaceId }

pub const page = 4096

pub fn verify(holds: Bool, what: Str) {
  if not holds { panic("not true: {what}") }
}

// The time that some work is allowed, from when the limit is made.
pub type TimeLimit { start: MonotonicTime, allowed: Duration }

pub fn TimeLimit.new(allowed: Duration) -> TimeLimit {
  TimeLimit { start: Clock.monotonic(), allowed }
}

pub fn TimeLimit.verify(self, work: Str) {
  verify(Clock.monotonic() - @start < @allowed, "{work} takes less than {@allowed}")
}

// A machine with a file that's all holes, and a space that maps the whole of it at address 0.
pub fn mapped_holes(
  size: Int,
  sharing: Sharing,
  page_size: Int = page,
) -> (Machine, FileId, SpaceId) {
  var machine = Machine.new(page_size)
  file = machine.create_file()
  machine.truncate(file, size)
  space = machine.create_space()
  machine.map(Mapping { space, address: 0, size, file, sharing })
  (machine, file, space)
}
