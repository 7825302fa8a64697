// Which shared stores take a page fault, above all around a file's end.

import filemap { Machine, Mapping, SpaceId }
import ./helpers { contents, mapped, on_disk, seen, spans }

fn switch_and_back(edit machine: Machine, space: SpaceId, address: Int) {
  machine.set_writable(space, address, 4, false)
  machine.set_writable(space, address, 4, true)
}

test "a log that grows a record at a time takes one page fault for each page" {
  size = 1 << 20
  var machine = Machine.new()
  file = machine.create_file()
  space = machine.create_space()
  machine.map(Mapping { space, address: 0, size, file, sharing: :shared })
  is_by_write = each(false, true)
  for at in 0..size by 8 {
    if is_by_write { machine.write(file, at, [u8(0); 8]) } else { machine.truncate(file, at + 8) }
    machine.store(space, at, "a record")
  }

  expect machine.counts.filled == 256
  expect contents(machine, file) == "a record".repeat(131_072)
  expect spans(machine.flush(file)) == [(0, size)]
}

test "a dirty page takes no page fault as its file grows, even if it's switched" {
  var (machine, file, space) = mapped("a", :shared, size: 12)
  machine.store(space, 0, "A")
  machine.truncate(file, 2)
  switch_and_back(edit machine, space, 0)
  machine.store(space, 0, "A")
  machine.truncate(file, 3)
  machine.store(space, 1, "B")
  machine.store(space, 2, "C")
  expect contents(machine, file) == "ABC" and machine.counts.filled == 1
}

test "a store that runs past the file's end only faults if it has to dirty the page" {
  var (machine, file, space) = mapped("abcdefghij", :shared, size: 12)
  machine.store(space, 8, "A")
  switch_and_back(edit machine, space, 8)
  for _ in 0..1001 { machine.store(space, 8, "WXYZ") }
  expect machine.counts.filled == 1 and seen(edit machine, space, 8, 4) == "WX.."
  expect spans(machine.flush(file)) == [(8, 2)]

  machine.store(space, 8, "1234")
  expect machine.counts.filled == 2
  machine.truncate(file, 12)
  expect contents(machine, file) == "abcdefgh12.."
}

test "a dirty page that's shortened and regained takes no page fault, unless it was cut off" {
  var (machine, file, space) = mapped("abcd", :shared, size: 12)
  machine.store(space, 0, "ABCD")
  machine.truncate(file, 1)
  machine.store(space, 0, "WXYZ")
  machine.truncate(file, 4)
  expect seen(edit machine, space, 0, 4) == "W..."
  machine.store(space, 3, "Q")
  expect machine.counts.filled == 1
  machine.flush(file)
  expect on_disk(machine, file) == "W..Q"

  machine.truncate(file, 0)
  machine.truncate(file, 4)
  machine.store(space, 0, "R")
  expect machine.counts.filled == 2 and contents(machine, file) == "R..."
}

test "a clean page still has to be dirtied, and a store that's wholly past the end doesn't" {
  var (machine, file, space) = mapped("ab", :shared, size: 12)
  machine.store(space, 2, "YZ")
  expect machine.counts.filled == 0 and machine.flush(file).is_empty()
  machine.store(space, 0, "A")
  expect spans(machine.flush(file)) == [(0, 2)]

  machine.truncate(file, 4)
  machine.store(space, 2, "CD")
  expect machine.counts.filled == 2
  expect spans(machine.flush(file)) == [(0, 4)] and on_disk(machine, file) == "AbCD"
}

test "a page takes a first store's fault at each address that shows it, in each space" {
  var (machine, file, parent) = mapped("abcdefgh", :shared, size: 4)
  machine.map(Mapping { space: parent, address: 4, size: 4, file, sharing: :shared })
  machine.store(parent, 0, "1")
  machine.store(parent, 5, "2")
  child = machine.fork(parent)
  machine.store(child, 2, "3")
  machine.store(parent, 3, "4")
  expect contents(machine, file) == "1234efgh" and machine.counts.filled == 3
  expect spans(machine.flush(file)) == [(0, 4)] and machine.counts.protected == 3
}
