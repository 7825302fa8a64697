import filemap { Machine, Mapping, Run }
import ./helpers { contents, machine_with, on_disk, shown, space_with, spans }

test "neighboring dirty pages are written as one run, and the last run stops at the end" {
  var (machine, file) = machine_with("aaaabbbbccccddddee")
  for offset in [17, 5, 0, 12] { machine.write(file, offset, "X") }
  expect on_disk(machine, file) == "aaaabbbbccccddddee"
  expect spans(machine.flush(file)) == [(0, 8), (12, 6)]
  expect on_disk(machine, file) == "XaaabXbbccccXdddeX"
  expect machine.flush(file).is_empty()
  expect machine.frames_in_use() == 5
}

test "a run can be longer than a leaf of the page table" {
  var (machine, file) = machine_with("")
  machine.write(file, 100, "x".repeat(1000))
  expect spans(machine.flush(file)) == [(100, 1000)]
}

test "flushing a range writes the whole pages that it touches, and leaves the rest dirty" {
  var (machine, file) = machine_with("aaaabbbbccccdddd")
  machine.write(file, 0, "AAAABBBBCCCCDDDD")
  expect machine.flush_range(file, 5, 0).is_empty()
  expect machine.flush_range(file, -1, 4) fails :out_of_range
  expect spans(machine.flush_range(file, 7, 2)) == [(4, 8)]
  expect on_disk(machine, file) == "aaaaBBBBCCCCdddd"
  expect spans(machine.flush(file)) == [(0, 4), (12, 4)]
}

test "what's cut off doesn't come back from the disk, and isn't written" {
  var (machine, file) = machine_with("aaaabbbbcccc")
  machine.write(file, 4, "BBBBCCCC")
  machine.truncate(file, 6)
  machine.truncate(file, 12)
  expect contents(machine, file) == "aaaaBB......" and on_disk(machine, file) == "aaaabb......"
  expect spans(machine.flush(file)) == [(4, 4)]
}

test "the last page of the longest file can be flushed" {
  var machine = Machine.new()
  file = machine.create_file()
  machine.write(file, Int.max_value() - 1, "z")
  expect spans(machine.flush(file)) == [(Int.max_value() - 4095, 4095)]
}

test "syncing addresses flushes what they show through shared mappings, whoever dirtied it" {
  var (machine, file) = machine_with("")
  machine.write(file, 0, "aaaabbbbccccdddd")
  private = space_with(edit machine, file, :private)
  expect machine.sync(private, 100, 16).is_empty()
  space = space_with(edit machine, file, :shared)
  expect spans(machine.sync(space, 105, 4)) == [(4, 8)]
  expect on_disk(machine, file) == "....bbbbcccc...."
}

test "a sync joins runs across mappings that meet in the file, and keeps files apart" {
  var (machine, file) = machine_with("")
  other = machine.create_file()
  for each_file in [file, other] { machine.write(each_file, 0, "aaaabbbbcccc") }
  space = machine.create_space()
  machine.map(Mapping { space, address: 0, size: 4, file, offset: 4, sharing: :shared })
  machine.map(Mapping { space, address: 8, size: 4, file: other, offset: 8, sharing: :shared })
  machine.map(Mapping { space, address: 12, size: 4, file, sharing: :shared })
  expect machine.sync(space, 0, 99)
    == [Run { file, offset: 0, size: 8 }, Run { file: other, offset: 8, size: 4 }]
}

test "a sync gives files in the order that the range first shows them" {
  var machine = Machine.new(4)
  files = List.filled_by(3, _ => machine.create_file())
  for file in files { machine.write(file, 0, "aaaabbbbcccc") }
  space = machine.create_space()
  for i, (file, offset) in [(1, 8), (2, 0), (0, 0), (1, 0)] {
    machine.map(Mapping {
      space,
      address: 4 * i,
      size: 4,
      file: files[file],
      offset,
      sharing: :shared,
    })
  }

  expect machine.sync(space, 0, 16).map(run => (run.file, run.offset))
    == [(files[1], 0), (files[1], 8), (files[2], 0), (files[0], 0)]
}

test "part of the disk can be read, and has a write's size before its bytes" {
  var (machine, file) = machine_with("abcdefgh")
  machine.write(file, 6, "XYZ")
  expect shown(machine.read(file, 5, 99)) == "fXYZ"
  expect shown(machine.read_disk(file, 5, 99)) == "fgh."
  expect machine.read_disk(file, 9, 99).is_empty()
  expect machine.read_disk(file, -1, 99) fails :out_of_range
  expect machine.read_disk(file, 5, -1) fails :out_of_range

  expect spans(machine.flush(file)) == [(4, 5)]
  expect shown(machine.read_disk(file, 5, 99)) == "fXYZ"
}

test "truncating dirties nothing, and writing a byte that's already there dirties its page" {
  var (machine, file) = machine_with("abcdefgh")
  machine.truncate(file, 6)
  machine.truncate(file, 12)
  expect machine.flush(file).is_empty() and machine.frames_in_use() == 2

  machine.write(file, 4, "e")
  expect machine.frames_in_use() == 3
  expect spans(machine.flush(file)) == [(4, 4)] and machine.frames_in_use() == 2
  expect on_disk(machine, file) == "abcdef......"
}
