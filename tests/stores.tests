import filemap { Counts, Fault, Mapping, Sharing }
import ./helpers { contents, machine_with, mapped, on_disk, seen, space_with, spans }

test "a shared store is seen by reads and other mappings, and is flushed even after an unmap" {
  var (machine, file) = machine_with("aaaabbbbcccc")
  writer = space_with(edit machine, file, :shared)
  reader = space_with(edit machine, file, each(Sharing.all))
  _ = machine.load(reader, 100, 12)
  machine.store(writer, 103, "XY")
  expect contents(machine, file) == "aaaXYbbbcccc"
  expect seen(edit machine, reader, 100, 12) == "aaaXYbbbcccc"
  machine.unmap(writer, 100, 16)
  expect spans(machine.flush(file)) == [(0, 8)]
}

test "a store after a flush dirties the page again" {
  var (machine, file) = machine_with("aaaa")
  space = space_with(edit machine, file, :shared)
  machine.store(space, 100, "X")
  machine.flush(file)
  machine.store(space, 101, "Y")
  expect on_disk(machine, file) == "Xaaa"
  expect spans(machine.flush(file)) == [(0, 4)] and on_disk(machine, file) == "XYaa"
}

test "a private store stays private, and only that page stops following the file" {
  var (machine, file) = machine_with("aaaabbbb")
  space = space_with(edit machine, file, :private)
  other = space_with(edit machine, file, each(Sharing.all))
  machine.store(space, 101, "P")
  expect machine.flush(file).is_empty()
  expect contents(machine, file) == "aaaabbbb" and seen(edit machine, other, 100, 4) == "aaaa"
  machine.write(file, 0, "AAAABBBB")
  machine.flush(file)
  expect seen(edit machine, space, 100, 8) == "aPaaBBBB"
}

test "a private copy of a hole survives the hole being filled" {
  var (machine, file) = machine_with("")
  machine.truncate(file, 4)
  space = space_with(edit machine, file, :private)
  _ = machine.load(space, 100, 1)
  machine.store(space, 101, "P")
  machine.write(file, 0, "abcd")
  expect seen(edit machine, space, 100, 4) == ".P.."
}

test "stored bytes that are cut off come back as zeros, in a private copy too" {
  var (machine, file) = machine_with("aaaabbbbcccc")
  space = space_with(edit machine, file, each(Sharing.all))
  machine.store(space, 100, "AAAABBBBCCCC")
  machine.truncate(file, 6)
  expect machine.store(space, 108, "x") fails Fault { address: 108, kind: :beyond_end }
  machine.truncate(file, 12)
  expect seen(edit machine, space, 100, 12) == "AAAABB......"
}

test "a private store past the end outlasts an extension, but not a later shortening" {
  var (machine, file) = machine_with("abcd")
  space = space_with(edit machine, file, :private)
  machine.truncate(file, 2)
  machine.store(space, 103, "X")
  machine.truncate(file, 2)  // This isn't a shortening.
  machine.truncate(file, 4)
  expect seen(edit machine, space, 100, 4) == "ab.X"
  expect contents(machine, file) == "ab.." and on_disk(machine, file) == "ab.."
  machine.truncate(file, each(0..4))
  machine.write(file, 0, "ab")
  machine.truncate(file, 4)
  expect seen(edit machine, space, 102, 2) == ".."
}

test "shared bytes past the end are dropped, until the file grows" {
  var (machine, file) = machine_with("abcd")
  space = space_with(edit machine, file, :shared)
  machine.store(space, 100, "A")
  machine.truncate(file, 2)
  machine.store(space, 101, "XYZ")
  machine.flush(file)
  machine.store(space, 102, "Q")
  expect machine.flush(file).is_empty()
  machine.truncate(file, 4)
  expect contents(machine, file) == "AX.." and seen(edit machine, space, 100, 4) == "AX.."
  machine.store(space, 103, "!")
  expect contents(machine, file) == "AX.!"
}

test "a store that faults changes nothing" {
  var (machine, file) = machine_with("aaaabbbb")
  sharing = each(Sharing.all)
  space = space_with(edit machine, file, sharing)
  expect machine.store(space, 106, "XYZ") fails Fault { address: 108, kind: :beyond_end }
  machine.unmap(space, 104, 4)
  machine.map(Mapping { space, address: 104, size: 4, file, sharing, is_writable: false })
  expect machine.store(space, 103, "XY") fails Fault { address: 104, kind: :read_only }
  expect seen(edit machine, space, 100, 8) == "aaaaaaaa" and contents(machine, file) == "aaaabbbb"
  expect machine.flush(file).is_empty() and machine.counts.copied == 0
}

test "flushing and shortening leave the entries of other pages alone" {
  var (machine, file) = machine_with("aaaabbbbccccdddd")
  spaces = List.filled_by(10, _ => space_with(edit machine, file, :shared))
  for space in spaces { machine.store(space, 100, "AAAABBBBCCCCDDDD") }
  machine.flush_range(file, 4, 4)
  machine.truncate(file, 12)
  expect machine.counts.protected == 10 and machine.counts.dropped == 10

  filled = machine.counts.filled
  for space in spaces {
    machine.store(space, each(100, 108), "1234")
    _ = machine.load(space, 100, 12)
  }

  expect machine.counts.filled == filled
}

test "a store that reaches one page of a file twice goes in order of address" {
  var (machine, file) = machine_with("abcd")
  space = machine.create_space()
  (first, second) = (each(Sharing.all), each(Sharing.all))
  machine.map(Mapping { space, address: 0, size: 4, file, sharing: first })
  machine.map(Mapping { space, address: 4, size: 4, file, sharing: second })
  machine.store(space, 1, "123XY")
  expect (seen(edit machine, space, 0, 8), contents(machine, file)) == match (first, second) {
    (:shared, :shared) => ("XY23XY23", "XY23")
    (:shared, :private) => ("a123XY23", "a123")
    (:private, :shared) => ("a123XYcd", "XYcd")
    (:private, :private) => ("a123XYcd", "abcd")
  }
}

test "a copy of a Machine is a snapshot, which goes its own way" {
  var (machine, file, space) = mapped("abcdefgh", :private)
  machine.store(space, 0, "X")
  var snapshot = copy machine
  machine.truncate(file, 0)
  snapshot.store(space, 1, "Y")
  expect seen(edit snapshot, space, 0, 8) == "XYcdefgh" and snapshot.frames_in_use() == 3
  expect machine.load(space, 0, 1) fails Fault { address: 0, kind: :beyond_end }
  expect machine.frames_in_use() == 0
}

test "a store beyond the end of a read-only mapping's file is read_only, unless it has no bytes" {
  var (machine, _, space) = mapped("abcdefgh", :shared, size: 12, is_writable: false)
  expect machine.store(space, 8, "X") fails Fault { address: 8, kind: :read_only }
  expect machine.load(space, 8, 1) fails Fault { address: 8, kind: :beyond_end }
  for address in [8, 12, -1] { machine.store(space, address, "") }
  expect machine.counts == Counts {}
}
