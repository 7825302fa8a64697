import filemap { Counts, Fault, Mapping, Refusal, Sharing }
import ./helpers { machine_with, seen, shown, space_with }

test "a mapping sees ordinary writes, even to a page that it saw as a hole" {
  var (machine, file) = machine_with("abcd")
  machine.truncate(file, 12)
  space = space_with(edit machine, file, each(Sharing.all))
  expect seen(edit machine, space, 100, 12) == "abcd........"
  expect machine.frames_in_use() == 1
  machine.write(file, 3, "XY")
  expect seen(edit machine, space, 102, 4) == "cXY."
  expect seen(edit machine, space, 108, 4) == "...."
}

test "filling one hole leaves the entries of the other holes alone" {
  var (machine, file) = machine_with("")
  machine.truncate(file, 16)
  space = space_with(edit machine, file, each(Sharing.all))
  _ = machine.load(space, 100, 16)
  machine.write(file, 4, "X")
  expect machine.counts == Counts { filled: 4, dropped: 1 }
  expect seen(edit machine, space, 100, 16) == "....X..........."
  expect machine.counts == Counts { filled: 5, dropped: 1 }
}

test "filling a hole drops the entries of just the spaces that loaded it" {
  var (machine, file) = machine_with("")
  machine.truncate(file, 8)
  parent = machine.create_space()
  machine.map(Mapping { space: parent, address: 0, size: 8, file, sharing: :shared })
  (child, idle) = (machine.fork(parent), machine.fork(parent))
  for space in [parent, child] { expect seen(edit machine, space, 4, 1) == "." }
  machine.set_writable(child, 4, 4, false)
  machine.store(parent, 4, "A")
  for space in [child, idle] { expect seen(edit machine, space, 4, 1) == "A" }
  expect machine.counts == Counts { filled: 5, dropped: 2 } and machine.frames_in_use() == 1
}

test "the rest of the last page is zeros, and the next page faults until the file reaches it" {
  var (machine, file) = machine_with("abcde")
  space = space_with(edit machine, file, each(Sharing.all))
  expect seen(edit machine, space, 104, 4) == "e..."
  expect machine.load(space, 104, 5) fails Fault { address: 108, kind: :beyond_end }
  expect machine.load(space, 109, 1) fails Fault { address: 109, kind: :beyond_end }
  machine.write(file, 8, "z")
  expect seen(edit machine, space, 104, 5) == "e...z"
}

test "pages that were loaded fault once they're cut off, and come back as zeros" {
  var (machine, file) = machine_with("aaaabbbbcccc")
  space = space_with(edit machine, file, each(Sharing.all))
  _ = machine.load(space, 100, 12)
  machine.truncate(file, 5)
  expect machine.counts.dropped == 1
  expect machine.load(space, 108, 1) fails Fault { address: 108, kind: :beyond_end }
  machine.truncate(file, 12)
  expect seen(edit machine, space, 100, 12) == "aaaab......."
}

test "a load can cross mappings, and one that faults leaves the buffer alone" {
  var (machine, file) = machine_with("aaaabbbbccccdddd")
  space = space_with(edit machine, file, :shared)
  machine.map(Mapping { space, address: 96, size: 4, file, offset: 8, sharing: :private })
  expect seen(edit machine, space, 98, 8) == "ccaaaabb"

  machine.unmap(space, 100, 4)
  var buffer = [u8('-'); 4]
  expect machine.load_into(space, 98, edit buffer) fails Fault { address: 100, kind: :unmapped }
  expect shown(buffer) == "----"
}

test "a wild address or size faults, unless nothing is touched" {
  var (machine, file) = machine_with("aaaabbbbccccdddd")
  space = space_with(edit machine, file, :shared)
  address = each(Int.min_value(), -1, 0, 116, Int.max_value())
  expect machine.load(space, address, each(1, 9)) fails Fault { address, kind: :unmapped }
  expect machine.load(space, address, 0).is_empty()
  expect machine.load(space, 100, 1 << 50) fails Fault { address: 116, kind: :unmapped }
}

test "a load that's larger than any list still faults" {
  var (machine, file) = machine_with("aaaabbbbccccdddd")
  space = space_with(edit machine, file, :shared)
  size = each((1 << 56) + 1, Int.max_value())
  expect machine.load(space, 100, size) fails Fault { address: 116, kind: :unmapped }
}

test "failures say what went wrong" {
  expect "{Fault { address: 8, kind: :unmapped }}" == "fault at address 8: nothing is mapped there"
  expect "{Refusal.empty}" == "a mapping needs at least one byte"
}

test "holes that were loaded are still found once their mapping is split" {
  var (machine, file) = machine_with("")
  machine.truncate(file, 264)
  space = machine.create_space()
  machine.map(Mapping { space, address: 0, size: 12, file, offset: 252, sharing: :shared })
  expect seen(edit machine, space, 0, 12) == "............"
  machine.unmap(space, 4, 4)

  machine.write(file, 252, "abcdefghijkl")
  expect seen(edit machine, space, 0, 4) == "abcd" and seen(edit machine, space, 8, 4) == "ijkl"
  expect machine.counts == Counts { filled: 5, dropped: 3 } and machine.frames_in_use() == 3
}
