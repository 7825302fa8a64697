// The rules at sizes that the random steps don't reach: many mappings of a page, and large pages.

import filemap { Fault, FileId, HeldCopies, Machine, Mapping, Sharing, SpaceId }
import ./helpers { contents, machine_with, on_disk, seen, space_with, spans }

const crowd = 300

// Maps a file in many spaces, as a library is in every process.
fn crowd_with(edit machine: Machine, file: FileId, sharing: Sharing) -> List<SpaceId> {
  List.filled_by(crowd, _ => space_with(edit machine, file, sharing))
}

test "each of many mappings of a hole sees it being filled" {
  var (machine, file) = machine_with("")
  machine.truncate(file, 4)
  spaces = crowd_with(edit machine, file, each(Sharing.all))
  expect machine.mappings_of(file, 0, 1).map(mapping => mapping.space) == spaces
  for space in spaces { expect seen(edit machine, space, 100, 4) == "...." }
  machine.write(file, 1, "bc")
  for space in spaces { expect seen(edit machine, space, 100, 4) == ".bc." }
}

test "a flush notices the next store through each of many mappings of a page" {
  var (machine, file) = machine_with("aaaa")
  spaces = crowd_with(edit machine, file, :shared)
  for space in spaces { machine.store(space, 100, "X") }
  machine.flush(file)
  expect machine.counts.protected == crowd
  for space in spaces {
    machine.store(space, 101, "Y")
    expect spans(machine.flush(file)) == [(0, 4)]
  }

  expect on_disk(machine, file) == "XYaa"
}

test "shortening a file reaches each of many mappings of its pages" {
  var (machine, file) = machine_with("aaaabbbb")
  sharing = each(Sharing.all)
  spaces = crowd_with(edit machine, file, sharing)
  for space in spaces { machine.store(space, 100, "AAAABBBB") }
  machine.truncate(file, 2)
  for space in spaces {
    expect machine.load(space, 104, 1) fails Fault { address: 104, kind: :beyond_end }
    if sharing == :shared { machine.store(space, 102, "!") }
  }

  machine.truncate(file, 8)
  for space in spaces { expect seen(edit machine, space, 100, 8) == "AA......" }
  expect contents(machine, file) == if sharing == :shared { "AA......" } else { "aa......" }
}

test "many generations hold one copy, until each stores to it" {
  var (machine, file) = machine_with("aaaa")
  var spaces: List<SpaceId> = [space_with(edit machine, file, :private)]
  machine.store(spaces[0], 100, "PPPP")
  for i in 1..crowd { spaces.push(machine.fork(spaces[i - 1])) }
  machine.truncate(file, 3)
  expect machine.frames_in_use() == 2

  for i, space in spaces { machine.store(space, 100, u16(i).le_bytes()) }
  expect machine.counts.copied == crowd and machine.frames_in_use() == 1 + crowd
  for i, space in spaces {
    expect machine.load(space, 100, 4) == concat([u16(i).le_bytes(), ['P', 0]])
  }
}

// Sizes on both sides of what 8 and 16 bits can count, and a huge page.
const large_pages = [1 << 8, 1 << 12, 1 << 16, 1 << 17, 1 << 21]

test "a private copy of a large page is made once, kept, cut and freed" {
  page = each(large_pages)
  var machine = Machine.new(page)
  file = machine.create_file()
  machine.write(file, page - 4, "abcd")
  space = machine.create_space()
  machine.map(Mapping { space, address: page, size: page, file, sharing: :private })
  machine.store(space, 2 * page - 4, "P")
  machine.store(space, 2 * page - 1, "Q")
  machine.store(space, page, "R")
  expect seen(edit machine, space, 2 * page - 4, 4) == "PbcQ" and machine.counts.copied == 1
  expect machine.read(file, page - 4, 4) == "abcd".bytes and machine.read(file, 0, 1) == [0]

  machine.truncate(file, page - 2)
  machine.truncate(file, page)
  expect seen(edit machine, space, 2 * page - 4, 4) == "Pb.."
  machine.unmap(space, page, page)
  expect machine.frames_in_use() == 1
}

test "a shared store reaches the end of a large page, and stops at the end of the file" {
  page = each(large_pages)
  var machine = Machine.new(page)
  file = machine.create_file()
  machine.truncate(file, page)
  space = machine.create_space()
  machine.map(Mapping { space, address: 0, size: page, file, sharing: :shared })
  machine.store(space, page - 4, "ab")
  machine.store(space, page - 2, "cd")
  expect machine.read(file, page - 4, 4) == "abcd".bytes and machine.counts.filled == 1

  machine.truncate(file, page - 2)
  machine.store(space, page - 3, "XYZ")
  machine.truncate(file, page)
  expect seen(edit machine, space, page - 4, 4) == "aX.."
  expect spans(machine.flush(file)) == [(0, page)]
}

// Page tables are walked in stretches of up to 64 pages, and the random steps only make short ones.
test "long stretches of pages and of private copies give back every frame" {
  count = 200
  var (machine, file) = machine_with("abcd".repeat(count))
  space = machine.create_space()
  machine.map(Mapping { space, address: 12, size: 4 * count, file, sharing: :private })
  machine.store(space, 12, "PPPP".repeat(count))
  machine.write(file, 0, "WWWW".repeat(count))
  expect machine.frames_in_use() == 3 * count

  // Each page has a frame in the file, one on the disk and one for its copy.
  cut = each(1, 63, 64, 65, 199)
  match each(0..3) {
    0 => {
      machine.flush_range(file, 0, 4 * cut)
      expect machine.frames_in_use() == 3 * count - cut and machine.counts.dropped == 0
    }
    1 => {
      machine.unmap(space, 12, 4 * cut)
      expect machine.frames_in_use() == 3 * count - cut and machine.counts.dropped == cut
    }
    else => {
      machine.truncate(file, 4 * (count - cut))
      expect machine.frames_in_use() == 3 * (count - cut) and machine.counts.dropped == cut
    }
  }

  machine.remove_file(file)
  machine.remove_space(space)
  expect machine.frames_in_use() == 0 and machine.counts.dropped == count
}

test "a child holds each copy in long stretches of its parent's pages" {
  count = 200
  var (machine, file) = machine_with("abcd".repeat(count))
  parent = machine.create_space()
  machine.map(Mapping { space: parent, address: 12, size: 4 * count, file, sharing: :private })
  _ = machine.load(parent, 12, 4 * count)
  step = each(1, 2, 100)
  for page in 0..count by step { machine.store(parent, 12 + 4 * page, "P") }
  copies = count / step
  before = machine.load(parent, 12, 4 * count)

  child = machine.fork(parent)
  expect machine.copies_held(child) == HeldCopies { jointly: copies }
  machine.store(parent, 12, "QQQQ".repeat(count))
  expect machine.copies_held(child) == HeldCopies { alone: copies }
  expect machine.load(child, 12, 4 * count) == before
  expect machine.frames_in_use() == 2 * count + copies
}
