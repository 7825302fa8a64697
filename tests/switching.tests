import filemap { Counts, Fault, FileId, HeldCopies, Machine, Mapping, Sharing, SpaceId }
import ./helpers { contents, mapped, on_disk, seen, spans }

const three_pages = "abcdefghijkl"

// Each mapping's address and size, and whether it's writable.
fn permissions(machine: Machine, space: SpaceId) -> List<(Int, Int, Bool)> {
  machine.mappings_in(space).map(mapping => (mapping.address, mapping.size, mapping.is_writable))
}

test "a loader patches a page, and makes it read-only" {
  var (machine, file, space) = mapped(three_pages, :private)
  machine.store(space, 4, "XY")
  machine.set_writable(space, 4, 4, false)
  expect machine.mappings_in(space) == [0, 4, 8].map(at => {
    Mapping {
      space,
      address: at,
      size: 4,
      file,
      offset: at,
      sharing: :private,
      is_writable: at != 4,
    }
  })

  expect machine.store(space, 3, "12") fails Fault { address: 4, kind: :read_only }
  expect machine.store(space, 4, "1") fails Fault { address: 4, kind: :read_only }
  expect seen(edit machine, space, 0, 12) == "abcdXYghijkl"
  expect machine.copies_held(space) == HeldCopies { alone: 1 }
  expect contents(machine, file) == "abcdefghijkl"
}

test "a mapping that was first read-only can be made writable" {
  var (machine, file, space) = mapped(three_pages, :shared, is_writable: false)
  expect seen(edit machine, space, 0, 4) == "abcd"
  machine.set_writable(space, 0, 1, true)
  expect permissions(machine, space) == [(0, 4, true), (4, 8, false)]
  machine.store(space, 3, "Z")
  expect contents(machine, file) == "abcZefghijkl"
  expect machine.store(space, 4, "Z") fails Fault { address: 4, kind: :read_only }
}

test "making a shared mapping read-only flushes nothing, and it still follows the file" {
  var (machine, file, space) = mapped(three_pages, :shared)
  machine.store(space, 0, "1")
  machine.set_writable(space, 0, 12, false)
  expect machine.store(space, 0, "2") fails Fault { address: 0, kind: :read_only }
  expect on_disk(machine, file) == "abcdefghijkl"
  expect spans(machine.flush(file)) == [(0, 4)] and machine.counts.protected == 0
  machine.write(file, 4, "3")
  expect seen(edit machine, space, 0, 12) == "1bcd3fghijkl"
}

test "only that space changes, and a later child gets the mappings as they are" {
  var (machine, _, parent) = mapped(three_pages, :private)
  earlier = machine.fork(parent)
  machine.set_writable(parent, 0, 12, false)
  later = machine.fork(parent)
  machine.store(earlier, 0, "1")
  for space in [parent, later] {
    expect machine.store(space, 0, "1") fails Fault { address: 0, kind: :read_only }
  }
}

test "gaps are skipped, and pages beyond the file's end are switched too" {
  var (machine, _, space) = mapped(three_pages, :private, size: 16, is_writable: false)
  machine.unmap(space, 4, 4)
  machine.set_writable(space, 0, 100, true)
  expect permissions(machine, space) == [(0, 4, true), (8, 8, true)]
  expect machine.store(space, 4, "1") fails Fault { address: 4, kind: :unmapped }
  machine.store(space, 8, "1")
  expect machine.store(space, 12, "1") fails Fault { address: 12, kind: :beyond_end }
}

test "a bad range, an empty one and one that's already as asked change nothing" {
  var (machine, _, space) = mapped(three_pages, each(Sharing.all))
  expect machine.set_writable(space, 2, 4, false) fails :misaligned
  for (address, size) in [(-4, 8), (0, -1), (0, Int.max_value())] {
    expect machine.set_writable(space, address, size, false) fails :out_of_range
  }

  machine.set_writable(space, 4, 0, false)
  machine.set_writable(space, 4, 4, true)
  expect permissions(machine, space) == [(0, 12, true)]
}

test "a switched mapping keeps its place among those that start at the same offset" {
  var (machine, file, parent) = mapped(three_pages, :shared)
  child = machine.fork(parent)
  machine.set_writable(parent, each(0, 4), each(4, 12), false)
  expect machine.mappings_of(file, 0, 1).map(mapping => mapping.space) == [parent, child]
}

test "a removed file lasts while its only mapping is split and switched" {
  var (machine, file, space) = mapped(three_pages, :shared)
  machine.remove_file(file)
  machine.set_writable(space, each(0, 4), each(4, 12), false)
  expect seen(edit machine, space, 0, 12) == "abcdefghijkl"
  machine.unmap(space, 0, 12)
  expect not machine.has_file(file) and machine.frames_in_use() == 0
}

test "a just-in-time compiler switches a page back and forth for free" {
  sharing = each(Sharing.all)
  var (machine, _, space) = mapped(three_pages, sharing)
  machine.store(space, 0, "A")
  counts = Counts { filled: 1, copied: Int(sharing == :private) }
  expect machine.counts == counts and machine.frames_in_use() == 4
  for _ in 0..1000 {
    machine.set_writable(space, 0, 4, false)
    _ = machine.load(space, 0, 4)
    machine.set_writable(space, 0, 4, true)
    machine.store(space, 1, "B")
  }

  expect machine.counts == counts and machine.frames_in_use() == 4
  expect seen(edit machine, space, 0, 4) == "ABcd"
  expect permissions(machine, space) == [(0, 4, true), (4, 8, true)]
}

// The space has stored "A" at 0, and then made all of its mapping read-only.
fn paused(sharing: Sharing) -> (Machine, FileId, SpaceId) {
  var (machine, file, space) = mapped(three_pages, sharing)
  machine.store(space, 0, "A")
  machine.set_writable(space, 0, 12, false)
  (machine, file, space)
}

// Makes the mapping writable and stores "B" at 1. Returns the page faults, the copies and the pages
// of memory that this took.
fn cost_of_store(edit machine: Machine, space: SpaceId) -> (Int, Int, Int) {
  (before, frames) = (machine.counts, machine.frames_in_use())
  machine.set_writable(space, 0, 12, true)
  machine.store(space, 1, "B")
  after = machine.counts
  (after.filled - before.filled, after.copied - before.copied, machine.frames_in_use() - frames)
}

test "a store is still free after its page was made read-only twice, or split from its neighbors" {
  var (machine, _, space) = paused(each(Sharing.all))
  if each(false, true) { machine.set_writable(space, 0, 4, true) }
  machine.set_writable(space, 0, 4, false)
  machine.set_writable(space, 4, 4, true)
  machine.unmap(space, 8, 4)
  expect cost_of_store(edit machine, space) == (0, 0, 0)
}

test "switching doesn't spare a page that was only loaded its first store's fault" {
  sharing = each(Sharing.all)
  var (machine, file, space) = mapped(three_pages, sharing)
  machine.write(file, 0, "1")
  _ = machine.load(space, 0, 4)
  machine.set_writable(space, 0, 12, false)
  copies = Int(sharing == :private)
  expect cost_of_store(edit machine, space) == (1, copies, copies)
}

test "a copy that a fork made joint while it was read-only is duplicated by the next store" {
  var (machine, _, parent) = paused(:private)
  child = machine.fork(parent)
  (storer, other) = each((parent, child), (child, parent))
  expect cost_of_store(edit machine, storer) == (1, 1, 1)
  expect seen(edit machine, storer, 0, 4) == "ABcd" and seen(edit machine, other, 0, 4) == "Abcd"

  // Only the parent ever could store to it.
  expect cost_of_store(edit machine, other) == (Int(other == child), 0, 0)
}

test "a store is free if the child that held its copy has gone" {
  var (machine, _, parent) = paused(:private)
  child = machine.fork(parent)
  if each(false, true) { machine.set_writable(parent, 0, 12, true) }
  machine.remove_space(child)
  expect cost_of_store(edit machine, parent) == (0, 0, 0)
}

test "once a page is writable again, a fork or a flush treats it like any other" {
  sharing = each(Sharing.all)
  var (machine, file, space) = paused(sharing)
  machine.set_writable(space, 0, 12, true)
  machine.remove_space(machine.fork(space))
  machine.flush(file)
  expect machine.counts.protected == Int(sharing == :shared)
  expect cost_of_store(edit machine, space) == (1, 0, Int(sharing == :shared))
}

test "a shared store is free after a fork, and a private one after a flush" {
  sharing = each(Sharing.all)
  var (machine, file, space) = paused(sharing)
  machine.write(file, 3, "!")
  if sharing == :shared { _ = machine.fork(space) } else { machine.flush(file) }
  expect cost_of_store(edit machine, space) == (0, 0, 0)
}

test "a page that was flushed while it was read-only is dirtied by the next store" {
  var (machine, file, space) = paused(:shared)
  machine.flush(file)
  is_dirty_again = each(false, true)
  if is_dirty_again { machine.write(file, 0, "A") }
  expect cost_of_store(edit machine, space) == if is_dirty_again { (0, 0, 0) } else { (1, 0, 1) }
  expect on_disk(machine, file) == "Abcdefghijkl"
  expect spans(machine.flush(file)) == [(0, 4)] and on_disk(machine, file) == "ABcdefghijkl"
}

test "a shared store stops at an end that the file got while the page was read-only" {
  var (machine, file, space) = paused(:shared)
  machine.truncate(file, 2)
  expect cost_of_store(edit machine, space) == (0, 0, 0)
  machine.store(space, 1, "XYZ")
  machine.truncate(file, 4)
  expect contents(machine, file) == "AX.."
}

test "a page that was cut off while it was read-only comes back as zeros" {
  sharing = each(Sharing.all)
  var (machine, file, space) = paused(sharing)
  machine.truncate(file, 0)
  machine.truncate(file, 4)
  expect cost_of_store(edit machine, space) == (1, Int(sharing == :private), 1)
  expect seen(edit machine, space, 0, 4) == ".B.."
}
