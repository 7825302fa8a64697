// The spec's rules, each as a few calls that a user could make. This file is only here for its
// proofs, and users can't import it.
//
// The claims on a Machine's calls are written in the terms of meaning.stet, and would share a
// mistake in those. These only compare what real calls return. Each starts from any Machine. A law
// that takes a `mapping` adds it, and makes any list of `Call`s before it looks at byte `at` of it.
// The others make their calls on the Machine as it is.

import ./core/paging {
  PageSize, page_at, page_start, pages_repeat, place_in_page, place_is_remainder, touches,
}
import ./filemap { Fault, FileId, Machine, Mapping, SpaceId, free_page_is_dirty, keeps_free_stores }

pub type Call =
  | write(FileId, Int, List<u8>)
  | truncate(FileId, Int)
  | flush(FileId, Int, Int)
  | sync(SpaceId, Int, Int)
  | load(SpaceId, Int, Size)
  | store(SpaceId, Int, List<u8>)
  | map(Mapping)
  | unmap(SpaceId, Int, Int)
  | remove_file(FileId)
  | remove_space(SpaceId)
  | fork(SpaceId)
  | set_writable(SpaceId, Int, Int, Bool)

// A shared mapping shows what a read gets, and zeros after the file's end.
pub fn shared_mapping_agrees_with_read(
  edit machine: Machine,
  mapping: Mapping,
  calls: [Call],
  at: Size,
) -> Bool {
  require mapping.sharing == :shared and at < mapping.size
  claim if succeeds { result }

  map_and_call(edit machine, mapping, calls)
  proof byte_is_mapped(mapping, at, machine.page_size())
  loaded = machine.load(mapping.space, mapping.address + at, 1)
  loaded[0] == (machine.read(mapping.file, mapping.offset + at, 1).first() else 0)
}

// A read gets what was stored through a shared mapping.
pub fn shared_store_is_read(
  edit machine: Machine,
  mapping: Mapping,
  calls: [Call],
  at: Size,
  byte: u8,
) -> Bool {
  require mapping.sharing == :shared and at < mapping.size
  claim if succeeds { result }

  map_and_call(edit machine, mapping, calls)
  proof byte_is_mapped(mapping, at, machine.page_size())
  machine.store(mapping.space, mapping.address + at, [byte])
  machine.read(mapping.file, mapping.offset + at, 1).all(found => found == byte)
}

// A private store can be loaded back, and changes no file and no disk.
pub fn private_store_reaches_no_file(
  edit machine: Machine,
  mapping: Mapping,
  calls: [Call],
  at: Size,
  byte: u8,
  file: FileId,
  offset: Int,
) -> Bool {
  require mapping.sharing == :private and at < mapping.size
  claim if succeeds { result }

  map_and_call(edit machine, mapping, calls)
  in_file = machine.read(file, offset, 1)
  on_disk = machine.read_disk(file, offset, 1)
  machine.store(mapping.space, mapping.address + at, [byte])
  machine.read(file, offset, 1) == in_file
    and machine.read_disk(file, offset, 1) == on_disk
    and machine.load(mapping.space, mapping.address + at, 1)[0] == byte
}

// A private store changes what no other address shows, in any space.
pub fn private_store_reaches_no_mapping(
  edit machine: Machine,
  mapping: Mapping,
  calls: [Call],
  at: Size,
  byte: u8,
  space: SpaceId,
  address: Int,
) -> Bool {
  require mapping.sharing == :private and at < mapping.size
  require space != mapping.space or address != mapping.address + at
  claim if succeeds { result }

  map_and_call(edit machine, mapping, calls)
  var before = copy machine
  machine.store(mapping.space, mapping.address + at, [byte])
  machine.load(space, address, 1)[0] == before.load(space, address, 1)[0]
}

// A load of a mapped address faults exactly when its page is wholly beyond the file's end.
pub fn only_pages_beyond_the_end_fault(
  edit machine: Machine,
  mapping: Mapping,
  calls: [Call],
  at: Size,
) -> Bool {
  require at < mapping.size
  claim if succeeds { result }

  map_and_call(edit machine, mapping, calls)
  offset = mapping.offset + at
  proof place_is_remainder(offset, machine.page_size())
  is_beyond = offset - offset % machine.page_size() >= machine.file_size(mapping.file)
  _ = machine.load(mapping.space, mapping.address + at, 1) catch fault {
    return is_beyond and fault == Fault { address: mapping.address + at, kind: :beyond_end }
  }

  not is_beyond
}

// What's regained is zeros in the file, on the disk and in any mapping.
pub fn regained_part_is_zeros(
  edit machine: Machine,
  mapping: Mapping,
  calls: [Call],
  at: Size,
  shorter: Size,
  longer: Int,
) -> Bool {
  require at < mapping.size
  claim if succeeds { result }

  map_and_call(edit machine, mapping, calls)
  offset = mapping.offset + at
  if not (shorter < machine.file_size(mapping.file) and shorter <= offset < longer) { return true }

  proof byte_is_mapped(mapping, at, machine.page_size())
  machine.truncate(mapping.file, shorter)
  machine.truncate(mapping.file, longer)
  machine.read(mapping.file, offset, 1) == [0]
    and machine.read_disk(mapping.file, offset, 1) == [0]
    and machine.load(mapping.space, mapping.address + at, 1) == [0]
}

// After a flush, the disk has all that the file had, and there's nothing left to write.
pub fn flush_loses_no_write(edit machine: Machine, file: FileId, offset: Int, count: Int) -> Bool {
  claim if succeeds { result }

  bytes = machine.read(file, offset, count)
  machine.flush(file)
  on_disk = machine.read_disk(file, offset, count)
  again = machine.flush(file)

  prove every run in again { page_at(run.offset, machine.page_size()) < 0 }
  on_disk == bytes and again.is_empty()
}

// At any address, a child loads the byte that its parent would have, or meets the same fault. The
// fork takes no memory.
pub fn child_sees_what_parent_saw(edit machine: Machine, parent: SpaceId, address: Int) -> Bool {
  claim if succeeds { result }

  var before = copy machine
  child = machine.fork(parent)
  machine.frames_in_use() == before.frames_in_use()
    and look(edit machine, child, address) == look(edit before, parent, address)
}

type Sight = byte(u8) | fault(Fault)

fn look(edit machine: Machine, space: SpaceId, address: Int) -> Sight {
  loaded = machine.load(space, address, 1) catch fault { return :fault(fault) }
  :byte(loaded[0])
}

// After a fork, a private store by either the parent or the child changes nothing that the other
// sees.
pub fn fork_keeps_stores_apart(
  edit machine: Machine,
  mapping: Mapping,
  calls: [Call],
  at: Size,
  byte: u8,
  is_by_child: Bool,
  address: Int,
) -> Bool {
  require mapping.sharing == :private and at < mapping.size
  claim if succeeds { result }

  map_and_call(edit machine, mapping, calls)
  var before = copy machine
  child = machine.fork(mapping.space)
  (storer, other) = if is_by_child { (child, mapping.space) } else { (mapping.space, child) }
  machine.store(storer, mapping.address + at, [byte])
  machine.load(other, address, 1)[0] == before.load(mapping.space, address, 1)[0]
}

// Whatever came before, a store to a range that has just been made read-only faults.
pub fn read_only_range_takes_no_store(
  edit machine: Machine,
  space: SpaceId,
  address: Int,
  size: Int,
  at: Size,
  byte: u8,
) -> Bool {
  require at < size
  claim if succeeds { result }

  machine.set_writable(space, address, size, false)
  prove touches(
    address,
    address + size,
    page_at(address + at, machine.page_size()),
    machine.page_size(),
  )
  machine.store(space, address + at, [byte]) catch _ { return true }
  false
}

// After a switch, any space loads the byte that it would have, or meets the same fault. The switch
// takes no memory, and nothing is counted.
pub fn switching_changes_no_byte(
  edit machine: Machine,
  space: SpaceId,
  address: Int,
  size: Int,
  is_writable: Bool,
  viewer: SpaceId,
  at: Int,
) -> Bool {
  claim if succeeds { result }

  var before = copy machine
  machine.set_writable(space, address, size, is_writable)
  machine.frames_in_use() == before.frames_in_use()
    and machine.counts == before.counts
    and look(edit machine, viewer, at) == look(edit before, viewer, at)
}

// Once a byte has been stored, storing it again after a switch there and back costs nothing.
pub fn switching_back_is_free(
  edit machine: Machine,
  mapping: Mapping,
  calls: [Call],
  at: Size,
  byte: u8,
) -> Bool {
  require at < mapping.size
  claim if succeeds { result }

  map_and_call(edit machine, mapping, calls)
  if mapping.sharing == :shared and mapping.offset + at >= machine.file_size(mapping.file) {
    return true
  }

  proof byte_is_mapped(mapping, at, machine.page_size())
  machine.store(mapping.space, mapping.address + at, [byte])
  (counts, frames) = (machine.counts, machine.frames_in_use())
  machine.set_writable(mapping.space, mapping.address, mapping.size, false)
  machine.set_writable(mapping.space, mapping.address, mapping.size, true)
  machine.store(mapping.space, mapping.address + at, [byte])
  machine.counts == counts and machine.frames_in_use() == frames
}

// Once a space has dirtied a page through a shared mapping, a store of any bytes anywhere in that
// page counts nothing. Any calls may come in between, but for a flush or one that cuts it off.
pub fn dirtied_page_takes_no_fault(
  edit machine: Machine,
  mapping: Mapping,
  calls: [Call],
  at: Size,
  between: [Call],
  again: Size,
  bytes: [u8],
) -> Bool {
  require mapping.sharing == :shared and at < mapping.size
  require 0 < bytes.size <= machine.page_size() - again
  claim if succeeds { result }

  map_and_call(edit machine, mapping, calls)
  if mapping.offset + at >= machine.file_size(mapping.file) { return true }

  page_size = machine.page_size()
  (address, offset) = (mapping.address + at, mapping.offset + at)
  (page_address, page_offset) = (address - address % page_size, offset - offset % page_size)
  spec page = page_at(address, page_size)
  spec file_page = page_at(offset, page_size)
  proof place_is_remainder(address, page_size)
  proof place_is_remainder(offset, page_size)

  machine.store(mapping.space, address, [1])
  prove machine.shares_page(mapping, page, file_page)
  prove machine.has_free_page(mapping.space, page)
  for call in between {
    invariant machine.maps_pages_of(mapping) and machine.page_size() == page_size
    invariant machine.has_free_page(mapping.space, page)

    if may_clean(call, mapping.file, page_offset) { continue }

    proof free_page_is_dirty(machine, mapping, page, file_page)
    make(edit machine, call, mapping) catch _ {}
    proof free_page_is_dirty(machine, mapping, page, file_page)
  }

  counts = machine.counts
  machine.store(mapping.space, page_address + again, bytes)
  machine.counts == counts
}

// Whether a call may flush or cut off the page that starts at an offset of a file.
fn may_clean(call: Call, file: FileId, start: Int) -> Bool {
  match call {
    :flush(other, _, _) => other == file
    :sync(_, _, _) => true
    :truncate(other, size) => other == file and size <= start
    else => false
  }
}

// Adds a mapping, and then makes the calls, except for any that would remove it.
fn map_and_call(edit machine: Machine, mapping: Mapping, calls: [Call]) {
  claim if succeeds {
    machine.maps_pages_of(mapping) and lines_up(mapping, machine.page_size())
  }

  machine.map(mapping)
  proof aligned_mapping_lines_up(mapping, machine.page_size())
  for call in calls {
    // No call disturbs the mapping.
    invariant machine.maps_pages_of(mapping) and machine.page_size() == (old machine).page_size()

    make(edit machine, call, mapping) catch _ { continue }
  }
}

fn make(edit machine: Machine, call: Call, kept: Mapping) {
  proved require place_in_page(kept.address, machine.page_size()) == 0
  claim machine.page_size() == (old machine).page_size()
  claim if (old machine).maps_pages_of(kept) { machine.maps_pages_of(kept) }
  claim keeps_free_stores(machine, old machine)
  claim every page: Int {
    if (old machine).has_dirty_page(kept.file, page)
        and machine.has_file(kept.file)
        and not may_clean(call, kept.file, page_start(page, machine.page_size())) {
      machine.has_dirty_page(kept.file, page)
    }
  }

  match call {
    :write(file, offset, bytes) => machine.write(file, offset, bytes)
    :truncate(file, size) => machine.truncate(file, size)
    :flush(file, offset, size) => _ = machine.flush_range(file, offset, size)
    :sync(space, address, size) => _ = machine.sync(space, address, size)
    :load(space, address, size) => _ = machine.load(space, address, size)
    :store(space, address, bytes) => machine.store(space, address, bytes)
    :map(mapping) => machine.map(mapping)
    :unmap(space, address, size) => {
      is_apart = address + size <= kept.address or kept.address + kept.size <= address
      if space != kept.space or is_apart { machine.unmap(space, address, size) }
    }
    :remove_file(file) => machine.remove_file(file)
    :remove_space(space) => if space != kept.space { machine.remove_space(space) }
    :fork(space) => _ = machine.fork(space)
    :set_writable(space, address, size, is_writable) =>
      machine.set_writable(space, address, size, is_writable)
  }
}

// A mapping's addresses and its offsets cross into new pages together.
spec fn lines_up(mapping: Mapping, page_size: PageSize) -> Bool {
  mapping.address >= 0
    and mapping.offset >= 0
    and every at in 0..mapping.size { lines_up_at(mapping, at, page_size) }
}

spec fn lines_up_at(mapping: Mapping, at: Int, page_size: PageSize) -> Bool {
  place_in_page(mapping.address + at, page_size) == place_in_page(mapping.offset + at, page_size)
    and page_at(mapping.address + at, page_size) - page_at(mapping.address, page_size)
      == page_at(mapping.offset + at, page_size) - page_at(mapping.offset, page_size)
}

proof fn aligned_mapping_lines_up(mapping: Mapping, page_size: PageSize) {
  require mapping.address >= 0, place_in_page(mapping.address, page_size) == 0
  require mapping.offset >= 0, place_in_page(mapping.offset, page_size) == 0
  claim lines_up(mapping, page_size)

  prove every at in 0..mapping.size { lines_up_at(mapping, at, page_size) } by {
    pages_repeat(mapping.address, at, page_size)
    pages_repeat(mapping.offset, at, page_size)
  }
}

// Byte `at` of a mapping is in one of its pages, and is as far into that as into the file's page.
proof fn byte_is_mapped(mapping: Mapping, at: Size, page_size: PageSize) {
  spec address = mapping.address + at

  require lines_up(mapping, page_size), at < mapping.size

  claim touches(
    mapping.address,
    mapping.address + mapping.size,
    page_at(address, page_size),
    page_size,
  )
  claim place_in_page(address, page_size) == place_in_page(mapping.offset + at, page_size)
}
