// What a store does, as its claims say it, and why doing it a page at a time comes to that. None of
// it is built.

part of filemap

// The byte of a file that a store to an address would change. A private mapping has no such byte,
// and nor has a shared one past the file's end.
spec fn Machine.target_of(self, space: Id<Space>, address: Int) -> Place? {
  place = try @place_at(space, address)
  if @sharing_at(space, address) == :shared and place.offset < (@size_of(place.file) else 0) {
    place
  } else {
    none
  }
}

// Whether a store to first..end would change a byte of a file.
spec fn Machine.is_hit(self, space: Id<Space>, first: Int, end: Int, place: Place) -> Bool {
  any address in first..end { @target_of(space, address) == place }
}

spec fn has_stored(
  now: Machine,
  before: Machine,
  space: Id<Space>,
  address: Int,
  bytes: [u8],
) -> Bool {
  same_mappings(now, before)
    and same_sizes(now, before)
    and same_disks(now, before)
    and has_stored_in_files(now, before, space, address, bytes)
    and has_stored_in_copies(now, before, space, address, bytes)
    and has_dirtied_targets(now, before, space, address, address + bytes.size)
}

// Each byte that's stored through a shared mapping is in its file, and no other byte of a file has
// changed. If two addresses show the same byte, the later one wins.
spec fn has_stored_in_files(
  now: Machine,
  before: Machine,
  space: Id<Space>,
  address: Int,
  bytes: [u8],
) -> Bool {
  opaque
  end = address + bytes.size
  (every at in address..end {
    if before.target_of(space, at) is some(place) and not before.is_hit(space, at + 1, end, place) {
      now.byte_of(place.file, place.offset) == bytes[at - address]
    }
  })
    and every file: Id<File>, offset: Int {
      now.byte_of(file, offset) == before.byte_of(file, offset)
        or before.is_hit(space, address, end, Place { file, offset })
    }
}

// Each byte that's stored through a private mapping is in that mapping's own copy, and the rest of
// every copy is as it was. A new copy is only made of a page that's stored to, and starts as the
// file's page, which the same store may have changed through another mapping.
spec fn has_stored_in_copies(
  now: Machine,
  before: Machine,
  space: Id<Space>,
  address: Int,
  bytes: [u8],
) -> Bool {
  opaque
  end = address + bytes.size
  page_size = before.memory.page_size
  every other: Id<Space>, at: Int {
    is_copied = other == space
      and touches(address, end, page_at(at, page_size), page_size)
      and before.sharing_at(space, at) == :private
    if is_copied and address <= at < end {
      now.own_byte(space, at) == bytes[at - address]
    } else if is_copied and before.own_byte(space, at) is none {
      now.own_byte(space, at) is some(byte)
        and (byte == before.seen(space, at)
          or (before.place_at(space, at) is some(place)
            and before.is_hit(space, address, end, place)))
    } else {
      now.own_byte(other, at) == before.own_byte(other, at)
    }
  }
}

// The pages that have become dirty are just those that the store changed.
spec fn has_dirtied_targets(
  now: Machine,
  before: Machine,
  space: Id<Space>,
  first: Int,
  end: Int,
) -> Bool {
  opaque
  every file: Id<File>, page: Int {
    now.is_dirty(file, page)
      == (before.is_dirty(file, page) or any at in first..end {
        before.target_of(space, at) is some(place)
          and place.file == file
          and page_at(place.offset, before.memory.page_size) == page
      })
  }
}

// A space only gets a new copy of a page that it stores to, and only if it didn't hold one alone.
// Every other copy stays in its frame, and none has become joint.
spec fn copies_only_as_needed(
  now: Frames,
  before: Frames,
  space: Id<Space>,
  first: Int,
  end: Int,
) -> Bool {
  opaque
  every other: Id<Space>, page: Int {
    is_needed = other == space
      and touches(first, end, page, before.page_size)
      and not before.is_alone(space, page)
    (is_needed or now.copy_at(other, page) == before.copy_at(other, page))
      and (before.is_joint(other, page) or not now.is_joint(other, page))
  }
}

spec fn Machine.is_private(self, space: Id<Space>, first: Int, end: Int) -> Bool {
  every address in first..end { @sharing_at(space, address) == :private }
}

// No file has changed, and every address but first..end of one space shows what it did.
spec fn is_contained(
  now: Machine,
  before: Machine,
  space: Id<Space>,
  first: Int,
  end: Int,
) -> Bool {
  same_files(now, before) and every other: Id<Space>, address: Int {
    (other == space and first <= address < end)
      or now.seen(other, address) == before.seen(other, address)
  }
}

// Whether a store would have nothing to dirty or to copy. The page is shared and dirty, or else
// it's a copy that the space holds alone.
spec fn Machine.is_ready(self, space: Id<Space>, page: Int) -> Bool {
  slot = @slot_at(space, page) else return false
  match slot.sharing {
    :shared => @is_dirty(slot.file, slot.file_page)
    :private => @memory.is_alone(space, page)
  }
}

// Whether stores to a page take no page fault, whenever it's writable. Where its file ends has no
// part in that.
spec fn Machine.takes_free_stores(self, space: Id<Space>, page: Int) -> Bool {
  entry = entry_at(@spaces, space, page) else return false
  entry.storable() > 0 or (entry.state is :paused and @is_ready(space, page))
}

// A page that took free stores still does, unless it's unmapped, or has to be dirtied or copied.
internal spec fn keeps_free_stores(now: Machine, before: Machine) -> Bool {
  every space: Id<Space>, page: Int {
    if before.takes_free_stores(space, page) and now.is_ready(space, page) {
      now.takes_free_stores(space, page)
    }
  }
}

spec fn Machine.is_free_store(self, space: Id<Space>, address: Int, size: Int) -> Bool {
  place_in_page(address, @memory.page_size) + size <= @memory.page_size
    and @takes_free_stores(space, page_at(address, @memory.page_size))
}

// Whether a store is all in one page, and not all of its bytes would be dropped.
spec fn Machine.lands_in_one_page(self, space: Id<Space>, address: Int, size: Int) -> Bool {
  0 < size <= @memory.page_size - place_in_page(address, @memory.page_size)
    and (@sharing_at(space, address) == :private or @target_of(space, address) is not none)
}

// There has been no page fault and no copy, and no page of memory has been taken.
spec fn costs_nothing(now: Machine, before: Machine) -> Bool {
  now.counts == before.counts and now.memory.used_frames() == before.memory.used_frames()
}

// The rest is for the proof.

// A page has a copy now, which starts as what it showed, and nothing else has changed.
spec fn has_copied(now: Machine, before: Machine, space: Id<Space>, page: Int) -> Bool {
  same_files(now, before) and same_mappings(now, before) and every other: Id<Space>, at: Int {
    now.own_byte(other, at)
      == if other == space and page_at(at, before.memory.page_size) == page {
        before.seen(space, at)
      } else {
        before.own_byte(other, at)
      }
  }
}

// A space holds a copy of a page alone, and it's the same one if it did before. No other has moved.
spec fn has_own_copy(now: Frames, before: Frames, space: Id<Space>, page: Int) -> Bool {
  now.is_alone(space, page) and every other: Id<Space>, at: Int {
    (other == space and at == page and not before.is_alone(space, page))
      or now.copy_at(other, at) == before.copy_at(other, at)
  }
}

// A page is dirty now, and nothing else has changed.
spec fn has_dirtied(now: Machine, before: Machine, file: Id<File>, page: Int) -> Bool {
  same_sizes(now, before)
    and same_bytes(now, before)
    and same_disks(now, before)
    and same_mappings(now, before)
    and same_copies(now, before)
    and every other: Id<File>, at: Int {
      now.is_dirty(other, at) == (before.is_dirty(other, at) or (other == file and at == page))
    }
}

// What a store does if it's all in one page.
spec fn has_stored_piece(
  now: Machine,
  before: Machine,
  space: Id<Space>,
  address: Int,
  bytes: [u8],
) -> Bool {
  page_size = before.memory.page_size
  place = before.place_at(space, address) else return false
  in_file = ((before.size_of(place.file) else 0) - place.offset).clamp(0, bytes.size)
  0 < bytes.size <= page_size - place_in_page(address, page_size)
    and same_mappings(now, before)
    and same_sizes(now, before)
    and same_disks(now, before)
    and if before.sharing_at(space, address) == :shared {
      same_copies(now, before)
        and has_written(now, before, place.file, place.offset, bytes[..in_file])
    } else {
      same_bytes(now, before)
        and same_dirty_pages(now, before)
        and every other: Id<Space>, at: Int {
          now.own_byte(other, at)
            == if other != space or page_at(at, page_size) != page_at(address, page_size) {
              before.own_byte(other, at)
            } else if address <= at < address + bytes.size {
              bytes[at - address]
            } else {
              before.seen(space, at)
            }
        }
    }
}

// Storing bytes[..done] and then the piece bytes[done..end] stores bytes[..end].
proof fn pieces_add_up(
  now: Machine,
  middle: Machine,
  before: Machine,
  space: Id<Space>,
  address: Int,
  bytes: [u8],
  done: Int,
  end: Int,
) {
  require 0 <= done < end <= bytes.size, 0 <= address, address + done <= Int.max_value()
  require has_stored(middle, before, space, address, bytes[..done])
  require has_stored_piece(now, middle, space, address + done, bytes[done..end])
  claim has_stored(now, before, space, address, bytes[..end])

  first = address + done
  prove every at in address..address + end {
    middle.target_of(space, at) == before.target_of(space, at)
  }

  if before.place_at(space, first) is some(start) {
    // The piece is in one page, so its addresses show consecutive bytes of one file.
    prove every at in first..address + end {
      before.place_at(space, at) == Place { file: start.file, offset: start.offset + at - first }
    }

    prove every offset in start.offset..start.offset + end - done {
      if before.sharing_at(space, first) == :shared
          and offset < (before.size_of(start.file) else 0) {
        before.is_hit(space, first, address + end, Place { file: start.file, offset })
      }
    } by {
      prove before.target_of(space, first + offset - start.offset)
          == Place { file: start.file, offset }
        or before.sharing_at(space, first) != :shared
        or offset >= (before.size_of(start.file) else 0)
    }
  }

  // The piece changes only the bytes that it hits.
  prove every file: Id<File>, offset: Int {
    now.byte_of(file, offset) == middle.byte_of(file, offset)
      or before.is_hit(space, first, address + end, Place { file, offset })
  }

  // Those that it hits have its bytes.
  prove every at in first..address + end {
    if before.target_of(space, at) is some(place) {
      now.byte_of(place.file, place.offset) == bytes[at - address]
    }
  }

  // An earlier byte that the piece doesn't hit is still there.
  prove every at in address..first {
    if before.target_of(space, at) is some(place)
        and not before.is_hit(space, at + 1, address + end, place) {
      now.byte_of(place.file, place.offset) == middle.byte_of(place.file, place.offset)
    }
  }

  prove has_stored_in_files(now, before, space, address, bytes[..end])
  prove has_stored_in_copies(now, before, space, address, bytes[..end])
  prove has_dirtied_targets(now, before, space, address, address + end)
}

proof fn private_store_is_contained(
  now: Machine,
  before: Machine,
  space: Id<Space>,
  address: Int,
  bytes: [u8],
) {
  spec end = address + bytes.size

  require has_stored(now, before, space, address, bytes), before.is_private(space, address, end)

  claim is_contained(now, before, space, address, end)

  prove every at in address..end { before.target_of(space, at) is none }
  prove same_files(now, before)
}
