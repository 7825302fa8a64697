// Creating, removing and forking address spaces, and the private copies that they hold.

part of filemap

// Creates an address space with nothing mapped.
pub fn Machine.create_space(edit self) -> SpaceId {
  claim @has_space(result) and not (old self).has_space(result)
  claim same_files(self, old self), same_slots(self, old self), same_copies(self, old self)

  SpaceId { id: @spaces.add(Space.new()) }
}

pub fn Machine.has_space(self, space: SpaceId) -> Bool { @spaces.has(space.id) }

// Unmaps everything in a space, as a process's exit does, and ends its id.
pub fn Machine.remove_space(edit self, space: SpaceId) {
  claim has_unmapped(self, old self, space.id, all_pages)
  claim every other: SpaceId {
    @has_space(other) == ((old self).has_space(other) and other != space)
  }

  @unmap_pages(space, all_pages)
  _ = @spaces.remove(space.id)
}

// Creates a space that has the same mappings as `parent` and sees the same bytes, as fork does. No
// page is copied: the two hold the parent's private copies jointly, until either stores to one.
pub fn Machine.fork(edit self, parent: SpaceId) -> SpaceId {
  claim every other: SpaceId {
    @has_space(other) == ((old self).has_space(other) or other == result)
  }

  claim not (old self).has_space(result) and has_forked(self, old self, parent.id, result.id)

  // The child sees what its parent does, and no other space sees a change.
  claim every space: Id<Space>, address: Int {
    @seen(space, address)
      == (old self).seen(if space == result.id { parent.id } else { space }, address)
  }

  // It takes no page of memory, and nothing is counted.
  claim @memory.used_frames() == (old @memory).used_frames() and @counts == old @counts

  regions = @spaces.at(parent.id).parts_in(all_pages)
  child = @create_space()
  link_all(edit @files, edit @spaces, child.id, regions)

  // The child's other entries are filled on demand, as any space's are.
  @protect_copies(parent.id, regions)
  @share_copies(parent.id, child.id)
  child
}

// Makes the next store to each of a space's private copies fault.
fn Machine.protect_copies(edit self, space: Id<Space>, regions: [Region]) {
  claim same_mappings(self, old self)
  claim has_protected(@spaces, old @spaces, space, regions)

  for done, each in regions {
    invariant same_mappings(self, old self),
      has_protected(@spaces, old @spaces, space, regions[..done])

    if each.sharing == :shared or not each.is_writable { continue }

    _ = @spaces.at(space).entries.update_in(each.first, each.end, entry => entry.protected())
  }
}

// Gives a child, which has no entries yet, a protected one for each of its parent's private copies.
fn Machine.share_copies(edit self, parent: Id<Space>, child: Id<Space>) {
  proved require every page: Int {
    entry_at(@spaces, child, page) is none
      and linked_at(@spaces, child, page)?.region == linked_at(@spaces, parent, page)?.region
      and (not @has_copy(parent, page) or entry_at(@spaces, parent, page)?.storable() == 0)
  }

  claim same_mappings(self, old self),
    has_shared(@memory, old @memory, parent, child, all_pages.end)

  var inherited = PageMap<Entry>.new(), from = 0
  while @spaces.at(parent).entries.first_stretch(from, all_pages.end) is some(found) {
    decreases all_pages.end - from
    invariant 0 <= from and has_shared(@memory, old @memory, parent, child, from)
    invariant are_entries_for(inherited, @memory, child)

    for i, entry in found.values {
      invariant has_shared(@memory, old @memory, parent, child, found.first + i)
      invariant are_entries_for(inherited, @memory, child)

      prove entry_at(@spaces, parent, found.first + i) == entry
      if not @memory.is_copy(entry.frame) { continue }

      @memory.hold(entry.frame, proof_only((child, found.first + i)))
      inherited.put(found.first + i, entry.protected())
    }

    from = found.first + found.values.size
  }

  @spaces.at(child).entries = inherited
}

// A space's private copies, each of which is a page of memory. Removing the space would free those
// that it holds alone, and none of those that it holds jointly with other spaces.
pub data HeldCopies { alone: Int = 0, jointly: Int = 0 }

// Counts the private copies that a space holds. A file's own pages aren't among them.
pub fn Machine.copies_held(self, space: SpaceId) -> HeldCopies {
  claim are_held(result, @memory, space.id, all_pages.end)

  entries = @spaces.at(space.id).entries
  var held = HeldCopies {}, from = 0
  while entries.first_stretch(from, all_pages.end) is some(found) {
    decreases all_pages.end - from
    invariant 0 <= from and are_held(held, @memory, space.id, from)

    proof gap_adds_nothing(held, @memory, space.id, from, found.first)
    for i, entry in found.values {
      invariant are_held(held, @memory, space.id, found.first + i)

      prove entry_at(@spaces, space.id, found.first + i) == entry
      proof page_adds_itself(@memory, space.id, found.first + i)
      match @memory.hold_count(entry.frame) {
        0 => {}
        1 => held.alone += 1
        else => held.jointly += 1
      }
    }

    from = found.first + found.values.size
  }

  proof gap_adds_nothing(held, @memory, space.id, from, all_pages.end)
  held
}

// The claims above are written in these terms.

// A space's entries in the private, writable ones among these regions are protected. No other has
// changed.
spec fn has_protected(
  now: IdMap<Space>,
  before: IdMap<Space>,
  space: Id<Space>,
  regions: [Region],
) -> Bool {
  every other: Id<Space>, page: Int {
    was = entry_at(before, other, page)
    is_protected = other == space and any each in regions {
      each.sharing == :private and each.is_writable and each.has(page)
    }

    entry_at(now, other, page)
      == if is_protected and was is some(entry) {
        Entry { ..entry, state: :protected }
      } else {
        was
      }
  }
}

// A child holds its parent's copies of the pages before `end`, and nothing else has changed.
spec fn has_shared(
  now: Frames,
  before: Frames,
  parent: Id<Space>,
  child: Id<Space>,
  end: Int,
) -> Bool {
  same_frames(now, before)
    and now.used_frames() == before.used_frames()
    and (every frame: Frame { now.role(frame) == before.role(frame) })
    and every space: Id<Space>, page: Int {
      now.copy_at(space, page)
        == before.copy_at(if space == child and page < end { parent } else { space }, page)
    }
}

// Whether a page table has a protected entry for each of a space's copies, and no other.
spec fn are_entries_for(entries: PageMap<Entry>, memory: Frames, space: Id<Space>) -> Bool {
  every page: Int {
    entries.at(page)
      == if memory.copy_at(space, page) is some(frame) {
        Entry { frame, state: :protected }
      } else {
        none
      }
  }
}

// Whether these are the numbers of a space's copies among the pages before `end`.
spec fn are_held(held: HeldCopies, memory: Frames, space: Id<Space>, end: Int) -> Bool {
  held.alone == alone_before(memory, space, end)
    and held.jointly == joint_before(memory, space, end)
}

spec fn alone_before(memory: Frames, space: Id<Space>, end: Int) -> Int {
  opaque
  range_list(0, end).count(page => memory.is_alone(space, page))
}

spec fn joint_before(memory: Frames, space: Id<Space>, end: Int) -> Int {
  opaque
  range_list(0, end).count(page => memory.is_joint(space, page))
}

proof fn page_adds_itself(memory: Frames, space: Id<Space>, page: Int) {
  require 0 <= page
  claim alone_before(memory, space, page + 1)
    == alone_before(memory, space, page) + Int(memory.is_alone(space, page))
  claim joint_before(memory, space, page + 1)
    == joint_before(memory, space, page) + Int(memory.is_joint(space, page))
}

proof fn gap_adds_nothing(
  held: HeldCopies,
  memory: Frames,
  space: Id<Space>,
  first: Int,
  end: Int,
) {
  require 0 <= first <= end and are_held(held, memory, space, first)
  require every page in first..end { memory.copy_at(space, page) is none }
  claim are_held(held, memory, space, end)
}
