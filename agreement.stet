// What holds of every Machine between calls. Files, regions, trees and page tables each have a part
// of the truth, and this says that they agree. None of it is built.

part of filemap

// Each file's frames are its own.
spec fn files_are_sound(memory: Frames, files: IdMap<File>) -> Bool {
  every id: Id<File> {
    if files.get(id) is some(file) { file.is_sound(id, memory) }
  }
}

// A file's tree has just the regions that show that file, in every space.
spec fn views_match_regions(files: IdMap<File>, spaces: IdMap<Space>) -> Bool {
  (every space: Id<Space>, page: Int {
    if linked_at(spaces, space, page) is some(linked) {
      has_view(files, linked.region.file, View { space, region: linked.region }, linked.link)
    }
  })
    and every file: Id<File>, view: View, link: Int {
      if has_view(files, file, view, link) {
        view.region.file == file and every page: Int {
          if view.region.has(page) {
            linked_at(spaces, view.space, page) == LinkedRegion { region: view.region, link }
          }
        }
      }
    }
}

// Each mapped address, and the offset that it shows, is an Int.
spec fn regions_fit(page_size: PageSize, spaces: IdMap<Space>) -> Bool {
  every space: Id<Space>, page: Int {
    if linked_at(spaces, space, page) is some(linked) { linked.region.fits(page_size) }
  }
}

// No page table entry is stale.
spec fn entries_are_right(memory: Frames, files: IdMap<File>, spaces: IdMap<Space>) -> Bool {
  every space: Id<Space>, page: Int {
    if entry_at(spaces, space, page) is some(entry) {
      linked_at(spaces, space, page) is some(linked)
        and is_right(entry, space, page, linked.region, memory, files)
    }
  }
}

// A space only holds the copies that are in its page table.
spec fn copies_have_entries(memory: Frames, spaces: IdMap<Space>) -> Bool {
  every space: Id<Space>, page: Int {
    if memory.copy_at(space, page) is some(frame) { entry_at(spaces, space, page)?.frame == frame }
  }
}

// Filling a hole will find every entry that shows it.
spec fn holes_are_listed(holes: LoadedHoles, spaces: IdMap<Space>) -> Bool {
  every space: Id<Space>, page: Int {
    if entry_at(spaces, space, page)?.frame == zero_frame
        and linked_at(spaces, space, page) is some(linked) {
      holes.has(linked.region.file, loader_in(space, linked.region), linked.region.shown_page(page))
    }
  }
}

// It will find nothing else, and nothing is kept for an entry that's gone.
spec fn listed_holes_have_entries(holes: LoadedHoles, spaces: IdMap<Space>) -> Bool {
  every file: Id<File>, loader: Loader, page: Int {
    if holes.has(file, loader, page) {
      entry_at(spaces, loader.space, page + loader.shift)?.frame == zero_frame
        and linked_at(spaces, loader.space, page + loader.shift) is some(linked)
        and linked.region.file == file
        and loader_in(loader.space, linked.region) == loader
    }
  }
}

// An entry's page is in its file. It has a private copy of that page, or else the file's frame. It
// only lets a store into a copy that nothing else holds, or into the file's frame if that's shared
// and dirty already, and then never past the file's end.
spec fn is_right(
  entry: Entry,
  space: Id<Space>,
  page: Int,
  region: Region,
  memory: Frames,
  files: IdMap<File>,
) -> Bool {
  file = files.get(region.file) else return false
  file_page = region.shown_page(page)
  start = page_start(file_page, memory.page_size)
  if start >= file.size or (entry.storable() > 0 and not region.is_writable) { return false }

  if memory.copy_at(space, page) is not none {
    region.sharing == :private
      and memory.role(entry.frame) == :private_copy(region.file, file_page)
      and (entry.storable() == 0
        or (entry.storable() == memory.page_size and not memory.is_joint(space, page)))
  } else {
    (file.cached(file_page) else zero_frame) == entry.frame
      and (entry.storable() == 0
        or (region.sharing == :shared
          and file.is_dirty(file_page)
          and entry.storable() <= min(memory.page_size, file.size - start)))
  }
}

spec fn Machine.is_mapped(self, view: View) -> Bool {
  every page: Int {
    if view.region.has(page) { linked_at(@spaces, view.space, page)?.region == view.region }
  }
}

// Whether a space's page shows one of these pages of a file.
spec fn Machine.shows(self, space: Id<Space>, page: Int, file: Id<File>, pages: PageRange) -> Bool {
  linked_at(@spaces, space, page) is some(linked)
    and linked.region.file == file
    and pages.has(linked.region.shown_page(page))
}

// Whether a space's page shows one of these pages through one of these views.
spec fn Machine.is_reached(
  self,
  views: [View],
  space: Id<Space>,
  page: Int,
  pages: PageRange,
) -> Bool {
  linked_at(@spaces, space, page) is some(linked)
    and pages.has(linked.region.shown_page(page))
    and any view in views { view.space == space and view.region == linked.region }
}

spec fn linked_at(spaces: IdMap<Space>, space: Id<Space>, page: Int) -> LinkedRegion? {
  (try spaces.get(space)).linked_at(page)
}

spec fn entry_at(spaces: IdMap<Space>, space: Id<Space>, page: Int) -> Entry? {
  (try spaces.get(space)).entries.at(page)
}

spec fn has_view(files: IdMap<File>, file: Id<File>, view: View, link: Int) -> Bool {
  files.get(file) is some(found) and found.has_view(view, link)
}

// An access that finds an entry needs no other test.
proof fn entry_shows_what_is_seen(
  machine: Machine,
  space: Id<Space>,
  address: Int,
  size: Int,
  entry: Entry,
) {
  spec page_size = machine.memory.page_size
  spec within = place_in_page(address, page_size)

  require Int.min_value() <= address <= Int.max_value(), within + size <= page_size
  require entry_at(machine.spaces, space, page_at(address, page_size)) == entry

  claim machine.allows(space, address, address + size, :load)
  claim every i in 0..size {
    machine.memory.byte(entry.frame, within + i) == machine.seen(space, address + i)
  }
}

// An entry that can be stored to has the frame of its own copy, or of the file's page that it
// shows.
proof fn open_entry_has_its_role(machine: Machine, space: Id<Space>, page: Int, entry: Entry) {
  require Int.min_value() <= page <= Int.max_value()
  require entry_at(machine.spaces, space, page) == entry, entry.storable() > 0
  claim machine.slot_at(space, page) is some(slot)
    and machine.memory.role(entry.frame)
      == if slot.sharing == :private {
        Role.private_copy(slot.file, slot.file_page)
      } else {
        Role.cache(slot.file, slot.file_page)
      }

  claim machine.has_copy(space, page) == (machine.slot_at(space, page)?.sharing == :private)
  claim not machine.memory.is_joint(space, page)

  if linked_at(machine.spaces, space, page) is some(linked)
      and machine.files.get(linked.region.file) is some(file) {
    prove is_right(entry, space, page, linked.region, machine.memory, machine.files)
  }
}

// Spaces that hold one copy all have it for the same page of the same file.
proof fn holders_show_one_page(
  machine: Machine,
  space: Id<Space>,
  page: Int,
  other: Id<Space>,
  at: Int,
) {
  require Int.min_value() <= page <= Int.max_value(), Int.min_value() <= at <= Int.max_value()
  claim if machine.memory.copy_at(space, page) is some(frame)
      and machine.memory.copy_at(other, at) == frame {
    linked_at(machine.spaces, space, page) is some(one)
      and linked_at(machine.spaces, other, at) is some(another)
      and one.region.file == another.region.file
      and one.region.shown_page(page) == another.region.shown_page(at)
  }
}
