// Switching a range of a space between read-only and writable.

part of filemap

// Makes the pages of a range read-only or writable, as mprotect does. The range may have gaps. A
// mapping that's partly in it is split, unless it's already as asked. Private copies are kept.
//
// Switching is free: a page that took stores without a page fault does so again once it's writable,
// unless a fork, a flush or a truncate has left the next store a page to copy or to dirty.
pub fn Machine.set_writable(edit self, space: SpaceId, address: Int, size: Int, is_writable: Bool)
    fails Refusal {
  claim succeeds == is_page_range(address, size, old @memory.page_size)
  claim if fails problem { is_wrong_with(problem, address, size, old @memory.page_size) }
  claim if fails { identical(self, old self) }
  claim if succeeds {
    has_switched(self, old self, space.id, (old self).pages_touched(address, size), is_writable)
  }

  // No byte that anyone sees changes. It takes no page of memory, and nothing is counted.
  claim same_files(self, old self), same_copies(self, old self)
  claim every other: Id<Space>, at: Int { @seen(other, at) == (old self).seen(other, at) } by {
    prove @place_at(other, at) == (old self).place_at(other, at)
  }

  claim every other: Id<Space>, page: Int {
    @fault_in(other, page, :load) == (old self).fault_in(other, page, :load)
  }

  claim identical(@memory, old @memory) and @counts == old @counts

  // Any store that would have been free still is, whenever its page is writable.
  claim every other: Id<Space>, page: Int {
    if (old self).takes_free_stores(other, page) { @takes_free_stores(other, page) }
  }

  pages = @whole_pages(address, size)
  var end = pages.end
  while @spaces.at(space.id).last_region_in(PageRange { ..pages, end }) is some(linked) {
    decreases end
    invariant end <= pages.end and same_files(self, old self)

    // The regions that begin in end..pages.end are done, and the others are as they were.
    invariant every other: Id<Space>, page: Int {
      if other == space.id
          and linked_at(old @spaces, other, page) is some(was)
          and max(was.region.first, pages.first) >= end {
        is_switched(self, old self, other, page, pages, is_writable)
      } else {
        is_left_alone(self, old self, other, page)
      }
    }

    prove linked_at(old @spaces, space.id, max(linked.region.first, pages.first))?.region
      == linked.region
    prove (old self).is_mapped(View { space: space.id, region: linked.region })
    prove every page: Int {
      if linked_at(old @spaces, space.id, page) is some(was)
          and max(linked.region.first, pages.first) <= max(was.region.first, pages.first) < end {
        was.region == linked.region or was.region.end <= pages.first
      }
    } by {
      region_is_whole(old self, space.id, page, pages.first)
    }

    if linked.region.is_writable != is_writable {
      @switch_part(space.id, linked.region, pages, is_writable)
    }

    end = linked.region.overlap(pages).first
  }

  prove every page: Int {
    if linked_at(old @spaces, space.id, page) is some(was)
        and max(was.region.first, pages.first) < end {
      was.region.end <= pages.first
    }
  } by {
    region_is_whole(old self, space.id, page, pages.first)
  }

  prove has_switched(self, old self, space.id, pages, is_writable)
}

// Switches those of a region's pages that are among `pages`, which become a region of their own.
fn Machine.switch_part(
  edit self,
  space: Id<Space>,
  region: Region,
  pages: PageRange,
  is_writable: Bool,
) {
  proved require @is_mapped(View { space, region }) and region.is_writable != is_writable
  proved require max(region.first, pages.first) < min(region.end, pages.end)
  claim same_files(self, old self)
  claim every other: Id<Space>, page: Int {
    if other == space and region.has(page) {
      is_switched(self, old self, space, page, pages, is_writable)
    } else {
      is_left_alone(self, old self, other, page)
    }
  }

  part = region.overlap(pages)
  prove every page: Int {
    if linked_at(@spaces, space, page) is some(linked) {
      @is_mapped(View { space, region: linked.region })
    }
  }

  @split_at(space, part.first)
  @split_at(space, part.end)
  prove every page: Int {
    if region.has(page) {
      linked_at(@spaces, space, page) is some(linked)
        and shows_the_same(linked.region, region)
        and linked.region.is_writable == region.is_writable
        and linked.region.first
          == (if page < part.first {
            region.first
          } else if page < part.end {
            part.first
          } else {
            part.end
          })
        and linked.region.end
          == (if page < part.first {
            part.first
          } else if page < part.end {
            part.end
          } else {
            region.end
          })
    } else {
      linked_at(@spaces, space, page)?.region == linked_at(old @spaces, space, page)?.region
    }
  }

  if not is_writable { @pause_entries(space, part) }
  @mark_region(space, part.first, is_writable)
}

// Marks the region that starts at a page as read-only or writable.
fn Machine.mark_region(edit self, space: Id<Space>, first: Page, is_writable: Bool) {
  spec marked = linked_at(old @spaces, space, first)?.region

  proved require marked is some(whole) and whole.first == first and every page: Int {
    if whole.has(page) and entry_at(@spaces, space, page) is some(entry) {
      is_writable or entry.storable() == 0
    }
  }

  claim same_but_links(@files, @spaces, old @files, old @spaces)
  claim every other: Id<Space>, page: Int {
    linked_at(@spaces, other, page)?.region
      == if other == space and marked is some(whole) and whole.has(page) {
        Region { ..whole, is_writable }
      } else {
        linked_at(old @spaces, other, page)?.region
      }
  }

  linked = @spaces.at(space).linked_region_at(first) else panic("a region starts there")
  relink(edit @files, edit @spaces, space, linked, Region { ..linked.region, is_writable })
}

// Stops some pages' entries from letting stores in. Loads go on using them.
fn Machine.pause_entries(edit self, space: Id<Space>, pages: PageRange) {
  claim same_mappings(self, old self)
  claim every other: Id<Space>, page: Int {
    entry_at(@spaces, other, page)
      == (old self).paused_entry(other, page, other == space and pages.has(page))
  }

  _ = @spaces.at(space).entries.update_in(pages.first, pages.end, entry => entry.paused())
}

// The claims above are written in these terms.

// A space's mappings among `pages` are as asked, and no other space has changed.
spec fn has_switched(
  now: Machine,
  before: Machine,
  space: Id<Space>,
  pages: PageRange,
  is_writable: Bool,
) -> Bool {
  every other: Id<Space>, page: Int {
    if other == space and linked_at(before.spaces, space, page) is not none {
      is_switched(now, before, space, page, pages, is_writable)
    } else {
      is_left_alone(now, before, other, page)
    }
  }
}

// A mapped page is in the right piece of its region. Its entry is the same, or paused if the page
// has become read-only.
spec fn is_switched(
  now: Machine,
  before: Machine,
  space: Id<Space>,
  page: Int,
  pages: PageRange,
  is_writable: Bool,
) -> Bool {
  was = linked_at(before.spaces, space, page) else return false
  linked = linked_at(now.spaces, space, page) else return false
  is_made_read_only = pages.has(page) and was.region.is_writable and not is_writable
  is_piece(linked.region, was.region, page, pages, is_writable)
    and entry_at(now.spaces, space, page) == before.paused_entry(space, page, is_made_read_only)
}

spec fn is_left_alone(now: Machine, before: Machine, space: Id<Space>, page: Int) -> Bool {
  linked_at(now.spaces, space, page)?.region == linked_at(before.spaces, space, page)?.region
    and entry_at(now.spaces, space, page) == entry_at(before.spaces, space, page)
}

// Whether `piece` is what has one of a region's pages, once `pages` are switched. A region is left
// whole if it has none of them, or is already as asked.
spec fn is_piece(
  piece: Region,
  whole: Region,
  page: Int,
  pages: PageRange,
  is_writable: Bool,
) -> Bool {
  (first, end) = (max(whole.first, pages.first), min(whole.end, pages.end))
  if first >= end or whole.is_writable == is_writable { return piece == whole }

  shows_the_same(piece, whole)
    and if page < first {
      piece.first == whole.first and piece.end == first and piece.is_writable == whole.is_writable
    } else if page < end {
      piece.first == first and piece.end == end and piece.is_writable == is_writable
    } else {
      piece.first == end and piece.end == whole.end and piece.is_writable == whole.is_writable
    }
}

// A page's entry, which is paused if it let stores in and the page `is_made_read_only`.
spec fn Machine.paused_entry(self, space: Id<Space>, page: Int, is_made_read_only: Bool) -> Entry? {
  entry = try entry_at(@spaces, space, page)
  if is_made_read_only and entry.state is :open(_) {
    Entry { ..entry, state: :paused }
  } else {
    entry
  }
}

// The region that has a page also has its own first page from `first` on, if there is one.
proof fn region_is_whole(machine: Machine, space: Id<Space>, page: Int, first: Int) {
  require Int.min_value() <= page <= Int.max_value(), 0 <= first <= Int.max_value()
  claim if linked_at(machine.spaces, space, page) is some(linked) and first < linked.region.end {
    linked_at(machine.spaces, space, max(linked.region.first, first)) == linked
  }
}
