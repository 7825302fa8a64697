// Switching a range of a space between read-only and writable.

part of filemap

// Makes the pages of a range read-only or writable, as mprotect does. The range may have gaps. A
// mapping that's partly in it is split, unless it's already as asked. Private copies are kept.
//
// Switching is free: a page that took stores without a page fault does so again once it's writable,
// unless a fork, a flush or a truncate has left the next store a page to copy or to dirty.
pub fn Machine.set_writable(edit self, space: SpaceId, address: Int, size: Int, is_writable: Bool)
    fails Refusal {
  pages = @whole_pages(address, size)
  for part in @spaces.at(space.id).parts_in(pages) {
    if part.is_writable == is_writable { continue }

    @split_at(space.id, part.first)
    @split_at(space.id, part.end)
    if not is_writable { @pause_entries(space.id, part) }
    @mark_region(space.id, part, is_writable)
  }
}

// Splits the region that has a page in two, unless it starts there.
fn Machine.split_at(edit self, space: Id<Space>, page: Page) {
  linked = @spaces.at(space).linked_region_at(page) else return
  below = linked.region.part_in(0, page) else return
  above = linked.region.part_in(page, Int.max_value()) else panic("the region has the page")
  relink(edit @files, edit @spaces, space, linked, below)
  link(edit @files, edit @spaces, space, above)
}

fn Machine.mark_region(edit self, space: Id<Space>, marked: Region, is_writable: Bool) {
  linked = @spaces.at(space).linked_region_at(marked.first) else panic("the region is mapped")
  relink(edit @files, edit @spaces, space, linked, Region { ..marked, is_writable })
}

// Stops a region's entries from letting stores in. Loads go on using them.
fn Machine.pause_entries(edit self, space: Id<Space>, holder: Region) {
  _ = @spaces.at(space).entries.update_in(holder.first, holder.end, entry => {
    Entry { frame: entry.frame, is_paused: entry.is_paused or entry.storable > 0 }
  })
}

// Lets stores into a writable page's entry again, with no page fault, if it was paused. Forks,
// flushes and truncates may have come since, so this waits for a store and looks at the page then.
fn Machine.resume_entry(edit self, space: SpaceId, page: Page) {
  entry = @entry(space, page) else return
  if not entry.is_paused { return }

  touched = @checked_region(space, page)
  storable = match touched.sharing {
    :private => if @memory.hold_count(entry.frame) == 1 { @page_size() } else { return }
    :shared => {
      file_page = touched.file_page(page)
      if @files.at(touched.file).is_clean(file_page) { return }
      @bytes_in_page(touched.file, file_page)
    }
  }

  @spaces.at(space.id).entries.put(page, Entry { frame: entry.frame, storable: u32(storable) })
}
