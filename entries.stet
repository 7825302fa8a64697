// Filling page table entries, and taking them back when the file changes underneath them.

part of filemap

inline fn Machine.entry(self, space: SpaceId, page: Int) -> Entry? {
  @spaces.at(space.id).entries.get(page)
}

fn Machine.checked_region(self, space: SpaceId, page: Page) -> Region {
  @spaces.at(space.id).region_at(page) else panic("an access is checked before it's made")
}

fn Machine.fill_for_load(edit self, space: SpaceId, page: Page) -> Entry {
  touched = @checked_region(space, page)
  frame = @files.at(touched.file).frame_to_map(touched.file_page(page))
  @fill(space, page, Entry { frame })
}

fn Machine.fill(edit self, space: SpaceId, page: Page, entry: Entry) -> Entry {
  @spaces.at(space.id).entries.put(page, entry)
  @counts.filled += 1
  entry
}

// Marks a file's page as dirty, and returns its frame. A hole gets a new frame, so whoever had it
// mapped as zeros has to fault again.
fn Machine.dirty_frame(edit self, file: Id<File>, page: Page) -> Frame {
  if @files.at(file).is_mapped_hole(page) {
    pages = PageRange { first: page, end: page + 1 }
    for view in @views_of(file, pages) {
      @drop_entries(view.space, view.region.pages_showing(pages))
    }
  }

  @files.at(file).prepare_write(edit @memory, page)
}

// Takes back the entries for what a file is about to lose, as it's shortened to `size`.
fn Machine.cut_entries(edit self, file: Id<File>, size: Int) {
  lost = PageRange { first: @memory.pages_for(size), end: @memory.pages_for(@files.at(file).size) }
  for view in @views_of(file, lost) { @drop_entries(view.space, view.region.pages_showing(lost)) }
}

fn Machine.views_of(self, file: Id<File>, pages: PageRange) -> List<View> {
  @files.at(file).views.overlapping(pages.first, pages.end).map(found => found.value)
}

fn Machine.drop_entries(edit self, space: Id<Space>, pages: PageRange) {
  @spaces.at(space).entries.drain(pages.first, pages.end, (_, _) => @counts.dropped += 1)
}
