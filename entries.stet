// Filling page table entries, and taking them back when the file changes underneath them.

part of filemap

inline fn Machine.entry(self, space: SpaceId, page: Int) -> Entry? {
  @spaces.at(space.id).entries.get(page)
}

fn Machine.checked_region(self, space: SpaceId, page: Page) -> Region {
  @spaces.at(space.id).region_at(page) else panic("an access is checked before it's made")
}

fn loader_in(space: Id<Space>, region: Region) -> Loader {
  Loader { space, shift: region.first - region.file_first }
}

fn Machine.fill_for_load(edit self, space: SpaceId, page: Page) -> Entry {
  proved require @fault_in(space.id, page, :load) is none
    and entry_at(@spaces, space.id, page) is none
  claim entry_at(@spaces, space.id, page) == result and looks_same(self, old self)

  region = @checked_region(space, page)
  file_page = region.file_page(page)
  entry = Entry { frame: @files.at(region.file).frame(file_page), state: :protected }
  @spaces.at(space.id).entries.put(page, entry)
  if entry.frame == zero_frame {
    @holes.add(region.file, loader_in(space.id, region), file_page)
  }

  @counts.filled += 1
  entry
}

// How many of a page's bytes can be stored to. In a shared page, that's those before the file's
// end.
fn Machine.storable_size(self, region: Region, page: Page) -> Int {
  match region.sharing {
    :private => @page_size()
    :shared => {
      start = @memory.start_of(region.file_page(page))
      min(@page_size(), @files.at(region.file).size - start)
    }
  }
}

// Lets stores into all of a page's `storable` bytes, by a page fault if it needs one.
inline fn Machine.open_entry(
  edit self,
  space: SpaceId,
  page: Page,
  region: Region,
  storable: Int,
) -> Entry {
  proved require @fault_in(space.id, page, :store) is none
  proved require linked_at(@spaces, space.id, page)?.region == region
  proved require storable == @storable_size(region, page)
  claim entry_at(@spaces, space.id, page) == result and result.storable() == storable
  claim match region.sharing {
    :private => has_copied(self, old self, space.id, page)
    :shared => has_dirtied(self, old self, region.file, region.shown_page(page))
  }

  claim same_holds(@memory, old @memory) or has_own_copy(@memory, old @memory, space.id, page)
  claim if (old self).takes_free_stores(space.id, page) { costs_nothing(self, old self) }

  frame = @frame_for_free_store(space, page, region) else {
    @counts.filled += 1
    match region.sharing {
      :private => @own_copy(space, page, region)
      :shared => @dirty_frame(region.file, region.file_page(page))
    }
  }

  prove if region.sharing == :private { has_copied(self, old self, space.id, page) }
  prove if region.sharing == :shared {
    has_dirtied(self, old self, region.file, region.shown_page(page))
  }

  spec prepared = self
  entry = Entry { frame, state: :open(u32(storable)) }
  @spaces.at(space.id).entries.put(page, entry)
  prove looks_same(self, prepared)
  entry
}

// Decides whether a store to a writable page is a page fault. It returns none if so, and otherwise
// the frame to store to.
inline fn Machine.frame_for_free_store(self, space: SpaceId, page: Page, region: Region) -> Frame? {
  proved require linked_at(@spaces, space.id, page)?.region == region
  claim result
    == if @takes_free_stores(space.id, page) {
      entry_at(@spaces, space.id, page)?.frame
    } else {
      none
    }

  claim result is none or @is_ready(space.id, page)

  entry = try @entry(space, page)
  is_free = match (entry.state, region.sharing) {
    (:protected, _) => false
    // The store has only met the file's end, or where that used to be.
    (:open(_), _) => true
    // A fork or a flush may have come while the page was read-only.
    (:paused, :private) => @memory.hold_count(entry.frame) == 1
    (:paused, :shared) => not @files.at(region.file).is_clean(region.file_page(page))
  }

  if is_free { entry.frame } else { none }
}

// Returns a copy of a private page that the space holds alone, which it makes if there's none yet.
fn Machine.own_copy(edit self, space: SpaceId, page: Page, region: Region) -> Frame {
  proved require @fault_in(space.id, page, :store) is none and region.sharing == :private
  proved require linked_at(@spaces, space.id, page)?.region == region
  claim has_copied(self, old self, space.id, page)
  claim @memory.copy_at(space.id, page) == result
    and has_own_copy(@memory, old @memory, space.id, page)

  file_page = region.file_page(page)
  shown = @entry(space, page)?.frame else @files.at(region.file).frame(file_page)
  if @memory.hold_count(shown) == 1 { return shown }

  prove every at: Int {
    if page_at(at, @memory.page_size) == page {
      @memory.byte(shown, place_in_page(at, @memory.page_size)) == @seen(space.id, at)
    }
  }

  frame =
    @memory.make_copy(shown, proof_only((region.file, file_page)), proof_only((space.id, page)))
  @spaces.at(space.id).entries.put(page, Entry { frame, state: :protected })
  if shown == zero_frame {
    @holes.remove_in(region.file, loader_in(space.id, region), file_page, file_page + 1)
  }

  @counts.copied += 1
  frame
}

// Marks a file's page as dirty, and returns its frame. A hole gets a new frame, so whoever had it
// mapped as zeros has to fault again.
fn Machine.dirty_frame(edit self, file: Id<File>, page: Page) -> Frame {
  proved require @size_of(file) is some(size) and page_start(page, @memory.page_size) < size
  claim @files.get(file) is some(found) and found.cached(page) == result and result != zero_frame
  claim has_dirtied(self, old self, file, page)

  if @files.at(file).frame(page) == zero_frame { @drop_hole_entries(file, page) }
  @files.at(file).prepare_write(proof_only(file), edit @memory, page)
}

fn Machine.drop_hole_entries(edit self, file: Id<File>, page: Page) {
  proved require page < Int.max_value()
  claim same_mappings(self, old self), same_copies(self, old self)
  claim every space: Id<Space>, at: Int {
    is_stale = (old self).shows(space, at, file, PageRange { first: page, end: page + 1 })
      and entry_at(old @spaces, space, at)?.frame == zero_frame
    entry_at(@spaces, space, at) == if is_stale { none } else { entry_at(old @spaces, space, at) }
  }

  loaders = @holes.loaders_of(file, page)
  for done, loader in loaders {
    invariant same_mappings(self, old self)
    invariant every space: Id<Space>, at: Int {
      is_stale = any each in loaders[..done] { each.space == space and page + each.shift == at }
      entry_at(@spaces, space, at) == if is_stale { none } else { entry_at(old @spaces, space, at) }
    }

    at = page + loader.shift
    @spaces.at(loader.space).entries.remove_in(at, at + 1)
    @holes.remove_in(file, loader, page, page + 1)
    @counts.dropped += 1
  }
}

// Makes the next store to each of these pages fault, so that it's marked as dirty again.
fn Machine.protect_entries(edit self, file: Id<File>, pages: PageRange) {
  claim same_mappings(self, old self), same_copies(self, old self)
  claim every space: Id<Space>, page: Int {
    entry_at(@spaces, space, page)
      == (old self).protected_entry(space, page, (old self).shows(space, page, file, pages))
  }

  views = @views_of(file, pages)
  for done, view in views {
    invariant same_mappings(self, old self)
    invariant every space: Id<Space>, page: Int {
      entry_at(@spaces, space, page) == (old self).protected_entry(
        space,
        page,
        (old self).is_reached(views[..done], space, page, pages),
      )
    }

    if view.region.sharing == :private or not view.region.is_writable { continue }

    showing = view.region.pages_showing(pages)
    @counts.protected += @spaces.at(view.space).entries
      .update_in(showing.first, showing.end, entry => entry.protected())
  }
}

// Takes back the entries for what a file is about to lose, as it's shortened to `size`.
fn Machine.cut_entries(edit self, file: Id<File>, size: Offset) {
  claim same_files(self, old self),
    same_mappings(self, old self),
    has_cut_copies(self, old self, file, size),
    moves_no_copy(self, old self)
  claim every space: Id<Space>, page: Int {
    entry_at(@spaces, space, page) == (old self).entry_once_cut(space, page, file, size)
  }

  lost = PageRange { first: @memory.pages_for(size), end: @memory.pages_for(@files.at(file).size) }
  @drop_lost_entries(file, lost)
  kept = @memory.within_page(size)
  if kept != 0 { @trim_entries(file, lost.first - 1, kept) }
}

fn Machine.drop_lost_entries(edit self, file: Id<File>, lost: PageRange) {
  claim same_files(self, old self), same_mappings(self, old self), same_frames(@memory, old @memory)
  claim moves_no_copy(self, old self)
  claim every space: Id<Space>, page: Int {
    entry_at(@spaces, space, page)
      == if (old self).shows(space, page, file, lost) {
        none
      } else {
        entry_at(old @spaces, space, page)
      }
  }

  views = @views_of(file, lost)
  for done, view in views {
    invariant same_mappings(self, old self), same_frames(@memory, old @memory)
    invariant moves_no_copy(self, old self)
    invariant every space: Id<Space>, page: Int {
      entry_at(@spaces, space, page)
        == if (old self).is_reached(views[..done], space, page, lost) {
          none
        } else {
          entry_at(old @spaces, space, page)
        }
    }

    @drop_entries(view.space, view.region, view.region.pages_showing(lost))
  }
}

// A file's new last page stays mapped, but loses all after its first `kept` bytes.
fn Machine.trim_entries(edit self, file: Id<File>, last: Page, kept: Int) {
  proved require 0 < kept < @memory.page_size and last < Int.max_value()
  claim same_files(self, old self), same_mappings(self, old self), same_holds(@memory, old @memory)
  claim every space: Id<Space>, page: Int {
    is_trimmed = (old self).shows(space, page, file, PageRange { first: last, end: last + 1 })
    has_trimmed(self, old self, space, page, if is_trimmed { kept } else { @memory.page_size })
  }

  pages = PageRange { first: last, end: last + 1 }
  views = @views_of(file, pages)
  var zeroed = Set<Frame>()
  for done, view in views {
    invariant same_files(self, old self), same_mappings(self, old self)
    invariant same_holds(@memory, old @memory), are_zero_from(@memory, zeroed, kept)

    // A joint copy is trimmed by the time that the first of its holders has been reached.
    invariant every space: Id<Space>, page: Int {
      ((old self).shows(space, page, file, pages)
          and has_trimmed(self, old self, space, page, kept))
        or (not (old self).is_reached(views[..done], space, page, pages)
          and has_trimmed(self, old self, space, page, @memory.page_size))
    }

    at = view.region.pages_showing(pages).first

    // Whoever else holds this view's copy has it for the same page of the file.
    prove (old self).shows(view.space, at, file, pages)
    prove every space: Id<Space>, page: Int {
      if @memory.copy_at(space, page) is some(frame) and @memory.copy_at(view.space, at) == frame {
        (old self).shows(space, page, file, pages)
      }
    } by {
      holders_show_one_page(old self, view.space, at, space, page)
    }

    @trim_entry(view, at, kept, edit zeroed)
  }
}

// `zeroed` has the joint copies that are done, so that each is only zeroed for one of its holders.
fn Machine.trim_entry(edit self, view: View, page: Page, kept: Int, edit zeroed: Set<Frame>) {
  proved require 0 < kept < @memory.page_size
    and linked_at(@spaces, view.space, page)?.region == view.region
  proved require are_zero_from(@memory, zeroed, kept)
  claim are_zero_from(@memory, zeroed, kept)
  claim same_files(self, old self), same_mappings(self, old self), same_holds(@memory, old @memory)
  claim every space: Id<Space>, at: Int {
    is_trimmed = (space == view.space and at == page)
      or (@memory.copy_at(space, at) is some(frame) and @memory.copy_at(view.space, page) == frame)
    has_trimmed(self, old self, space, at, if is_trimmed { kept } else { @memory.page_size })
  }

  entry = @spaces.at(view.space).entries.get(page) else return
  prove every space: Id<Space>, at: Int {
    if entry_at(@spaces, space, at) is some(other) {
      other.storable() <= @memory.page_size
        and (@memory.copy_at(space, at) else other.frame) == other.frame
    }
  }

  if entry.is_private_copy(view.region, @memory) {
    if @memory.hold_count(entry.frame) > 1 and not zeroed.add(entry.frame) { return }

    @memory.zero_from(entry.frame, kept)
  } else if entry.state is :open(storable) and storable > kept {
    @spaces.at(view.space).entries.put(page, Entry { ..entry, state: :open(u32(kept)) })
  }
}

fn Machine.views_of(self, file: Id<File>, pages: PageRange) -> List<View> {
  claim every view in result {
    view.region.file == file and view.region.shows_any(pages) and @is_mapped(view)
  }

  claim every space: Id<Space>, page: Int {
    @is_reached(result, space, page, pages) == @shows(space, page, file, pages)
  }

  @files.at(file).views_of(pages)
}

fn Machine.drop_entries(edit self, space: Id<Space>, region: Region, pages: PageRange) {
  proved require every page: Int {
    if pages.has(page) { linked_at(@spaces, space, page)?.region == region }
  }

  claim same_mappings(self, old self)
  claim has_freed_copies(@memory, old @memory, space, pages.first, pages.end)
  claim every other: Id<Space>, page: Int {
    entry_at(@spaces, other, page)
      == if other == space and pages.has(page) { none } else { entry_at(old @spaces, other, page) }
  }

  edit entries = @spaces.at(space).entries
  loader = loader_in(space, region)
  var from = pages.first
  while entries.first_stretch(from, pages.end) is some(found) {
    decreases pages.end - from
    invariant from == pages.first or pages.first < from <= pages.end
    invariant has_freed_copies(@memory, old @memory, space, pages.first, from)
    invariant every file: Id<File>, other: Loader, page: Int {
      is_dropped =
        file == region.file and other == loader and pages.first <= page + loader.shift < from
      @holes.has(file, other, page) == ((old @holes).has(file, other, page) and not is_dropped)
    }

    for i, entry in found.values {
      invariant has_freed_copies(@memory, old @memory, space, pages.first, found.first + i)

      prove entries.at(found.first + i) == entry
      if entry.is_private_copy(region, @memory) {
        @memory.let_go(entry.frame, proof_only((space, found.first + i)))
      }
    }

    @counts.dropped += found.values.size
    from = found.first + found.values.size
    if found.values.any(entry => entry.frame == zero_frame) {
      @holes.remove_in(region.file, loader, region.file_page(found.first), region.file_page(from))
    }
  }

  entries.remove_in(pages.first, from)
  prove holes_are_listed(@holes, @spaces)
  prove listed_holes_have_entries(@holes, @spaces)
}

// The claims above are written in these terms.

// A page's entry, which is protected if it's shared and `is_flushed`. One in a read-only mapping
// is left alone, so it stays paused if it was.
spec fn Machine.protected_entry(self, space: Id<Space>, page: Int, is_flushed: Bool) -> Entry? {
  entry = try entry_at(@spaces, space, page)
  if is_flushed
      and @slot_at(space, page) is some(slot)
      and slot.sharing == :shared
      and slot.is_writable {
    Entry { ..entry, state: :protected }
  } else {
    entry
  }
}

// A space has let go of its copies of first..end. No byte has changed, and no frame has lost its
// role but a copy that nothing holds any more.
spec fn has_freed_copies(
  now: Frames,
  before: Frames,
  space: Id<Space>,
  first: Int,
  end: Int,
) -> Bool {
  same_frames(now, before)
    and (every other: Id<Space>, page: Int {
      now.copy_at(other, page)
        == if other == space and first <= page < end { none } else { before.copy_at(other, page) }
    })
    and every frame: Frame {
      now.role(frame) == before.role(frame)
        or (before.role(frame) is some(:private_copy(_, _)) and now.role(frame) is none)
    }
}

// A page's entry has lost all after its first `kept` bytes: a copy's are zeros, and the file's
// can't be stored to.
spec fn has_trimmed(now: Machine, before: Machine, space: Id<Space>, page: Int, kept: Int) -> Bool {
  entry = entry_at(before.spaces, space, page) else return entry_at(now.spaces, space, page) is none
  after = entry_at(now.spaces, space, page) else return false
  if before.has_copy(space, page) {
    after == entry and every i in 0..before.memory.page_size {
      now.memory.byte(entry.frame, i)
        == if i < kept { before.memory.byte(entry.frame, i) } else { 0 }
    }
  } else {
    after.frame == entry.frame
      and (after.state is :paused) == (entry.state is :paused)
      and after.storable() == min(entry.storable(), kept)
  }
}

spec fn are_zero_from(memory: Frames, zeroed: Set<Frame>, kept: Int) -> Bool {
  every frame: Frame, i: Int {
    if zeroed.has(frame) and i >= kept { memory.byte(frame, i) == 0 }
  }
}

// What becomes of a page's entry when a file is shortened to `size`. It only changes if it shows
// some of what's lost.
spec fn Machine.entry_once_cut(
  self,
  space: Id<Space>,
  page: Int,
  file: Id<File>,
  size: Int,
) -> Entry? {
  entry = try entry_at(@spaces, space, page)
  slot = try @slot_at(space, page)
  kept = size - page_start(slot.file_page, @memory.page_size)
  if slot.file != file { return entry }
  if kept <= 0 { return none }
  if slot.sharing == :shared and kept < entry.storable() {
    Entry { ..entry, state: :open(u32(kept)) }
  } else {
    entry
  }
}

// No entry shows a page that's wholly beyond `size` in a file, or lets a shared store go past it.
spec fn Machine.entries_stop_at(self, file: Id<File>, size: Int) -> Bool {
  every space: Id<Space>, page: Int {
    if entry_at(@spaces, space, page) is some(entry)
        and @slot_at(space, page) is some(slot)
        and slot.file == file {
      kept = size - page_start(slot.file_page, @memory.page_size)
      kept > 0 and (slot.sharing == :private or entry.storable() <= kept)
    }
  }
}
