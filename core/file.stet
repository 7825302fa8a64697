// One file's pages, in memory and on its simulated disk.
//
// A clean page is the same in both places, so it's only kept once. The disk gets a frame of its own
// when the page is first dirtied, and writing the page back just gives that frame up.

import idmap { Id }
import ./frames { Frame, Frames, Role, same_frames, same_holds, zero_frame }
import ./intervals { Interval, IntervalTree }
import ./page_map { Page, PageMap }
import ./paging { page_at, page_start, place_in_page }
import ./region { Region }
import ./space { Space }

// A count of bytes, or a position in a file or an address space.
pub type Offset = Int where it >= 0

// The pages first..end.
pub data PageRange { first: Page, end: Page }

pub const all_pages = PageRange { first: 0, end: Int.max_value() }

// One of the places where a file is mapped.
pub data View { space: Id<Space>, region: Region }

pub type File {
  pub readonly size: Offset = 0,
  cache: PageMap<Frame> = PageMap.new(),  // A hole is absent.
  // What the disk still holds for each dirty page.
  dirty: PageMap<Frame> = PageMap.new(),
  views: IntervalTree<View> = IntervalTree.new(),  // By the pages of the file that each shows.
  next_link: Int = 0,
  pub is_removed: Bool = false,
}
  claim are_linked_once(@views, @next_link)

pub fn File.new() -> File {
  claim result.size == 0 and not result.is_removed
  claim every page: Int { result.cached(page) is none and not result.is_dirty(page) }
  claim every view: View, link: Int { not result.has_view(view, link) }

  File {}
}

// Records a place where the file is mapped, and returns the link by which to remove it.
pub fn File.add_view(edit self, view: View) -> Int {
  claim every other: View, link: Int {
    @has_view(other, link)
      == ((old self).has_view(other, link) or (other == view and link == result))
  }

  link = @next_link
  shown = view.region.file_pages()
  @views.add(Interval { first: shown.first, end: shown.end, id: link, value: view })
  @next_link += 1
  link
}

pub fn File.remove_view(edit self, view: View, link: Int) {
  proved require @has_view(view, link)
  claim every other: View, other_link: Int {
    @has_view(other, other_link)
      == ((old self).has_view(other, other_link) and not (other == view and other_link == link))
  }

  @views.remove(view.region.file_first, link)
}

// Changes a view into one that starts at the same page. It keeps its link, and so its place in
// order.
pub fn File.replace_view(edit self, was: ProofOnly<View>, link: Int, view: View) {
  proved require @has_view(was, link) and was.region.file_first == view.region.file_first
  claim every other: View, other_link: Int {
    @has_view(other, other_link)
      == (((old self).has_view(other, other_link) and not (other == was and other_link == link))
        or (other == view and other_link == link))
  }

  shown = view.region.file_pages()
  @views.add(Interval { first: shown.first, end: shown.end, id: link, value: view })
}

pub fn File.is_mapped(self) -> Bool {
  claim result or every view: View, link: Int { not @has_view(view, link) }

  not @views.is_empty()
}

// The places that show any of these pages, in order of offset.
pub fn File.views_of(self, pages: PageRange) -> List<View> {
  claim every view in result {
    view.region.shows_any(pages) and any link: Int { @has_view(view, link) }
  }

  claim every view: View, link: Int {
    if @has_view(view, link) and view.region.shows_any(pages) { result.has(view) }
  }

  found = @views.overlapping(pages.first, pages.end)
  found.map(each => each.value)
}

pub fn File.frame(self, page: Page) -> Frame { @cache.get(page) else zero_frame }

pub fn File.is_clean(self, page: Page) -> Bool { @dirty.get(page) is none }

pub fn File.disk_frame(self, page: Page) -> Frame { @dirty.get(page) else @frame(page) }

// Marks a page as dirty, and returns its frame, ready to be written.
pub fn File.prepare_write(
  edit self,
  id: ProofOnly<Id<File>>,
  edit frames: Frames,
  page: Page,
) -> Frame {
  proved require @is_sound(id, frames) and page_start(page, frames.page_size) < @size
  claim @is_sound(id, frames) and spares_others(frames, old frames, id)
  claim @cached(page) == result and result != zero_frame
  claim if (old self).frame(page) != zero_frame { result == (old self).frame(page) }
  claim every other: Int { other == page or @cached(other) == (old self).cached(other) }
  claim every other: Int {
    @is_dirty(other) == (other == page or (old self).is_dirty(other))
  }

  claim every offset: Int { @byte(frames, offset) == (old self).byte(old frames, offset) }
  claim every offset: Int {
    @disk_byte(frames, offset) == (old self).disk_byte(old frames, offset)
  }

  if @cache.get(page) is some(frame) {
    if @dirty.get(page) is none {
      @dirty.put(page, frames.duplicate(frame, proof_only(:disk(id, page))))
    }

    return frame
  }

  frame = frames.duplicate(zero_frame, proof_only(:cache(id, page)))
  @cache.put(page, frame)
  @dirty.put(page, zero_frame)
  frame
}

// The first run of dirty pages in first..end.
pub fn File.first_dirty_run(self, first: Page, end: Page) -> PageRange? {
  claim every page: Int {
    if first <= page < (result?.first else end) { not @is_dirty(page) }
  }

  claim if result is some(run) {
    first <= run.first < run.end <= end
      and (every page: Int {
        if run.first <= page < run.end { @is_dirty(page) }
      })
      and (run.end == end or not @is_dirty(run.end))
  }

  found = try @dirty.first_stretch(first, end)
  start = found.first
  var next = start + found.values.size
  while next < end
      and @dirty.get(next) is not none
      and @dirty.first_stretch(next, end) is some(more) {
    next += more.values.size
  }

  PageRange { first: start, end: next }
}

// Writes back the dirty pages among `pages`.
pub fn File.write_back(edit self, id: ProofOnly<Id<File>>, edit frames: Frames, pages: PageRange) {
  proved require @is_sound(id, frames)
  claim @is_sound(id, frames) and spares_others(frames, old frames, id)
  claim every page: Int {
    @is_dirty(page) == ((old self).is_dirty(page) and not pages.has(page))
  }

  claim every offset: Int { @byte(frames, offset) == (old self).byte(old frames, offset) }
  claim every offset: Int {
    @disk_byte(frames, offset)
      == if pages.has(page_at(offset, frames.page_size)) {
        (old self).byte(old frames, offset)
      } else {
        (old self).disk_byte(old frames, offset)
      }
  }

  release_pages(edit @dirty, edit frames, pages)
}

pub fn File.grow_to(edit self, size: Offset) { @size = max(@size, size) }

// Cuts the disk's pages too, or their old bytes would come back when the file grew.
pub fn File.shrink_to(edit self, id: ProofOnly<Id<File>>, edit frames: Frames, size: Offset) {
  require size <= @size
  proved require @is_sound(id, frames)
  claim @size == size and @is_sound(id, frames) and spares_others(frames, old frames, id)
  claim every page: Int {
    is_kept = page_start(page, frames.page_size) < size
    @is_dirty(page) == (is_kept and (old self).is_dirty(page))
      and (not is_kept or @cached(page) == (old self).cached(page))
  }

  claim every offset: Int {
    @byte(frames, offset) == if offset < size { (old self).byte(old frames, offset) } else { 0 }
  }

  claim every offset: Int {
    @disk_byte(frames, offset)
      == if offset < size { (old self).disk_byte(old frames, offset) } else { 0 }
  }

  lost = PageRange { first: frames.pages_for(size), end: frames.pages_for(@size) }
  release_pages(edit @cache, edit frames, lost)
  release_pages(edit @dirty, edit frames, lost)
  kept = frames.within_page(size)
  if kept != 0 {
    last = frames.page_of(size)
    if @cache.get(last) is some(frame) { frames.zero_from(frame, kept) }
    if @dirty.get(last) is some(frame) { frames.zero_from(frame, kept) }
  }

  @size = size
}

// Removes some pages from the cache or from the dirty pages, and frees their frames.
fn release_pages(edit held: PageMap<Frame>, edit frames: Frames, pages: PageRange) {
  proved require every page: Int {
    if held.at(page) is some(frame) and frame != zero_frame {
      frames.role(frame) is some(role) and role.page() == page and role.owner() is not none
    }
  }

  claim every page: Int {
    held.at(page) == if pages.has(page) { none } else { (old held).at(page) }
  }

  claim has_released(frames, old frames, old held, pages.first, pages.end)

  var from = pages.first
  while held.first_stretch(from, pages.end) is some(found) {
    decreases pages.end - from
    invariant from == pages.first or pages.first < from <= pages.end
    invariant has_released(frames, old frames, held, pages.first, from)

    for i, frame in found.values {
      invariant has_released(frames, old frames, held, pages.first, found.first + i)

      frames.release(frame)
    }

    from = found.first + found.values.size
  }

  held.remove_in(pages.first, from)
}

// The claims above are written in these terms.

pub spec fn PageRange.has(self, page: Int) -> Bool { @first <= page < @end }

pub spec fn File.has_view(self, view: View, link: Int) -> Bool { is_in_tree(@views, view, link) }

pub spec fn is_in_tree(views: IntervalTree<View>, view: View, link: Int) -> Bool {
  opaque
  Int.min_value() <= link <= Int.max_value() and views.has(Interval {
    first: view.region.file_first,
    end: view.region.shown_page(view.region.end),
    id: link,
    value: view,
  })
}

// Each interval is the pages that its view shows, and has a link of its own.
spec fn are_linked_once(views: IntervalTree<View>, next_link: Int) -> Bool {
  opaque
  (every each: Interval<View> {
    if views.has(each) {
      each.id < next_link
        and each.first == each.value.region.file_first
        and each.end == each.value.region.shown_page(each.value.region.end)
    }
  })
    and every a: Interval<View>, b: Interval<View> {
      if views.has(a) and views.has(b) and a.id == b.id { identical(a, b) }
    }
}

pub spec fn File.is_same_but_views(self, other: File) -> Bool {
  @size == other.size
    and @is_removed == other.is_removed
    and identical(@cache, other.cache)
    and identical(@dirty, other.dirty)
}

pub spec fn File.cached(self, page: Int) -> Frame? { @cache.at(page) }

pub spec fn File.is_dirty(self, page: Int) -> Bool { @dirty.at(page) is not none }

// The byte at an offset, which is 0 past the end.
pub spec fn File.byte(self, frames: Frames, offset: Int) -> u8 {
  frame = @cache.at(page_at(offset, frames.page_size)) else zero_frame
  frames.byte(frame, place_in_page(offset, frames.page_size))
}

pub spec fn File.disk_byte(self, frames: Frames, offset: Int) -> u8 {
  frame = @dirty.at(page_at(offset, frames.page_size)) else return @byte(frames, offset)
  frames.byte(frame, place_in_page(offset, frames.page_size))
}

// Each of the file's frames is its alone, and it has none past its end. Every byte past its end is
// zero, so growing a file has nothing to clear.
pub spec fn File.is_sound(self, id: Id<File>, frames: Frames) -> Bool {
  (every page: Int {
    if @cache.at(page) is some(frame) {
      0 <= page_start(page, frames.page_size) < @size and frames.role(frame) == :cache(id, page)
    }
  })
    and (every page: Int {
      if @dirty.at(page) is some(frame) {
        @cache.at(page) is not none
          and (frame == zero_frame or frames.role(frame) == :disk(id, page))
      }
    })
    and every offset: Int {
      if offset >= @size {
        @byte(frames, offset) == 0 and @disk_byte(frames, offset) == 0
      }
    }
}

// The frames that aren't this file's have kept their roles and their bytes.
pub spec fn spares_others(frames: Frames, before: Frames, id: Id<File>) -> Bool {
  frames.page_size == before.page_size and same_holds(frames, before) and every frame: Frame {
    if before.role(frame) is some(role) and role.owner() != id {
      frames.role(frame) == role and every i: Int { frames.byte(frame, i) == before.byte(frame, i) }
    }
  }
}

// No byte has changed, and no frame has lost its role but those that `held` has in first..end.
spec fn has_released(
  frames: Frames,
  before: Frames,
  held: PageMap<Frame>,
  first: Int,
  end: Int,
) -> Bool {
  same_frames(frames, before) and same_holds(frames, before) and every frame: Frame {
    if before.role(frame) is some(role) {
      frames.role(frame) == role or (first <= role.page() < end and held.at(role.page()) == frame)
    }
  }
}
