// One file's pages, in memory and on its simulated disk.
//
// A clean page is the same in both places, so it's only kept once. The disk gets a frame of its own
// when the page is first dirtied, and writing the page back just gives that frame up.

import idmap { Id }
import ./frames { Frame, Frames, Holder, zero_frame }
import ./intervals { Interval, IntervalTree }
import ./page_map { Page, PageMap }
import ./paging { page_at, page_start, place_in_page }
import ./region { Region }
import ./space { Space }

// A count of bytes, or a position in a file or an address space.
pub type Offset = Int where it >= 0

// The pages first..end.
pub data PageRange { first: Page, end: Page }

pub const all_pages = PageRange { first: 0, end: Int.max_value() }

// One of the places where a file is mapped.
pub data View { space: Id<Space>, region: Region }

pub type File {
  pub readonly size: Offset = 0,
  // A hole is absent, or `zero_frame` once it's been mapped.
  cache: PageMap<Frame> = PageMap.new(),
  // What the disk still holds for each dirty page.
  dirty: PageMap<Frame> = PageMap.new(),
  pub views: IntervalTree<View> = IntervalTree.new(),  // By the pages of the file that each shows.
  pub is_removed: Bool = false,
}

pub fn File.new() -> File { File {} }

pub fn File.frame(self, page: Page) -> Frame { @cache.get(page) else zero_frame }

// Like `frame`, but remembers that a page table may refer to a hole.
pub fn File.frame_to_map(edit self, page: Page) -> Frame {
  if @cache.get(page) is some(frame) { return frame }

  @cache.put(page, zero_frame)
  zero_frame
}

pub fn File.is_mapped_hole(self, page: Page) -> Bool { @cache.get(page) == zero_frame }

pub fn File.disk_frame(self, page: Page) -> Frame { @dirty.get(page) else @frame(page) }

// Marks a page as dirty, and returns its frame, ready to be written.
pub fn File.prepare_write(
  edit self,
  id: ProofOnly<Id<File>>,
  edit frames: Frames,
  page: Page,
) -> Frame {
  if @cache.get(page) is some(frame) and frame != zero_frame {
    if @dirty.get(page) is none {
      @dirty.put(page, frames.duplicate(frame, proof_only(:disk(id, page))))
    }

    return frame
  }

  frame = frames.duplicate(zero_frame, proof_only(:cache(id, page)))
  @cache.put(page, frame)
  @dirty.put(page, zero_frame)
  frame
}

// Writes back the dirty pages among `pages`, and returns them as ascending runs.
pub fn File.write_back(edit self, edit frames: Frames, pages: PageRange) -> List<PageRange> {
  var runs = List<PageRange>()
  var from = pages.first
  while @dirty.first_in(from, pages.end) is some((page, outdated)) {
    frames.release(outdated)
    add_to_runs(edit runs, page)
    from = page + 1
  }

  @dirty.remove_in(pages.first, from)
  runs
}

fn add_to_runs(edit runs: List<PageRange>, page: Page) {
  // No page is lost or added, and pages that come in ascending order make runs that can't be
  // joined.
  claim if are_apart(old runs) {
    every other: Int {
      is_in_runs(runs, other) == (other == page or is_in_runs(old runs, other))
    }
  }

  claim if are_apart(old runs) and (old runs).all(run => run.end <= page) { are_apart(runs) }

  if edit runs.last() is some(run) and run.end == page {
    run.end += 1
  } else {
    runs.push(PageRange { first: page, end: page + 1 })
  }
}

spec fn is_in_runs(runs: [PageRange], page: Int) -> Bool {
  any run in runs { run.first <= page < run.end }
}

// No run is empty, and there's a gap between each and the next.
spec fn are_apart(runs: [PageRange]) -> Bool {
  (every run in runs { run.first < run.end })
    and every i in 1..runs.size { runs[i - 1].end < runs[i].first }
}

pub fn File.grow_to(edit self, size: Offset) { @size = max(@size, size) }

// Cuts the disk's pages too, or their old bytes would come back when the file grew.
pub fn File.shrink_to(edit self, edit frames: Frames, size: Offset) {
  require size <= @size

  cut_pages(edit @cache, edit frames, size)
  cut_pages(edit @dirty, edit frames, size)
  @size = size
}

fn cut_pages(edit pages: PageMap<Frame>, edit frames: Frames, size: Offset) {
  var from = frames.pages_for(size)
  while pages.first_in(from, Int.max_value()) is some((page, frame)) {
    frames.release(frame)
    from = page + 1
  }

  pages.remove_in(frames.pages_for(size), from)
  within = frames.within_page(size)
  if within != 0 and pages.get(frames.page_of(size)) is some(frame) {
    frames.zero_from(frame, within)
  }
}
