// One file's pages.

import ./frames { Frame, Frames, zero_frame }
import ./page_map { Page, PageMap }

// A count of bytes, or a position in a file or an address space.
pub type Offset = Int where it >= 0

// Every byte of a frame that's past `size` is zero, so growing a file has nothing to clear.
pub type File {
  pub readonly size: Offset = 0,
  cache: PageMap<Frame> = PageMap.new(),  // A page that isn't here is a hole.
}

pub fn File.new() -> File { File {} }

pub fn File.frame(self, page: Page) -> Frame { @cache.get(page) else zero_frame }

// Returns the page's frame, ready to be written.
pub fn File.prepare_write(edit self, edit frames: Frames, page: Page) -> Frame {
  if @cache.get(page) is some(frame) { return frame }

  frame = frames.duplicate(zero_frame)
  @cache.put(page, frame)
  frame
}

pub fn File.grow_to(edit self, size: Offset) { @size = max(@size, size) }

pub fn File.shrink_to(edit self, edit frames: Frames, size: Offset) {
  require size <= @size

  @cache.drain(frames.pages_for(size), frames.pages_for(@size), (_, frame) => frames.release(frame))
  within = frames.within_page(size)
  if within != 0 and @cache.get(frames.page_of(size)) is some(frame) {
    frames.zero_from(frame, within)
  }

  @size = size
}
