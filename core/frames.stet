// The simulated physical memory: one block of bytes, handed out a page at a time.

import ./page_map { Page }

pub type PageSize = Int where 1 <= it <= 1 << 30 and it.is_power_of_two()

// The number of a page of physical memory.
pub type Frame = distinct u32

// Stands for every hole in every file, so nothing may write to it.
pub const zero_frame = Frame(0)

pub type Frames {
  pub readonly page_size: PageSize,
  page_bits: Int where 0 <= it <= 30,
  bytes: List<u8>,
  vacant: List<Frame> = [],
}

pub fn Frames.new(page_size: PageSize) -> Frames {
  Frames { page_size, page_bits: u64(page_size).trailing_zeros(), bytes: List.filled(page_size, 0) }
}

// The page that a byte's position is in.
pub fn Frames.page_of(self, position: Int) -> Int { position >> @page_bits }

// How far a position is into its page.
pub fn Frames.within_page(self, position: Int) -> Int { position & (@page_size - 1) }

// How many pages it takes to hold this many bytes.
pub fn Frames.pages_for(self, size: Int) -> Page { @page_of(size) + Int(@within_page(size) != 0) }

// Cuts `size` bytes from `position` at the page boundaries. `visit` gets each piece's page, where
// in that page it starts, and the part of 0..size that it covers.
pub inline fn each_piece(
  page_size: PageSize,
  position: Int,
  size: Size,
  visit: fn(Page, Int, Int, Int),
) {
  var page = position / page_size, within = position % page_size, from = 0
  while from < size {
    to = min(size, from + page_size - within)
    visit(page, within, from, to)
    if to == size { return }
    (page, within, from) = (page + 1, 0, to)
  }
}

pub fn Frames.used_count(self) -> Int { (@bytes.size >> @page_bits) - 1 - @vacant.size }

// Returns a frame that nothing else uses, with the same bytes as `original`.
pub fn Frames.duplicate(edit self, original: Frame) -> Frame {
  frame = @vacant.pop() else { @add_frame() }
  @bytes.copy_items(@start_of(original), @start_of(frame), @page_size)
  frame
}

fn Frames.add_frame(edit self) -> Frame {
  number = u32.of(@bytes.size >> @page_bits) else panic("all 2^32 frames are in use")
  @bytes.grow_by(@page_size, 0)
  Frame(number)
}

pub fn Frames.release(edit self, frame: Frame) {
  if frame != zero_frame { @vacant.push(frame) }
}

pub inline fn Frames.read(self, frame: Frame, within: Int, edit out: [u8]) {
  start = @start_of(frame) + within
  out.copy_from(@bytes[start..start + out.size])
}

pub inline fn Frames.write(edit self, frame: Frame, within: Int, bytes: [u8]) {
  require frame != zero_frame

  start = @start_of(frame) + within
  @bytes[start..start + bytes.size].copy_from(bytes)
}

// Zeroes a frame from `within` to its end.
pub fn Frames.zero_from(edit self, frame: Frame, within: Int) {
  start = @start_of(frame)
  @bytes[start + within..start + @page_size].fill(0)
}

fn Frames.start_of(self, frame: Frame) -> Int { Int(u32(frame)) << @page_bits }
