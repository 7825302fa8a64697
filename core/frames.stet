// The simulated physical memory: one block of bytes, handed out a page at a time.

import idmap { Id }
import ./file { File }
import ./page_map { Page }
import ./paging { PageSize, page_at, page_start, place_in_page }
import ./space { Space }

// The number of a page of physical memory.
pub type Frame = distinct u32

// Stands for every hole in every file, so nothing may write to it.
pub const zero_frame = Frame(0)

// What a frame is used for: a file's page, what the disk has for one, or a private copy of one.
// Proofs keep one role for each frame, and so know that a write to it changes nothing else.
pub spec type Role = cache(Id<File>, Int) | disk(Id<File>, Int) | private_copy(Id<File>, Int)

// A space that holds a private copy, and the page where it has it.
pub type Site = (Id<Space>, Int)

pub spec fn Role.page(self) -> Int {
  match self {
    :cache(_, page) | :disk(_, page) | :private_copy(_, page) => page
  }
}

// The file that changes and frees a frame. A private copy names the file that it came from, but has
// no owner: the file has to leave it alone, and it's freed when its last holder lets go.
pub spec fn Role.owner(self) -> Id<File>? {
  match self {
    :cache(file, _) | :disk(file, _) => file
    :private_copy(_, _) => none
  }
}

// Some bytes that are all in one page, from `within` on.
pub data Piece { page: Int, within: Int, size: Size }

pub type Frames {
  pub readonly page_size: PageSize,
  page_bits: Int where 0 <= it <= 30,
  bytes: List<u8>,
  vacant: List<Frame> = [],
  // For each frame, how many spaces hold it as a private copy. That's 0 for any other frame.
  hold_counts: List<Size> = [0],
  roles: ProofOnly<SpecMap<Frame, Role>> = proof_only(SpecMap()),
  copies: ProofOnly<SpecMap<Site, Frame>> = proof_only(SpecMap()),
}
  claim @page_size == 1 << @page_bits
  claim is_accounted_for(@bytes.size, @page_size, @vacant, @roles)
  claim are_counted(@hold_counts, @copies, @roles)
  claim @bytes.size >= @page_size and every i in 0..@page_size { @bytes[i] == 0 }

pub fn Frames.new(page_size: PageSize) -> Frames {
  claim result.page_size == page_size

  Frames { page_size, page_bits: page_size.trailing_zeros(), bytes: List.filled(page_size, 0) }
}

// The page that a byte's position is in.
pub fn Frames.page_of(self, position: Int) -> Int {
  claim result == page_at(position, @page_size)

  position >> @page_bits
}

// How far a position is into its page.
pub fn Frames.within_page(self, position: Int) -> Int {
  claim result == place_in_page(position, @page_size)

  position & (@page_size - 1)
}

// The position of a page's first byte.
pub fn Frames.start_of(self, page: Page) -> Int {
  claim result == page_start(page, @page_size)

  page * @page_size
}

// How many pages it takes to hold this many bytes.
pub fn Frames.pages_for(self, size: Int) -> Page {
  claim size <= page_start(result, @page_size) < size + @page_size

  @page_of(size) + Int(@within_page(size) != 0)
}

// As many of `size` bytes from a position as are in one page.
pub fn Frames.piece_at(self, position: Int, size: Size) -> Piece {
  claim result.page == page_at(position, @page_size)
  claim result.within == place_in_page(position, @page_size)
  claim result.size == min(size, @page_size - result.within)

  within = @within_page(position)
  Piece { page: @page_of(position), within, size: min(size, @page_size - within) }
}

pub fn Frames.used_count(self) -> Int {
  claim result == @used_frames()

  (@bytes.size >> @page_bits) - 1 - @vacant.size
}

// Returns a frame that nothing else uses, with the same bytes as `original`.
pub fn Frames.duplicate(edit self, original: Frame, role: ProofOnly<Role>) -> Frame {
  proved require original == zero_frame or @role(original) is not none
  proved require role is not :private_copy(_, _)
  claim result != zero_frame and (old self).role(result) is none and @role(result) == role
  claim every i: Int { @byte(result, i) == (old self).byte(original, i) }
  claim every other: Frame { other == result or @role(other) == (old self).role(other) }

  claim every other: Frame, i: Int {
    other == result or @byte(other, i) == (old self).byte(other, i)
  }

  claim same_holds(self, old self), @used_frames() == (old self).used_frames() + 1

  // Memory only grows when no freed frame is left.
  claim (old @vacant).is_empty() or @bytes.size == old @bytes.size

  if @vacant.is_empty() { @add_frame() }
  frame = @vacant.last() else panic("a frame was just added")
  @bytes.copy_items(@position_of(original), @position_of(frame), @page_size)
  _ = @vacant.pop()
  @roles = proof_only(@roles.with_entry(frame, role))
  frame
}

fn Frames.add_frame(edit self) {
  claim every other: Frame { @role(other) == (old self).role(other) }
  claim every other: Frame, i: Int { @byte(other, i) == (old self).byte(other, i) }
  claim same_holds(self, old self), @used_frames() == (old self).used_frames()

  number = u32.of(@page_of(@bytes.size)) else panic("all 2^32 frames are in use")
  @bytes.grow_by(@page_size, 0)
  @hold_counts.push(0)
  @vacant.push(Frame(number))
}

pub fn Frames.release(edit self, frame: Frame) {
  proved require frame == zero_frame or @role(frame)?.owner() is not none
  claim every other: Frame { other == frame or @role(other) == (old self).role(other) }
  claim every other: Frame, i: Int { @byte(other, i) == (old self).byte(other, i) }
  claim same_holds(self, old self)

  if frame == zero_frame { return }

  @vacant.push(frame)
  @roles = proof_only(@roles.without(frame))
}

// How many spaces hold a frame as a private copy.
pub fn Frames.hold_count(self, frame: Frame) -> Size {
  claim (result > 0) == (@role(frame) is some(:private_copy(_, _)))
  claim every space: Id<Space>, page: Int {
    if @copy_at(space, page) == frame { (result > 1) == @is_joint(space, page) }
  } by {
    counts_are_right(self, frame, space, page)
  }

  @hold_counts[Int(u32(frame))]
}

pub fn Frames.is_copy(self, frame: Frame) -> Bool {
  claim result == (@role(frame) is some(:private_copy(_, _)))

  @hold_count(frame) > 0
}

// Gives a site a new private copy of a file's page, with the same bytes as `original`. That's the
// file's frame, or else a copy that the site held jointly, and now lets go of.
pub fn Frames.make_copy(
  edit self,
  original: Frame,
  of: ProofOnly<(Id<File>, Int)>,
  site: ProofOnly<Site>,
) -> Frame {
  proved require if @copy_at(site.0, site.1) is some(held) {
    held == original and @is_joint(site.0, site.1)
  } else {
    original == zero_frame or @role(original)?.owner() is not none
  }

  claim (old self).role(result) is none and @role(result) == :private_copy(of.0, of.1)
  claim every i: Int { @byte(result, i) == (old self).byte(original, i) }
  claim every other: Frame { other == result or @role(other) == (old self).role(other) }

  claim every other: Frame, i: Int {
    other == result or @byte(other, i) == (old self).byte(other, i)
  }

  claim every space: Id<Space>, page: Int {
    @copy_at(space, page)
      == if (space, page) == site { result } else { (old self).copy_at(space, page) }
  }

  claim not @is_joint(site.0, site.1), @used_frames() == (old self).used_frames() + 1

  // A frame only counts as a private copy once it's held.
  frame = @duplicate(original, proof_only(:cache(of.0, of.1)))
  if @is_copy(original) { @let_go(original, site) }
  prove not @copies.has(site) and sites_with(@copies, frame) == 0
  @hold_counts[Int(u32(frame))] = 1
  @roles = proof_only(@roles.with_entry(frame, :private_copy(of.0, of.1)))
  @copies = proof_only(@copies.with_entry(site, frame))
  frame
}

// Records that one more space holds a private copy.
pub fn Frames.hold(edit self, frame: Frame, site: ProofOnly<Site>) {
  proved require @role(frame) is some(:private_copy(_, _)) and @copy_at(site.0, site.1) is none
  claim every space: Id<Space>, page: Int {
    @copy_at(space, page)
      == if (space, page) == site { frame } else { (old self).copy_at(space, page) }
  }

  claim every other: Frame { @role(other) == (old self).role(other) }
  claim same_frames(self, old self), @used_frames() == (old self).used_frames()

  @hold_counts[Int(u32(frame))] += 1
  @copies = proof_only(@copies.with_entry(site, frame))
}

// Records that a space has lost a private copy, and frees it if no other space holds it.
pub fn Frames.let_go(edit self, frame: Frame, site: ProofOnly<Site>) {
  spec is_freed = not (old self).is_joint(site.0, site.1)

  proved require @copy_at(site.0, site.1) == frame
  claim every space: Id<Space>, page: Int {
    @copy_at(space, page)
      == if (space, page) == site { none } else { (old self).copy_at(space, page) }
  }

  claim every other: Frame {
    @role(other) == if other == frame and is_freed { none } else { (old self).role(other) }
  }

  claim same_frames(self, old self), @used_frames() == (old self).used_frames() - Int(is_freed)

  proof counts_are_right(self, frame, site.0, site.1)
  @hold_counts[Int(u32(frame))] -= 1
  @copies = proof_only(@copies.without(site))
  if @hold_counts[Int(u32(frame))] > 0 { return }

  @vacant.push(frame)
  @roles = proof_only(@roles.without(frame))
}

pub inline fn Frames.read(self, frame: Frame, within: Int, edit out: [u8]) {
  proved require 0 <= within and within + out.size <= @page_size
  claim every i in 0..out.size { out[i] == @byte(frame, within + i) }

  start = @position_of(frame) + within
  out.copy_from(@bytes[start..start + out.size])
}

pub inline fn Frames.write(edit self, frame: Frame, within: Int, bytes: [u8]) {
  require frame != zero_frame
  proved require 0 <= within and within + bytes.size <= @page_size
  claim same_holds(self, old self), @used_frames() == (old self).used_frames()
  claim every other: Frame { @role(other) == (old self).role(other) }
  claim every other: Frame, i: Int {
    @byte(other, i)
      == if other == frame and within <= i < within + bytes.size {
        bytes[i - within]
      } else {
        (old self).byte(other, i)
      }
  }

  start = @position_of(frame) + within
  @bytes[start..start + bytes.size].copy_from(bytes)
}

// Zeroes a frame from `within` to its end.
pub fn Frames.zero_from(edit self, frame: Frame, within: Int) {
  proved require 0 <= within
  claim same_holds(self, old self)
  claim every other: Frame { @role(other) == (old self).role(other) }
  claim every other: Frame, i: Int {
    @byte(other, i) == if other == frame and within <= i { 0 } else { (old self).byte(other, i) }
  }

  start = @position_of(frame)
  @bytes[start + within..start + @page_size].fill(0)
}

fn Frames.position_of(self, frame: Frame) -> Int {
  claim result == page_start(u32(frame), @page_size)

  Int(u32(frame)) << @page_bits
}

// The claims above are written in these terms.

// One of a frame's bytes, or 0 for a place that's outside it.
pub spec fn Frames.byte(self, frame: Frame, within: Int) -> u8 {
  opaque

  claim if frame == zero_frame { result == 0 }

  if 0 <= within < @page_size {
    @bytes.get(page_start(u32(frame), @page_size) + within) else 0
  } else {
    0
  }
}

pub spec fn Frames.role(self, frame: Frame) -> Role? {
  opaque

  claim if frame == zero_frame { result is none }

  @roles.get(frame)
}

// The private copy that a space holds for one of its pages.
pub spec fn Frames.copy_at(self, space: Id<Space>, page: Int) -> Frame? {
  opaque

  claim if result is some(frame) { @role(frame) is some(:private_copy(_, _)) }

  if Int.min_value() <= page <= Int.max_value() { @copies.get((space, page)) } else { none }
}

// Whether a space has a copy for a page, and isn't its only holder.
pub spec fn Frames.is_joint(self, space: Id<Space>, page: Int) -> Bool {
  @copy_at(space, page) is some(frame) and any other: Id<Space>, at: Int {
    (other != space or at != page) and @copy_at(other, at) == frame
  }
}

pub spec fn Frames.is_alone(self, space: Id<Space>, page: Int) -> Bool {
  @copy_at(space, page) is not none and not @is_joint(space, page)
}

// How many frames are used for something.
pub spec fn Frames.used_frames(self) -> Int {
  opaque
  @roles.size()
}

// Memory is whole frames. Apart from the zero frame, each is either used or listed once as vacant.
spec fn is_accounted_for(
  size: Int,
  page_size: PageSize,
  vacant: [Frame],
  roles: SpecMap<Frame, Role>,
) -> Bool {
  opaque
  count = page_at(size, page_size)
  size == page_start(count, page_size)
    and count == 1 + roles.size() + vacant.size
    and (every frame: Frame {
      if roles.has(frame) { 0 < u32(frame) < count }
    })
    and (every frame in vacant { 0 < u32(frame) < count and not roles.has(frame) })
    and every j in 0..vacant.size {
      every i in 0..j { vacant[i] != vacant[j] }
    }
}

// Each frame's count is the number of sites that hold it. A frame is used as a private copy for
// just as long as one does.
spec fn are_counted(
  hold_counts: [Size],
  copies: SpecMap<Site, Frame>,
  roles: SpecMap<Frame, Role>,
) -> Bool {
  opaque
  every frame: Frame {
    count = hold_counts.get(Int(u32(frame))) else 0
    count == sites_with(copies, frame)
      and (count > 0) == (roles.get(frame) is some(:private_copy(_, _)))
  }
}

spec fn sites_with(copies: SpecMap<Site, Frame>, frame: Frame) -> Int {
  copies.entry_list().count(each => each.value == frame)
}

proof fn counts_are_right(frames: Frames, frame: Frame, space: Id<Space>, page: Int) {
  require Int.min_value() <= page <= Int.max_value()
  claim if frames.copy_at(space, page) == frame {
    (sites_with(frames.copies, frame) > 1) == frames.is_joint(space, page)
  }

  if frames.copy_at(space, page) == frame {
    others = frames.copies.without((space, page))
    prove sites_with(others, frame) == sites_with(frames.copies, frame) - 1
    if others.entry_list().first_where(each => each.value == frame) is some(other) {
      prove frames.copy_at(other.key.0, other.key.1) == frame
    } else {
      prove every site: Site { others.get(site) != frame }
    }
  }
}

pub spec fn same_frames(now: Frames, before: Frames) -> Bool {
  now.page_size == before.page_size
    and every frame: Frame, i: Int { now.byte(frame, i) == before.byte(frame, i) }
}

// Each space holds the same frames as before.
pub spec fn same_holds(now: Frames, before: Frames) -> Bool {
  every space: Id<Space>, page: Int { now.copy_at(space, page) == before.copy_at(space, page) }
}
