// Simulated files, which can be read and written by ordinary calls or mapped into address spaces.

pub module

must terminate

part access, entries, flushing, links, listings, mappings, spaces, switching
part agreement, law_terms, meaning, storing

import idmap { Id, IdMap }
import ./core/file { File, Offset, PageRange, View, all_pages }
import ./core/frames { Frame, Frames, Role, same_frames, same_holds, zero_frame }
import ./core/holes { LoadedHoles, Loader }
import ./core/page_map { Page, PageMap }
import ./core/paging { page_at, page_start, place_in_page, same_size_same_pages, touches }
import ./core/region { Region }
import ./core/space { Entry, LinkedRegion, Space }

// A power of two, up to 1 GiB.
pub type PageSize = paging.PageSize

// An id belongs to the Machine that made it, and is never reused. It's the simulator's own mistake
// to pass the id of something that's gone, so that panics. `has_file` and `has_space` test for it.
pub type FileId { id: Id<File> }

pub type SpaceId { id: Id<Space> }

FileId is Equal
SpaceId is Equal

// Why a call was refused. A call that's refused changes nothing.
pub table Refusal | message: Str {
  out_of_range    | "a position or a size is negative, or the range ends past the largest Int"
  misaligned      | "an address or an offset isn't a multiple of the page size"
  empty           | "a mapping needs at least one byte"
  overlap         | "some of those addresses are already mapped"
}

Refusal is Shown {
  fn text(self) -> Text { @message }
}

// Bytes that a flush wrote to the disk in one piece. A run starts at a page boundary, and ends at
// one or at the end of the file.
pub data Run { file: FileId, offset: Int, size: Int }

// What has happened to page table entries so far, for a simulator that charges for it.
pub data Counts {
  filled: Int = 0,     // Page faults that were served.
  copied: Int = 0,     // Those of them that made a private copy.
  protected: Int = 0,  // Shared entries that a flush made read-only, to notice the next store.
  dropped: Int = 0,    // Entries removed by an unmap, by shortening a file or by filling a hole.
}

// All the files and memory of one simulated computer. A copy of it is an independent snapshot.
pub type Machine {
  memory: Frames,
  files: IdMap<File> = IdMap.new(),
  spaces: IdMap<Space> = IdMap.new(),
  holes: LoadedHoles = LoadedHoles.new(),
  pub readonly counts: Counts = Counts {},
}
  claim files_are_sound(@memory, @files)
  claim views_match_regions(@files, @spaces)
  claim regions_fit(@memory.page_size, @spaces)
  claim entries_are_right(@memory, @files, @spaces)
  claim copies_have_entries(@memory, @spaces)
  claim holes_are_listed(@holes, @spaces)
  claim listed_holes_have_entries(@holes, @spaces)
  // Nothing goes unless it's removed.
  claim every method except [remove_file] {
    every file: Id<File> {
      if (old self).is_kept(file) { @is_kept(file) }
    }
  }
  claim every method except [remove_space] {
    every space: Id<Space> {
      if (old @spaces).has(space) { @spaces.has(space) }
    }
  }
  // No call brings on a needless page fault for a store. These helpers take entries back just
  // before their pages are flushed, cut off, unmapped or shared with a child.
  claim every method except [
    protect_entries,
    cut_entries,
    drop_lost_entries,
    drop_entries,
    protect_copies,
  ] { keeps_free_stores(self, old self) }

pub fn Machine.new(page_size: PageSize = 4096) -> Machine {
  claim result.page_size() == page_size
  claim every file: FileId { not result.has_file(file) }
  claim every space: SpaceId { not result.has_space(space) }

  Machine { memory: Frames.new(page_size) }
}

pub fn Machine.page_size(self) -> PageSize { @memory.page_size }

// Creates an empty file.
pub fn Machine.create_file(edit self) -> FileId {
  claim @size_of(result.id) == 0 and not (old self).has_file(result) and not @is_removed(result.id)
  claim every other: Id<File> {
    other == result.id or @size_of(other) == (old self).size_of(other)
  }

  claim same_bytes(self, old self), same_disks(self, old self), same_dirty_pages(self, old self)
  claim same_mappings(self, old self), same_copies(self, old self)

  FileId { id: @files.add(File.new()) }
}

pub fn Machine.has_file(self, file: FileId) -> Bool { @files.has(file.id) }

// Deletes a file. While it's mapped anywhere, the file and its id go on working. Being open doesn't
// keep it, as that would after unlink, so only remove a file once it's both unlinked and closed.
pub fn Machine.remove_file(edit self, file: FileId) {
  claim every other: Id<File> {
    same_file(self, old self, other) or (other == file.id and not @has_file(file))
  }

  claim every other: Id<File> {
    @is_kept(other) == ((old self).is_kept(other) and other != file.id)
  }

  claim same_mappings(self, old self), same_copies(self, old self)

  @files.at(file.id).is_removed = true
  @free_if_unused(file.id)
}

fn Machine.free_if_unused(edit self, file: Id<File>) {
  claim every other: Id<File> {
    if @files.has(other) {
      same_file(self, old self, other) and @is_removed(other) == (old self).is_removed(other)
    } else {
      (other == file and (old self).is_removed(file)) or not (old @files).has(other)
    }
  }

  claim same_mappings(self, old self), same_copies(self, old self)

  edit target = @files.at(file)
  if not target.is_removed or target.is_mapped() { return }

  target.shrink_to(proof_only(file), edit @memory, 0)
  _ = @files.remove(file)
}

pub fn Machine.file_size(self, file: FileId) -> Int {
  claim result == @size_of(file.id)

  @files.at(file.id).size
}

// Returns up to `count` bytes. There are fewer only where the file ends.
pub fn Machine.read(self, file: FileId, offset: Int, count: Int) -> List<u8> fails Refusal {
  claim fails == (offset < 0 or count < 0)
  claim if fails problem { problem == :out_of_range }
  claim if succeeds { result.size == @readable_size(file.id, offset, count) }
  claim if succeeds {
    every i, byte in result { byte == @byte_of(file.id, offset + i) }
  }

  var bytes = List.filled(@readable_count(file, offset, count), u8(0))
  _ = @read_into(file, offset, edit bytes)
  bytes
}

// Like `read`, but fills the start of `buffer`, and returns how many bytes that took.
pub fn Machine.read_into(self, file: FileId, offset: Int, edit buffer: [u8]) -> Int fails Refusal {
  claim fails == (offset < 0)
  claim if fails problem { problem == :out_of_range }
  claim if succeeds { result == @readable_size(file.id, offset, buffer.size) }
  claim every i, byte in buffer {
    byte == if succeeds and i < result { @byte_of(file.id, offset + i) } else { (old buffer)[i] }
  }

  count = @readable_count(file, offset, buffer.size)
  source = @files.at(file.id)
  var done = 0
  while done < count {
    // The buffer is filled from its start, and the rest of it is left alone.
    invariant every i, byte in buffer {
      byte == if i < done { @byte_of(file.id, offset + i) } else { (old buffer)[i] }
    }

    piece = @memory.piece_at(offset + done, count - done)
    @memory.read(source.frame(piece.page), piece.within, edit buffer[done..done + piece.size])
    done += piece.size
  }

  count
}

// Like `read`, but returns what's on the disk, which is what a power cut would leave. Bytes get
// there when they're flushed, and a change of size gets there at once.
pub fn Machine.read_disk(self, file: FileId, offset: Int, count: Int) -> List<u8> fails Refusal {
  claim fails == (offset < 0 or count < 0)
  claim if fails problem { problem == :out_of_range }
  claim if succeeds { result.size == @readable_size(file.id, offset, count) }
  claim if succeeds {
    every i, byte in result { byte == @disk_byte_of(file.id, offset + i) }
  }

  var bytes = List.filled(@readable_count(file, offset, count), u8(0)), done = 0
  source = @files.at(file.id)
  while done < bytes.size {
    piece = @memory.piece_at(offset + done, bytes.size - done)
    @memory.read(source.disk_frame(piece.page), piece.within, edit bytes[done..done + piece.size])
    done += piece.size
  }

  bytes
}

fn Machine.readable_count(self, file: FileId, offset: Int, count: Int) -> Int {
  if offset < 0 or count < 0 { fail Refusal.out_of_range }
  (@file_size(file) - offset).clamp(0, count)
}

// Writes bytes, and extends the file if they go past its end. Any gap reads as zeros.
pub fn Machine.write(edit self, file: FileId, offset: Int, bytes: [u8]) fails Refusal {
  require @has_file(file)
  claim fails == (offset < 0 or offset + bytes.size > Int.max_value())
  claim if fails problem { problem == :out_of_range }
  claim if fails { identical(self, old self) }
  claim if succeeds { has_written(self, old self, file.id, offset, bytes) }
  claim if succeeds and not bytes.is_empty() {
    @size_of(file.id) == max((old self).size_of(file.id) else 0, offset + bytes.size)
  }

  claim every other: Id<File> {
    (other == file.id and not bytes.is_empty()) or @size_of(other) == (old self).size_of(other)
  }

  claim same_disks(self, old self), same_mappings(self, old self), same_copies(self, old self)

  // However many mappings the file has, none is searched for.
  claim File.views_of never called

  end = range_end(offset, bytes.size)
  if bytes.is_empty() { return }

  @grow(file.id, end)
  spec grown = self
  var done = 0
  while done < bytes.size {
    invariant 0 <= done <= bytes.size and has_written(self, grown, file.id, offset, bytes[..done])

    size = @memory.piece_at(offset + done, bytes.size - done).size
    @write_in_page(file.id, offset + done, bytes[done..done + size])
    done += size
  }
}

fn Machine.write_in_page(edit self, file: Id<File>, offset: Offset, bytes: [u8]) {
  proved require 0 < bytes.size <= @memory.page_size - place_in_page(offset, @memory.page_size)
  proved require @size_of(file) is some(size) and offset + bytes.size <= size
  claim has_written(self, old self, file, offset, bytes)
  claim same_sizes(self, old self),
    same_disks(self, old self),
    same_mappings(self, old self),
    same_copies(self, old self)

  frame = @dirty_frame(file, @memory.page_of(offset))
  @memory.write(frame, @memory.within_page(offset), bytes)
}

// Extends a file with zeros, if it's shorter than `size`.
fn Machine.grow(edit self, file: Id<File>, size: Offset) {
  claim (old self).size_of(file) is some(before) and @size_of(file) == max(before, size)
  claim every other: Id<File> {
    other == file or @size_of(other) == (old self).size_of(other)
  }

  claim same_bytes(self, old self), same_disks(self, old self), same_dirty_pages(self, old self)
  claim same_mappings(self, old self), same_copies(self, old self)

  @files.at(file).grow_to(size)
}

// Shortens a file, or extends it with zeros, as ftruncate does.
pub fn Machine.truncate(edit self, file: FileId, size: Int) fails Refusal {
  spec is_shortened = 0 <= size < ((old self).size_of(file.id) else 0)

  claim fails == (size < 0)
  claim if fails problem { problem == :out_of_range }
  claim if fails { identical(self, old self) }
  claim if succeeds {
    has_resized(self, old self, file.id, size) and same_mappings(self, old self)
  }

  claim if is_shortened {
    has_cut_copies(self, old self, file.id, size) and moves_no_copy(self, old self)
  } else {
    same_copies(self, old self)
  }

  // Only the entries that show what's lost are touched.
  claim every space: Id<Space>, page: Int {
    entry_at(@spaces, space, page)
      == if is_shortened {
        (old self).entry_once_cut(space, page, file.id, size)
      } else {
        entry_at(old @spaces, space, page)
      }
  }

  // It only looks for the mappings of pages that lose some bytes.
  claim before File.views_of(_, sought) {
    every page: Int {
      if sought.has(page) {
        touches(size, (old self).size_of(file.id) else 0, page, old @memory.page_size)
      }
    }
  }

  if size < 0 { fail :out_of_range }

  if size >= @file_size(file) { return @grow(file.id, size) }

  @cut_entries(file.id, size)
  @shrink(file.id, size)
}

fn Machine.shrink(edit self, file: Id<File>, size: Offset) {
  proved require @entries_stop_at(file, size)
  claim has_resized(self, old self, file, size),
    same_mappings(self, old self),
    same_copies(self, old self)

  @files.at(file).shrink_to(proof_only(file), edit @memory, size)
}

fn Machine.pages_touched(self, start: Int, size: Int) -> PageRange {
  claim succeeds == is_range(start, size)
  claim if fails problem { problem == :out_of_range }
  claim if succeeds {
    result.first == page_at(start, @memory.page_size) and every page: Int {
      result.has(page) == touches(start, start + size, page, @memory.page_size)
    }
  }

  end = range_end(start, size)
  first = @memory.page_of(start)
  PageRange { first, end: if size == 0 { first } else { @memory.pages_for(end) } }
}

// How many pages of memory are in use. A hole in a file takes none, and a dirty page takes a second
// one for the bytes that the disk still has.
pub fn Machine.frames_in_use(self) -> Int { @memory.used_count() }

fn range_end(start: Int, size: Int) -> Int {
  if start < 0 or size < 0 { fail Refusal.out_of_range }
  start.checked_add(size) else fail Refusal.out_of_range
}
