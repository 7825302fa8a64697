// A plain version of the package, which works a byte at a time. It has no page tables, frames or
// trees, and calls nothing of the real one. Files and spaces are numbered from 0.

import filemap { Fault }

pub data PlainFile {
  bytes: List<u8> = [],
  disk: List<u8> = [],
  dirty: Set<Int> = Set(),
  is_removed: Bool = false,
}

// One mapped page.
pub data Slot { file: Int, page: Int, is_private: Bool, is_writable: Bool, own: List<u8>? = none }

// `slots` is keyed by a space and a page of it.
pub data PlainMachine {
  page_size: Int,
  files: List<PlainFile>,
  slots: Map<(Int, Int), Slot> = Map(),
}

pub fn PlainMachine.has_file(self, file: Int) -> Bool {
  not @files[file].is_removed or @slots.any((_, slot) => slot.file == file)
}

pub fn PlainMachine.write(edit self, file: Int, offset: Int, bytes: [u8]) {
  for i, byte in bytes {
    at = offset + i
    if at >= @files[file].bytes.size { @truncate(file, at + 1) }
    @files[file].bytes[at] = byte
    @files[file].dirty.add(at / @page_size)
  }
}

pub fn PlainMachine.truncate(edit self, file: Int, size: Int) {
  edit target = @files[file]
  if size >= target.bytes.size {
    target.bytes.grow_to(size, 0)
    target.disk.grow_to(size, 0)
    return
  }

  target.bytes.truncate(size)
  target.disk.truncate(size)
  target.dirty.retain(page => page * @page_size < size)
  for key in @slots.keys() {
    edit slot = @slots[key]
    start = slot.page * @page_size
    if slot.file != file { continue }
    if start >= size { slot.own = none }
    if edit slot.own is some(own) {
      for i in 0..@page_size {
        if start + i >= size { own[i] = 0 }
      }
    }
  }
}

// Writes back those of `pages` that are dirty, and returns each run's offset and size.
pub fn PlainMachine.flush(edit self, file: Int, pages: [Int]) -> List<(Int, Int)> {
  edit target = @files[file]
  var runs = List<(Int, Int)>()
  for at in 0..target.bytes.size {
    if not pages.has(at / @page_size) or not target.dirty.has(at / @page_size) { continue }

    target.disk[at] = target.bytes[at]
    if edit runs.last() is some(run) and run.0 + run.1 == at {
      run.1 += 1
    } else {
      runs.push((at, 1))
    }
  }

  target.dirty.retain(page => not pages.has(page))
  runs
}

// The pages that the bytes of a range are in.
pub fn PlainMachine.pages(self, start: Int, size: Int) -> List<Int> {
  Set.of(List.filled_by(size, i => (start + i) / @page_size)).keys()
}

pub fn PlainMachine.fault(self, space: Int, start: Int, size: Int, is_store: Bool) -> Fault? {
  for address in start..start + size {
    slot = @slots.get((space, address / @page_size)) else return Fault { address, kind: :unmapped }
    if is_store and not slot.is_writable { return Fault { address, kind: :read_only } }
    if slot.page * @page_size >= @files[slot.file].bytes.size {
      return Fault { address, kind: :beyond_end }
    }
  }

  none
}

pub fn PlainMachine.load(self, space: Int, start: Int, size: Int) -> List<u8> {
  List.filled_by(size, i => {
    slot = @slots[(space, (start + i) / @page_size)]
    within = (start + i) % @page_size
    if slot.own is some(own) { return own[within] }
    @files[slot.file].bytes.get(slot.page * @page_size + within) else 0
  })
}

pub fn PlainMachine.store(edit self, space: Int, start: Int, bytes: [u8]) {
  for i, byte in bytes {
    (page, within) = ((start + i) / @page_size, (start + i) % @page_size)
    slot = @slots[(space, page)]
    at = slot.page * @page_size + within
    if slot.is_private {
      var own = @load(space, page * @page_size, @page_size)
      own[within] = byte
      @slots[(space, page)].own = own
    } else if at < @files[slot.file].bytes.size {
      @write(slot.file, at, [byte])
    }
  }
}
