// A plain version of the package, which works a byte at a time. It has no page tables, frames or
// trees, and calls nothing of the real one. Files and spaces are numbered from 0.

import filemap { Counts, Fault, HeldCopies }

pub data PlainFile {
  bytes: List<u8> = [],
  disk: List<u8> = [],
  dirty: Set<Int> = Set(),
  written: Set<Int> = Set(),  // The pages that aren't holes.
  flushed: Set<Int> = Set(),  // Those that aren't holes on the disk.
  is_removed: Bool = false,
}

// One mapped page.
pub data Slot {
  file: Int,
  page: Int,
  is_private: Bool,
  is_writable: Bool,
  is_first: Bool = false,  // Whether a mapping starts here.
  own: List<u8>? = none,
  // Every slot has bytes of its own. Those with the same number count as one copy, held jointly.
  copy_number: Int? = none,
  // These only decide the counts. They say whether a load, and whether a store, would go without a
  // page fault. Where the file ends has no part in that.
  is_touched: Bool = false,
  takes_stores: Bool = false,
  is_paused: Bool = false,  // Whether it could be stored to when it was made read-only.
}

// The slot, with a page fault for its next store.
fn Slot.protected(self) -> Slot { Slot { ..self, takes_stores: false, is_paused: false } }

// `slots` is keyed by a space and a page of it.
pub data PlainMachine {
  page_size: Int,
  files: List<PlainFile>,
  slots: Map<(Int, Int), Slot> = Map(),
  counts: Counts = Counts {},
}

pub fn PlainMachine.frames_in_use(self) -> Int {
  @files.sum(file => file.written.size + file.dirty.intersection(file.flushed).size)
    + Set.of(@slots.values().filter_map(slot => slot.copy_number)).size
}

// How many slots hold the copy that this one has, or 0 if it has none.
fn PlainMachine.holders(self, key: (Int, Int)) -> Int {
  number = @slots[key].copy_number else return 0
  @slots.count((_, slot) => slot.copy_number == number)
}

pub fn PlainMachine.copies_held(self, space: Int) -> HeldCopies {
  holders = @mapped_pages(space).map(page => @holders((space, page)))
  HeldCopies { alone: holders.count(n => n == 1), jointly: holders.count(n => n > 1) }
}

// `child` has nothing mapped yet.
pub fn PlainMachine.fork(edit self, parent: Int, child: Int) {
  for page in @mapped_pages(parent) {
    edit slot = @slots[(parent, page)]
    if slot.is_private and slot.is_writable { slot = slot.protected() }
    inherited = Slot { ..slot.protected(), is_touched: slot.own is not none }
    @slots[(child, page)] = inherited
  }
}

// The keys of the slots that show a file's page.
fn PlainMachine.showing(self, file: Int, page: Int) -> List<(Int, Int)> {
  @slots.keys().filter(key => @slots[key].file == file and @slots[key].page == page)
}

pub fn PlainMachine.mapped_pages(self, space: Int) -> List<Int> {
  @slots.keys().filter(key => key.0 == space).map(key => key.1)
}

fn PlainMachine.drop_entry(edit self, key: (Int, Int)) {
  @counts.dropped += Int(@slots[key].is_touched)
  @slots[key] = Slot { ..@slots[key].protected(), own: none, copy_number: none, is_touched: false }
}

pub fn PlainMachine.unmap(edit self, space: Int, pages: [Int]) {
  for page in pages.filter(each => @slots.has((space, each))) {
    @drop_entry((space, page))
    @slots.swap_remove((space, page))
    if edit @slots.get((space, page + 1)) is some(next) { next.is_first = true }
  }
}

pub fn PlainMachine.set_writable(edit self, space: Int, pages: [Int], is_writable: Bool) {
  changed = pages.filter(page => @slots.get((space, page))?.is_writable == not is_writable)
  for page in changed {
    edit slot = @slots[(space, page)]
    slot.is_writable = is_writable
    if slot.takes_stores { slot.is_paused = true }
    slot.takes_stores = false
    if not changed.has(page - 1) { slot.is_first = true }
    if not changed.has(page + 1) and edit @slots.get((space, page + 1)) is some(next) {
      next.is_first = true
    }
  }
}

// The first page of each of a space's mappings, in order.
pub fn PlainMachine.mapping_starts(self, space: Int) -> List<Int> {
  @mapped_pages(space).sorted().filter(page => @slots[(space, page)].is_first)
}

pub fn PlainMachine.has_file(self, file: Int) -> Bool {
  not @files[file].is_removed or @slots.any((_, slot) => slot.file == file)
}

pub fn PlainMachine.write(edit self, file: Int, offset: Int, bytes: [u8]) {
  for i, byte in bytes {
    at = offset + i
    if at >= @files[file].bytes.size { @truncate(file, at + 1) }
    @files[file].bytes[at] = byte
    page = at / @page_size
    @files[file].dirty.add(page)
    if @files[file].written.has(page) { continue }

    @files[file].written.add(page)
    for key in @showing(file, page) {
      if @slots[key].own is none { @drop_entry(key) }
    }
  }
}

pub fn PlainMachine.truncate(edit self, file: Int, size: Int) {
  edit target = @files[file]
  if size >= target.bytes.size {
    target.bytes.grow_to(size, 0)
    target.disk.grow_to(size, 0)
    return
  }

  target.bytes.truncate(size)
  target.disk.truncate(size)
  target.dirty.retain(page => page * @page_size < size)
  target.written.retain(page => page * @page_size < size)
  target.flushed.retain(page => page * @page_size < size)
  for key in @slots.keys() {
    start = @slots[key].page * @page_size
    if @slots[key].file != file { continue }
    if start >= size {
      @drop_entry(key)
      continue
    }

    if edit @slots[key].own is some(own) {
      for i in 0..@page_size {
        if start + i >= size { own[i] = 0 }
      }
    }
  }
}

// Writes back those of `pages` that are dirty, and returns each run's offset and size.
pub fn PlainMachine.flush(edit self, file: Int, pages: [Int]) -> List<(Int, Int)> {
  edit target = @files[file]
  var runs = List<(Int, Int)>()
  for at in 0..target.bytes.size {
    if not pages.has(at / @page_size) or not target.dirty.has(at / @page_size) { continue }

    target.disk[at] = target.bytes[at]
    if edit runs.last() is some(run) and run.0 + run.1 == at {
      run.1 += 1
    } else {
      runs.push((at, 1))
    }
  }

  for page in target.dirty.keys().filter(each => pages.has(each)) {
    @files[file].dirty.swap_remove(page)
    @files[file].flushed.add(page)
    for key in @showing(file, page) {
      if @slots[key].is_private or not @slots[key].is_writable { continue }

      @counts.protected += Int(@slots[key].takes_stores or @slots[key].is_paused)
      @slots[key] = @slots[key].protected()
    }
  }

  runs
}

// The pages that the bytes of a range are in.
pub fn PlainMachine.pages(self, start: Int, size: Int) -> List<Int> {
  Set.of(List.filled_by(size, i => (start + i) / @page_size)).keys()
}

pub fn PlainMachine.fault(self, space: Int, start: Int, size: Int, is_store: Bool) -> Fault? {
  for address in start..start + size {
    slot = @slots.get((space, address / @page_size)) else return Fault { address, kind: :unmapped }
    if is_store and not slot.is_writable { return Fault { address, kind: :read_only } }
    if slot.page * @page_size >= @files[slot.file].bytes.size {
      return Fault { address, kind: :beyond_end }
    }
  }

  none
}

pub fn PlainMachine.load(edit self, space: Int, start: Int, size: Int) -> List<u8> {
  for page in @pages(start, size) {
    @counts.filled += Int(not @slots[(space, page)].is_touched)
    @slots[(space, page)].is_touched = true
  }

  @seen(space, start, size)
}

fn PlainMachine.seen(self, space: Int, start: Int, size: Int) -> List<u8> {
  List.filled_by(size, i => {
    slot = @slots[(space, (start + i) / @page_size)]
    within = (start + i) % @page_size
    if slot.own is some(own) { return own[within] }
    @files[slot.file].bytes.get(slot.page * @page_size + within) else 0
  })
}

pub fn PlainMachine.store(edit self, space: Int, start: Int, bytes: [u8]) {
  for page in @pages(start, bytes.size) {
    from = max(start, page * @page_size)
    to = min(start + bytes.size, (page + 1) * @page_size)
    @store_in_page((space, page), from % @page_size, bytes[from - start..to - start])
  }
}

fn PlainMachine.store_in_page(edit self, key: (Int, Int), within: Int, bytes: [u8]) {
  slot = @slots[key]
  start = slot.page * @page_size
  room = if slot.is_private { @page_size } else { @files[slot.file].bytes.size - start }

  // A store to a paused page is free, unless it has to copy the page or to dirty it.
  is_free = slot.is_paused
    and if slot.is_private { @holders(key) == 1 } else { @files[slot.file].dirty.has(slot.page) }
  if is_free { @allow_stores(key) }
  is_fault = within < room and not @slots[key].takes_stores

  for i, byte in bytes {
    if slot.is_private {
      var own = @seen(key.0, key.1 * @page_size, @page_size)
      own[within + i] = byte
      @slots[key].own = own
    } else if within + i < room {
      @write(slot.file, start + within + i, [byte])
    }
  }

  if slot.is_private and @holders(key) != 1 {
    @counts.copied += 1
    @slots[key].copy_number = @counts.copied
  }

  if is_fault {
    @counts.filled += 1
    @allow_stores(key)
  }
}

fn PlainMachine.allow_stores(edit self, key: (Int, Int)) {
  @slots[key] = Slot { ..@slots[key], is_touched: true, takes_stores: true, is_paused: false }
}
