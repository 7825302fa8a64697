// Loading and storing through an address space.

part of filemap

pub table FaultKind | message: Str {
  unmapped          | "nothing is mapped there"                        // SIGSEGV
  read_only         | "the mapping isn't writable"                     // SIGSEGV
  beyond_end        | "its page is wholly beyond the end of the file"  // SIGBUS
}

// An access that couldn't be made, and the first address in it that couldn't be touched. No part of
// the access has happened.
pub data Fault { address: Int, kind: FaultKind }

Fault is Shown {
  fn text(self) -> Text { "fault at address {@address}: {@kind.message}" }
}

type Access = load | store

// Returns the bytes at an address. They may cross pages and mappings.
pub fn Machine.load(edit self, space: SpaceId, address: Int, size: Int) -> List<u8> fails Fault {
  spec end = address + size

  require @has_space(space), size >= 0

  claim succeeds == (old self).allows(space.id, address, end, :load)
  claim if fails fault {
    (old self).is_first_fault(fault, space.id, address, end, :load)
  }

  claim if fails { identical(self, old self) }
  claim if succeeds {
    result.size == size
      and every i, byte in result { byte == (old self).seen(space.id, address + i) }
  }

  claim looks_same(self, old self)

  // A wild size has to fault before memory is allocated for it.
  if size > @page_size() { @check_access(space, address, size, :load) }

  var bytes = List.filled(size, u8(0))
  @load_into(space, address, edit bytes)
  bytes
}

// Like `load`, but fills `buffer`, and so allocates nothing once the page has been touched.
pub inline fn Machine.load_into(edit self, space: SpaceId, address: Int, edit buffer: [u8])
    fails Fault {
  spec end = address + old buffer.size

  claim succeeds == (old self).allows(space.id, address, end, :load)
  claim if fails fault {
    (old self).is_first_fault(fault, space.id, address, end, :load)
  }

  claim if fails { identical(self, old self) and buffer == old buffer }
  claim if succeeds {
    every i, byte in buffer { byte == (old self).seen(space.id, address + i) }
  }

  claim looks_same(self, old self)

  within = @memory.within_page(address)
  if @entry(space, @memory.page_of(address)) is some(entry)
      and within + buffer.size <= @page_size() {
    proof entry_shows_what_is_seen(self, space.id, address, buffer.size, entry)
    @memory.read(entry.frame, within, edit buffer)
  } else {
    @load_pages(space, address, edit buffer)
  }
}

fn Machine.load_pages(edit self, space: SpaceId, address: Int, edit buffer: [u8]) {
  spec end = address + old buffer.size

  claim succeeds == (old self).allows(space.id, address, end, :load)
  claim if fails fault {
    (old self).is_first_fault(fault, space.id, address, end, :load)
  }

  claim if fails { identical(self, old self) and buffer == old buffer }
  claim if succeeds {
    every i, byte in buffer { byte == (old self).seen(space.id, address + i) }
  }

  claim looks_same(self, old self)

  if buffer.is_empty() { return }

  @check_access(space, address, buffer.size, :load)
  var done = 0
  while done < buffer.size {
    // Filling an entry changes nothing that's seen, so each byte is as it was before the load.
    invariant every i in 0..done { buffer[i] == (old self).seen(space.id, address + i) }

    size = @memory.piece_at(address + done, buffer.size - done).size
    prove every at: Int { @seen(space.id, at) == (old self).seen(space.id, at) } by {
      same_is_seen(self, old self, space.id, at)
    }

    @load_in_page(space, address + done, edit buffer[done..done + size])
    done += size
  }
}

fn Machine.load_in_page(edit self, space: SpaceId, address: Int, edit buffer: [u8]) {
  proved require place_in_page(address, @memory.page_size) + buffer.size <= @memory.page_size
  proved require @fault_in(space.id, page_at(address, @memory.page_size), :load) is none
  claim every i, byte in buffer { byte == (old self).seen(space.id, address + i) }
  claim looks_same(self, old self)

  page = @memory.page_of(address)
  entry = @entry(space, page) else { @fill_for_load(space, page) }
  proof entry_shows_what_is_seen(self, space.id, address, buffer.size, entry)

  @memory.read(entry.frame, @memory.within_page(address), edit buffer)
}

// Stores bytes at an address. They may cross pages and mappings. A store never changes a file's
// size: in a shared mapping, bytes that are past the end but within the last page are dropped.
pub inline fn Machine.store(edit self, space: SpaceId, address: Int, bytes: [u8]) fails Fault {
  spec end = address + bytes.size

  require @has_space(space)

  claim succeeds == (old self).allows(space.id, address, end, :store)
  claim if fails fault {
    (old self).is_first_fault(fault, space.id, address, end, :store)
  }

  claim if fails { identical(self, old self) }
  claim if succeeds { has_stored(self, old self, space.id, address, bytes) }
  claim copies_only_as_needed(@memory, old @memory, space.id, address, end)

  // Once a store has gone to a page, any store to that page is free.
  claim if succeeds and (old self).lands_in_one_page(space.id, address, bytes.size) {
    @is_free_store(space.id, address, bytes.size)
  }

  claim if (old self).is_free_store(space.id, address, bytes.size) { costs_nothing(self, old self) }

  // However many mappings the file has, none is searched for.
  claim File.views_of never called

  // What's stored privately never reaches a file, a disk or another address.
  claim if succeeds and (old self).is_private(space.id, address, end) {
    is_contained(self, old self, space.id, address, end)
  } by {
    private_store_is_contained(self, old self, space.id, address, bytes)
  }

  if bytes.is_empty() { return }

  if @store_directly(space, address, bytes) {
    proof pieces_add_up(self, old self, old self, space.id, address, bytes, 0, bytes.size)
  } else {
    @store_pages(space, address, bytes)
  }
}

// The fast path. It returns false, having stored nothing, unless the page's entry is open for the
// whole store. That needn't mean a page fault, which is for `frame_for_free_store` to decide.
inline fn Machine.store_directly(edit self, space: SpaceId, address: Int, bytes: [u8]) -> Bool {
  spec page = page_at(address, old @memory.page_size)
  spec end_in_page = place_in_page(address, old @memory.page_size) + bytes.size

  proved require bytes.size > 0
  claim result
    == (entry_at(old @spaces, space.id, page) is some(entry) and end_in_page <= entry.storable())
  claim if result {
    has_stored_piece(self, old self, space.id, address, bytes)
  } else {
    identical(self, old self)
  }

  claim same_holds(@memory, old @memory), costs_nothing(self, old self)

  entry = @entry(space, @memory.page_of(address)) else return false
  :open(storable) = entry.state else return false
  if @memory.within_page(address) + bytes.size > storable { return false }

  @store_through(entry, proof_only(space.id), address, bytes)
  true
}

// Stores bytes that the entry for their page allows.
inline fn Machine.store_through(
  edit self,
  entry: Entry,
  space: ProofOnly<Id<Space>>,
  address: Int,
  bytes: [u8],
) {
  spec page = page_at(address, old @memory.page_size)

  proved require entry_at(@spaces, space, page) == entry
  proved require 0 < bytes.size <= entry.storable() - place_in_page(address, @memory.page_size)
  claim has_stored_piece(self, old self, space, address, bytes), same_holds(@memory, old @memory)
  claim costs_nothing(self, old self)

  proof open_entry_has_its_role(self, space, page, entry)
  prove if @place_at(space, address) is some(place) and not @has_copy(space, page) {
    place.offset + bytes.size <= (@size_of(place.file) else 0)
      and page_at(place.offset, @memory.page_size) == @slot_at(space, page)?.file_page
  }

  @memory.write(entry.frame, @memory.within_page(address), bytes)
}

fn Machine.store_pages(edit self, space: SpaceId, address: Int, bytes: [u8]) {
  spec end = address + bytes.size

  proved require bytes.size > 0
  claim succeeds == (old self).allows(space.id, address, end, :store)
  claim if fails fault {
    (old self).is_first_fault(fault, space.id, address, end, :store)
  }

  claim if fails { identical(self, old self) }
  claim if succeeds { has_stored(self, old self, space.id, address, bytes) }
  claim copies_only_as_needed(@memory, old @memory, space.id, address, end)
  claim if (old self).is_free_store(space.id, address, bytes.size) { costs_nothing(self, old self) }
  claim if succeeds and (old self).lands_in_one_page(space.id, address, bytes.size) {
    @is_free_store(space.id, address, bytes.size)
  }

  @check_access(space, address, bytes.size, :store)
  var done = 0
  while done < bytes.size {
    // The pages so far amount to one store of their bytes.
    invariant has_stored(self, old self, space.id, address, bytes[..done])
    invariant copies_only_as_needed(@memory, old @memory, space.id, address, end)
    invariant if (old self).is_free_store(space.id, address, bytes.size) {
      costs_nothing(self, old self)
        and (done == bytes.size or (done == 0 and identical(self, old self)))
    }

    invariant if (old self).lands_in_one_page(space.id, address, bytes.size) {
      (done == 0 and identical(self, old self))
        or (done == bytes.size and @is_free_store(space.id, address, bytes.size))
    }

    size = @memory.piece_at(address + done, bytes.size - done).size
    spec middle = self
    @store_in_page(space, address + done, bytes[done..done + size])
    proof pieces_add_up(self, middle, old self, space.id, address, bytes, done, done + size)
    done += size
  }
}

fn Machine.store_in_page(edit self, space: SpaceId, address: Int, bytes: [u8]) {
  proved require 0 < bytes.size <= @memory.page_size - place_in_page(address, @memory.page_size)
  proved require @fault_in(space.id, page_at(address, @memory.page_size), :store) is none
  claim has_stored_piece(self, old self, space.id, address, bytes)
  claim copies_only_as_needed(@memory, old @memory, space.id, address, address + bytes.size)
  claim if (old self).is_free_store(space.id, address, bytes.size) { costs_nothing(self, old self) }
  claim if (old self).lands_in_one_page(space.id, address, bytes.size) {
    @is_free_store(space.id, address, bytes.size)
  }

  if @store_directly(space, address, bytes) { return }

  (page, within) = (@memory.page_of(address), @memory.within_page(address))
  region = @checked_region(space, page)
  storable = @storable_size(region, page)

  // A store that's wholly past the file's end mustn't dirty the page.
  if within >= storable { return }

  entry = @open_entry(space, page, region, storable)
  @store_through(entry, proof_only(space.id), address, bytes.first_items(storable - within))
}

// Fails with the first fault that an access would meet. It takes a step for each region.
fn Machine.check_access(self, space: SpaceId, address: Int, size: Int, access: Access) {
  proved require size > 0
  claim succeeds == @allows(space.id, address, address + size, access)
  claim if fails fault {
    @is_first_fault(fault, space.id, address, address + size, access)
  }

  prove if address < 0 {
    @fault_in(space.id, page_at(address, @memory.page_size), access) == :unmapped
  }

  if address < 0 { fail Fault { address, kind: :unmapped } }

  var at = address
  while at - address < size {
    invariant at >= address and @allows(space.id, address, at, access)

    page = @memory.page_of(at)
    region = @spaces.at(space.id).region_at(page) else fail Fault { address: at, kind: :unmapped }
    if access == :store and not region.is_writable { fail Fault { address: at, kind: :read_only } }

    in_file = PageRange { first: 0, end: @memory.pages_for(@files.at(region.file).size) }
    backed = region.pages_showing(in_file)
    if page >= backed.end { fail Fault { address: at, kind: :beyond_end } }
    at = @memory.start_of(backed.end)
  }
}
