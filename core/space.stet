// One address space's regions and page table.

import sorted { SortedMap, is_ascending }
import ./file { PageRange }
import ./frames { Frame, Frames }
import ./page_map { Page, PageMap }
import ./region { Region }

// `link` is the id of the region's interval in its file's tree.
pub data LinkedRegion { region: Region, link: Int }

// What a page table has for a page that has been touched. A load can use any entry.
pub data Entry { frame: Frame, state: EntryState }

// What an entry does for the next store.
pub type EntryState =
  // The store is a page fault.
  | protected
  // The store is free, since the frame is a dirty page of a file or a copy that the space holds
  // alone. It can go straight to this many bytes at the frame's start. They never include a shared
  // byte past the file's end, and stay as they are when the file grows, until a store needs more.
  | open(Storable)
  // The entry was open until its page was made read-only. Once that's writable again, the store is
  // free unless it has the page to dirty or to copy.
  | paused

pub type Storable = u32 where it > 0

// Takes away an entry's free store, whether it's open or paused.
pub fn Entry.protected(self) -> Entry { Entry { ..self, state: :protected } }

// Stops an open entry from letting stores in. One that's protected gains no free store by it.
pub fn Entry.paused(self) -> Entry {
  Entry { ..self, state: if @state is :protected { :protected } else { :paused } }
}

// Whether an entry in this region has a private copy, and not one of the file's frames.
pub fn Entry.is_private_copy(self, region: Region, frames: Frames) -> Bool {
  region.sharing == :private and frames.is_copy(@frame)
}

// Regions never overlap, and each is stored under its first page. A page only has an entry while
// it's in a region and within that region's file, so an access that finds one needs no other test.
pub type Space { regions: SortedMap<Page, LinkedRegion>, pub entries: PageMap<Entry> }
  claim are_apart(@regions)

pub fn Space.new() -> Space {
  claim every page: Int {
    result.linked_at(page) is none and result.entries.at(page) is none
  }

  Space { regions: SortedMap.new(), entries: PageMap.new() }
}

pub fn Space.region_at(self, page: Page) -> Region? {
  claim result == @linked_at(page)?.region

  @linked_region_at(page)?.region
}

pub fn Space.linked_region_at(self, page: Page) -> LinkedRegion? {
  claim result == @linked_at(page)

  nearest = try @last_region_from(page)
  if page < nearest.region.end { nearest } else { none }
}

// The last region that has a page among `pages`.
pub fn Space.last_region_in(self, pages: PageRange) -> LinkedRegion? {
  claim if result is some(linked) {
    @linked_at(linked.region.first) == linked
      and @linked_at(max(linked.region.first, pages.first)) == linked
      and max(linked.region.first, pages.first) < pages.end
      and every page: Int {
        if linked.region.end <= page < pages.end { @linked_at(page) is none }
      }
  } else {
    every page: Int {
      if pages.has(page) { @linked_at(page) is none }
    }
  }

  if pages.first >= pages.end { return none }

  nearest = try @last_region_from(pages.end - 1)
  if nearest.region.end > pages.first { nearest } else { none }
}

// The last region that starts at or before a page.
fn Space.last_region_from(self, page: Page) -> LinkedRegion? {
  claim if result is some(linked) {
    linked.region.first <= page and @regions.get(linked.region.first) == linked
  }

  claim every first: Page {
    if first <= page and @regions.has(first) {
      result is some(linked) and first <= linked.region.first
    }
  }

  for entry in @regions.iter().at_most(page).descending() { return entry.value }
  none
}

// The parts of regions that are among `pages`, in order.
pub fn Space.parts_in(self, pages: PageRange) -> List<Region> {
  claim every part in result, page: Int {
    if part.has(page) {
      pages.has(page)
        and @linked_at(page) is some(linked)
        and linked.region.part_in(pages.first, pages.end) == part
    }
  }

  claim every page: Int {
    if pages.has(page) and @linked_at(page) is not none {
      any part in result { part.has(page) }
    }
  }

  claim every j in 0..result.size {
    every i in 0..j { result[i].end <= result[j].first }
  }

  from = @region_at(pages.first)?.first else pages.first
  nearby = @regions.iter().at_least(from).less_than(pages.end)
  prove every page: Int {
    if pages.has(page) and @linked_at(page) is some(linked) {
      from <= linked.region.first < pages.end
    }
  }

  prove every page: Int {
    if pages.has(page) and @linked_at(page) is some(linked) {
      any entry in nearby.entries() { entry.value == linked }
    }
  }

  var parts = List<Region>()
  for entry in nearby {
    invariant every later in _rest.entries() { @regions.get(later.key) == later.value }

    // Each part so far is right, and each mapped page is in one of them or is still to come.
    invariant every part in parts, page: Int {
      if part.has(page) {
        pages.has(page)
          and @linked_at(page) is some(linked)
          and linked.region.part_in(pages.first, pages.end) == part
      }
    }

    invariant every page: Int {
      if pages.has(page) and @linked_at(page) is some(linked) {
        (any part in parts { part.has(page) })
          or any later in _rest.entries() { later.value == linked }
      }
    }

    // The regions come in order.
    invariant _rest.is_valid() and not _rest.is_reversed() and is_ascending(_rest.entries())
    invariant every part in parts, later in _rest.entries() { part.end <= later.key }
    invariant every j in 0..parts.size {
      every i in 0..j { parts[i].end <= parts[j].first }
    }

    prove @regions.get(entry.key) == entry.value
    prove every later in _rest.entries() { entry.key <= later.key }
    if entry.value.region.part_in(pages.first, pages.end) is some(part) { parts.push(part) }
  }

  parts
}

pub fn Space.add_region(edit self, linked: LinkedRegion) {
  proved require every page: Int {
    if linked.region.has(page) { @linked_at(page) is none }
  }

  claim every page: Int {
    @linked_at(page) == if linked.region.has(page) { linked } else { (old self).linked_at(page) }
  }

  prove every first: Page {
    if @regions.get(first) is some(other) {
      other.region.end <= linked.region.first or linked.region.end <= first
    }
  } by {
    stored_region_is_found(@regions, first, max(first, linked.region.first))
  }

  _ = @regions.put(linked.region.first, linked)
  prove are_apart(@regions)
}

pub fn Space.remove_region(edit self, linked: LinkedRegion) {
  proved require @linked_at(linked.region.first) == linked
  claim every page: Int {
    @linked_at(page) == if linked.region.has(page) { none } else { (old self).linked_at(page) }
  }

  _ = @regions.remove(linked.region.first)
  prove are_apart(@regions)
}

// The claims above are written in these terms.

// How many of the frame's bytes a store can go straight to.
pub spec fn Entry.storable(self) -> Int {
  if @state is :open(size) { Int(size) } else { 0 }
}

// The region that a page is in.
pub spec fn Space.linked_at(self, page: Int) -> LinkedRegion? { region_with(@regions, page) }

pub spec fn region_with(regions: SortedMap<Page, LinkedRegion>, page: Int) -> LinkedRegion? {
  opaque

  claim if result is some(linked) { linked.region.has(page) }

  regions.entries().first_where(entry => entry.value.region.has(page))?.value
}

spec fn are_apart(regions: SortedMap<Page, LinkedRegion>) -> Bool {
  opaque
  regions.is_valid()
    and (every first: Page {
      if regions.get(first) is some(linked) { linked.region.first == first }
    })
    and every a: Page, b: Page {
      if a < b and regions.get(a) is some(linked) and regions.has(b) { linked.region.end <= b }
    }
}

proof fn found_region_is_stored(regions: SortedMap<Page, LinkedRegion>, page: Int) {
  about region_with(regions, page)

  require are_apart(regions)

  claim if region_with(regions, page) is some(linked) { regions.get(linked.region.first) == linked }

  unfold region_with(regions, page)
}

proof fn stored_region_is_found(regions: SortedMap<Page, LinkedRegion>, first: Page, page: Int) {
  require are_apart(regions)
  claim if regions.get(first) is some(linked) and linked.region.has(page) {
    region_with(regions, page) == linked
  }

  if regions.get(first) is some(linked) and linked.region.has(page) {
    prove region_with(regions, page) is not none
  }
}

proof fn regions_are_found(regions: SortedMap<Page, LinkedRegion>) {
  about are_apart(regions)

  require are_apart(regions)

  claim every first: Page, page: Int {
    if regions.get(first) is some(linked) and linked.region.has(page) {
      region_with(regions, page) == linked
    }
  } by {
    // This is the lemma above, for every region and page at once.
    stored_region_is_found(regions, first, page)
  }
}
