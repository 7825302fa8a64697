// One address space's regions and page table.

import sorted { SortedMap }
import ./file { PageRange }
import ./frames { Frame }
import ./page_map { Page, PageMap }
import ./region { Region }

// `link` is the id of the region's interval in its file's tree.
pub data LinkedRegion { region: Region, link: Int }

// What a page table has for a page that has been touched. A store can go straight to the first
// `storable` bytes of the frame. That's none of them unless the frame is a private copy or a dirty
// page of a file, and it never includes a shared byte that's past the file's end.
pub data Entry { frame: Frame, storable: u32 = 0 }

// Whether an entry in this region has a frame of its own, and not one of the file's.
pub fn Entry.is_private_copy(self, holder: Region) -> Bool {
  holder.sharing == :private and @storable > 0
}

// Regions never overlap, and each is stored under its first page. A page only has an entry while
// it's in a region and within that region's file, so an access that finds one needs no other test.
pub type Space { regions: SortedMap<Page, LinkedRegion>, pub entries: PageMap<Entry> }

pub fn Space.new() -> Space { Space { regions: SortedMap.new(), entries: PageMap.new() } }

pub fn Space.region_at(self, page: Page) -> Region? {
  nearest = (try @last_region_from(page)).region
  if page < nearest.end { nearest } else { none }
}

// The last region that has a page among `pages`.
pub fn Space.last_region_in(self, pages: PageRange) -> LinkedRegion? {
  if pages.first >= pages.end { return none }

  nearest = try @last_region_from(pages.end - 1)
  if nearest.region.end > pages.first { nearest } else { none }
}

// The last region that starts at or before a page.
fn Space.last_region_from(self, page: Page) -> LinkedRegion? {
  for entry in @regions.iter().at_most(page).descending() { return entry.value }
  none
}

// The parts of regions that are among `pages`, in order.
pub fn Space.parts_in(self, pages: PageRange) -> List<Region> {
  from = @region_at(pages.first)?.first else pages.first
  nearby = @regions.iter().at_least(from).less_than(pages.end)
  nearby.filter_map((_, linked) => linked.region.part_in(pages.first, pages.end))
}

pub fn Space.add_region(edit self, linked: LinkedRegion) {
  _ = @regions.put(linked.region.first, linked)
}

pub fn Space.remove_region(edit self, first: Page) { _ = @regions.remove(first) }
