// A run of a file's pages, and where an address space has them.

import idmap { Id }
import ./file { File, PageRange }
import ./page_map { Page }
import ./paging { PageSize, page_start }

pub type Sharing = shared | private

// The address space's pages first..end show the file's pages from `file_first` on.
pub data Region {
  first: Page,
  end: Page,
  file: Id<File>,
  file_first: Page,
  sharing: Sharing,
  is_writable: Bool,
} where first < end and file_first + (end - first) <= Int.max_value()

pub spec fn Region.has(self, page: Int) -> Bool { @first <= page < @end }

// The file's page that's shown at one of the region's.
pub spec fn Region.shown_page(self, page: Int) -> Int { @file_first + page - @first }

pub spec fn Region.shows_any(self, file_pages: PageRange) -> Bool {
  max(@file_first, file_pages.first) < min(@shown_page(@end), file_pages.end)
}

// Whether the region's addresses, and the offsets that they show, are all Ints.
pub spec fn Region.fits(self, page_size: PageSize) -> Bool {
  page_start(@end, page_size) <= Int.max_value()
    and page_start(@shown_page(@end), page_size) <= Int.max_value()
}

pub fn Region.file_page(self, page: Page) -> Page {
  claim result == @shown_page(page)

  @file_first + (page - @first)
}

// The file's pages that the region shows.
pub fn Region.file_pages(self) -> PageRange {
  PageRange { first: @file_first, end: @file_page(@end) }
}

// The part of the region that's within first..end, if any is.
pub fn Region.part_in(self, first: Page, end: Page) -> Region? {
  // Each page that's kept still shows the same page of the same file, in the same way.
  claim every page: Int {
    (@has(page) and first <= page < end) == (result is some(part) and part.has(page))
  }

  claim if result is some(part) {
    part.file_first - part.first == @file_first - @first
      and part.file == @file
      and part.sharing == @sharing
      and part.is_writable == @is_writable
  }

  (from, to) = (max(@first, first), min(@end, end))
  if from >= to { return none }
  Region { ..self, first: from, end: to, file_first: @file_page(from) }
}

// The region's pages that are among `pages`.
pub fn Region.overlap(self, pages: PageRange) -> PageRange {
  PageRange { first: max(@first, pages.first), end: min(@end, pages.end) }
}

// The region's pages that show any of `file_pages`.
pub fn Region.pages_showing(self, file_pages: PageRange) -> PageRange {
  claim every page: Int {
    (result.first <= page < result.end)
      == (@has(page) and file_pages.first <= @file_first + page - @first < file_pages.end)
  }

  count = @end - @first
  PageRange {
    first: @first + (file_pages.first - @file_first).clamp(0, count),
    end: @first + (file_pages.end - @file_first).clamp(0, count),
  }
}
