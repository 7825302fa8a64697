// The terms in which claims divide bytes into pages. They're opaque, so that proofs use the facts
// below and don't have to multiply or divide.

pub type PageSize = Int where 1 <= it <= 1 << 30 and it.is_power_of_two()

// The position of a page's first byte.
pub spec fn page_start(page: Int, page_size: PageSize) -> Int {
  opaque

  claim (result < 0) == (page < 0), (result == 0) == (page == 0), page < 0 or page <= result

  page * page_size
}

// The page that a byte's position is in.
pub spec fn page_at(position: Int, page_size: PageSize) -> Int {
  opaque

  claim page_start(result, page_size) <= position < page_start(result, page_size) + page_size
  claim if position < 0 { position <= result < 0 } else { 0 <= result <= position }

  position.floor_div(page_size)
}

// How far a position is into its page.
pub spec fn place_in_page(position: Int, page_size: PageSize) -> Int {
  position - page_start(page_at(position, page_size), page_size)
}

// Whether any of the bytes first..end is in a page.
pub spec fn touches(first: Int, end: Int, page: Int, page_size: PageSize) -> Bool {
  max(first, page_start(page, page_size)) < min(end, page_start(page, page_size) + page_size)
}

pub proof fn pages_are_in_order(a: Int, b: Int, page_size: PageSize) {
  about page_start(a, page_size), page_start(b, page_size)
  claim if a < b {
    page_start(a, page_size) + page_size <= page_start(b, page_size)
  }

  claim if a + 1 == b {
    page_start(a, page_size) + page_size == page_start(b, page_size)
  }
}

// Two ranges of pages whose sizes in bytes differ by less than a page are the same length.
pub proof fn same_size_same_pages(
  first: Int,
  end: Int,
  other_first: Int,
  other_end: Int,
  page_size: PageSize,
) {
  spec size = page_start(end, page_size) - page_start(first, page_size)
  spec other_size = page_start(other_end, page_size) - page_start(other_first, page_size)

  require -page_size < size - other_size < page_size

  claim end - first == other_end - other_first
}

pub proof fn place_is_remainder(position: Int, page_size: PageSize) {
  require position >= 0
  claim place_in_page(position, page_size) == position % page_size
}

// Counting bytes from a page boundary crosses into new pages just as counting from 0 does.
pub proof fn pages_repeat(start: Int, at: Int, page_size: PageSize) {
  spec page = page_at(start, page_size) + page_at(at, page_size)

  require place_in_page(start, page_size) == 0

  claim page_at(start + at, page_size) == page
  claim place_in_page(start + at, page_size) == place_in_page(at, page_size)
}
