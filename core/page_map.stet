// A sparse table with a small value for each page number, as a page table or a page cache needs.
//
// Pages are grouped in leaves of 64. A lookup is one hash and one index. A walk over a range visits
// only the pages that are there, however wide the range is.

import sorted { SortedSet }

const leaf_bits = 6
const leaf_size = 1 << leaf_bits

// The number of a page, in a file or in an address space.
pub type Page = Int where it >= 0

// Bit i of `present` says whether values[i] is in use.
type Leaf<T: Plain> { present: u64, values: [T; leaf_size] }

// `order` has the same keys as `leaves`, and no leaf is empty.
pub type PageMap<T: Plain> { leaves: Map<Int, Leaf<T>>, order: SortedSet<Int> }

pub fn PageMap.new() -> PageMap<T> { PageMap { leaves: Map(), order: SortedSet.new() } }

// Any number can be looked up, so that a wild address needs no test of its own.
pub inline fn PageMap.get(self, page: Int) -> T? {
  leaf = try @leaves.get(page >> leaf_bits)
  slot = page & (leaf_size - 1)
  if ((leaf.present >> slot) & 1) == 1 { leaf.values[slot] } else { none }
}

pub fn PageMap.put(edit self, page: Page, value: T) {
  key = page >> leaf_bits
  slot = page & (leaf_size - 1)
  if edit @leaves.get(key) is some(leaf) {
    leaf.present |= u64(1) << slot
    leaf.values[slot] = value
  } else {
    @leaves[key] = Leaf { present: u64(1) << slot, values: [value; leaf_size] }
    _ = @order.add(key)
  }
}

// Lets `keep` change each value in first..end, in ascending order, and removes those for which it
// returns false.
pub fn PageMap.retain_in(edit self, first: Page, end: Page, keep: fn(Page, edit T) -> Bool) {
  if first >= end { return }

  last_key = (end - 1) >> leaf_bits
  var from_key = first >> leaf_bits
  while @first_leaf_in(from_key, last_key) is some(key) {
    base = key * leaf_size
    edit leaf = @leaves[key]
    var waiting = leaf.present & slots_below(end - base) & ~slots_below(first - base)
    while waiting != 0 {
      slot = waiting.trailing_zeros()
      waiting &= waiting - 1
      if not keep(base + slot, edit leaf.values[slot]) { leaf.present &= ~(u64(1) << slot) }
    }

    if leaf.present == 0 {
      @leaves.swap_remove(key)
      _ = @order.remove(key)
    }

    from_key = key + 1
  }
}

// Lets `change` edit each value in first..end.
pub fn PageMap.edit_in(edit self, first: Page, end: Page, change: fn(edit T)) {
  @retain_in(first, end, (_, edit value) => {
    change(edit value)
    true
  })
}

// Removes the values in first..end, and passes each to `visit` in ascending order.
pub fn PageMap.drain(edit self, first: Page, end: Page, visit: fn(Page, T)) {
  @retain_in(first, end, (page, edit value) => {
    visit(page, value)
    false
  })
}

// The ordered search is slower than a hash, and short or dense ranges never need it.
fn PageMap.first_leaf_in(self, first_key: Int, last_key: Int) -> Int? {
  if first_key > last_key { return none }
  if @leaves.has(first_key) { return first_key }
  if first_key == last_key { return none }

  for key in @order.iter().at_least(first_key).at_most(last_key) { return key }
  none
}

// The mask of a leaf's slots that are less than `limit`.
fn slots_below(limit: Int) -> u64 {
  if limit <= 0 { 0 } else if limit >= leaf_size { u64.max_value() } else { (u64(1) << limit) - 1 }
}
