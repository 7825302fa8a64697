// A sparse table with a small value for each page number, as a page table or a page cache needs.
//
// Pages are grouped in leaves of 64. A lookup is usually two indexes, and at worst a hash. A walk
// over a range visits only the pages that are there, however wide the range is.

import sorted { SortedSet }

const leaf_bits = 6
const leaf_size = 1 << leaf_bits

// The number of a page, in a file or in an address space.
pub type Page = Int where it >= 0

// Bit i of `present` says whether values[i] is in use.
type Leaf<T: Plain> { present: u64, values: [T; leaf_size] }

// `order` has the same keys as `leaves`, and no leaf is empty.
//
// `hints` plays the part of a TLB. For the low bits of a key, it guesses where that leaf is in
// `leaves`. Each guess is checked as it's used, so a stale one only costs time.
pub type PageMap<T: Plain> { leaves: Map<Int, Leaf<T>>, order: SortedSet<Int>, hints: List<Size> }
  where hints.size.is_power_of_two()

pub fn PageMap.new() -> PageMap<T> {
  PageMap { leaves: Map(), order: SortedSet.new(), hints: [0] }
}

// Any number can be looked up, so that a wild address needs no test of its own.
pub inline fn PageMap.get(self, page: Int) -> T? {
  leaf = @leaves.value_at(try @position_of(page >> leaf_bits))
  slot = page & (leaf_size - 1)
  if ((leaf.present >> slot) & 1) == 1 { leaf.values[slot] } else { none }
}

inline fn PageMap.position_of(self, key: Int) -> Int? {
  claim result == @leaves.position(key)

  guess = @hints[key & (@hints.size - 1)]
  if guess < @leaves.size and @leaves.key_at(guess) == key { guess } else { @leaves.position(key) }
}

pub fn PageMap.put(edit self, page: Page, value: T) {
  key = page >> leaf_bits
  slot = page & (leaf_size - 1)
  position = @position_of(key) else { @add_leaf(key, value) }
  @hints[key & (@hints.size - 1)] = position
  edit leaf = @leaves.value_at(position)
  leaf.present |= u64(1) << slot
  leaf.values[slot] = value
}

// Returns the new leaf's position.
fn PageMap.add_leaf(edit self, key: Int, filler: T) -> Int {
  @leaves[key] = Leaf { present: 0, values: [filler; leaf_size] }
  _ = @order.add(key)
  if @hints.size < 4 * @leaves.size {
    @hints = List.filled(4 * @hints.size, 0)
    for position in 0..@leaves.size {
      @hints[@leaves.key_at(position) & (@hints.size - 1)] = position
    }
  }

  @leaves.size - 1
}

// Lets `keep` change each value in first..end, in ascending order, and removes those for which it
// returns false.
pub fn PageMap.retain_in(edit self, first: Page, end: Page, keep: fn(Page, edit T) -> Bool) {
  if first >= end { return }

  last_key = (end - 1) >> leaf_bits
  var from_key = first >> leaf_bits
  while @first_leaf_in(from_key, last_key) is some(key) {
    base = key * leaf_size
    edit leaf = @leaves[key]
    var waiting = leaf.present & slots_below(end - base) & ~slots_below(first - base)
    while waiting != 0 {
      slot = waiting.trailing_zeros()
      waiting &= waiting - 1
      if not keep(base + slot, edit leaf.values[slot]) { leaf.present &= ~(u64(1) << slot) }
    }

    if leaf.present == 0 {
      @leaves.swap_remove(key)
      _ = @order.remove(key)
    }

    from_key = key + 1
  }
}

// Lets `change` edit each value in first..end.
pub fn PageMap.edit_in(edit self, first: Page, end: Page, change: fn(edit T)) {
  @retain_in(first, end, (_, edit value) => {
    change(edit value)
    true
  })
}

// Removes the values in first..end, and passes each to `visit` in ascending order.
pub fn PageMap.drain(edit self, first: Page, end: Page, visit: fn(Page, T)) {
  @retain_in(first, end, (page, edit value) => {
    visit(page, value)
    false
  })
}

// The ordered search is slower than a hash, and short or dense ranges never need it.
fn PageMap.first_leaf_in(self, first_key: Int, last_key: Int) -> Int? {
  if first_key > last_key { return none }
  if @leaves.has(first_key) { return first_key }
  if first_key == last_key { return none }

  for key in @order.iter().at_least(first_key).at_most(last_key) { return key }
  none
}

// The mask of a leaf's slots that are less than `limit`.
fn slots_below(limit: Int) -> u64 {
  if limit <= 0 { 0 } else if limit >= leaf_size { u64.max_value() } else { (u64(1) << limit) - 1 }
}
