// A sparse table with a small value for each page number, as a page table or a page cache needs.
//
// Each group of 64 pages has a leaf. A lookup is usually two indexes, and at worst a hash. A walk
// over a range visits only the pages that are there, however wide the range is.

import sorted { SortedMap }
import ./groups {
  first_bit_from, first_gap_from, group_shift, group_size, has_bit, with_bit, without_bits,
}

// The number of a page, in a file or in an address space.
pub type Page = Int where it >= 0

// Bit i of `present` says whether values[i] is in use.
type Leaf<T: Plain> { present: u64, values: [T; group_size] }

// The values of some neighboring pages, from `first` on.
pub data Stretch<T: Plain> { first: Page, values: [T] }

// `order` has the same keys as `leaves`, and no leaf is empty.
//
// `hints` plays the part of a TLB. For the low bits of a key, it guesses where that leaf is in
// `leaves`. Each guess is checked as it's used, so a stale one only costs time.
pub type PageMap<T: Plain> {
  leaves: Map<Int, Leaf<T>>,
  order: SortedMap<Int, ()>,
  hints: List<Size>,
} where hints.size.is_power_of_two()
  claim is_indexed(@leaves, @order)

pub fn PageMap.new() -> PageMap<T> {
  claim every page: Int { result.at(page) is none }

  PageMap { leaves: Map(), order: SortedMap.new(), hints: [0] }
}

// Any number can be looked up, so that a wild address needs no test of its own.
pub inline fn PageMap.get(self, page: Int) -> T? {
  claim identical(result, @at(page))

  leaf = @leaves.value_at(try position_of(@leaves, @hints, page >> group_shift))
  bit = page & (group_size - 1)
  if has_bit(leaf.present, bit) { leaf.values[bit] } else { none }
}

pub fn PageMap.put(edit self, page: Page, value: T) {
  claim identical(@at(page), some(value))
  claim every other: Int { other == page or identical(@at(other), (old self).at(other)) }

  key = page >> group_shift
  bit = page & (group_size - 1)
  position = position_of(@leaves, @hints, key) else { @add_leaf(key, value) }
  @hints[key & (@hints.size - 1)] = position
  edit leaf = @leaves.value_at(position)
  leaf.present = with_bit(leaf.present, bit)
  leaf.values[bit] = value
}

// Returns the new leaf's position.
fn PageMap.add_leaf(edit self, key: Int, filler: T) -> Int {
  proved require not @leaves.has(key)
  claim @leaves.position(key) == result
  claim every page: Int { identical(@at(page), (old self).at(page)) }

  @leaves[key] = Leaf { present: 0, values: [filler; group_size] }
  _ = @order.put(key, ())
  if @hints.size < 4 * @leaves.size { @hints = hints_for(@leaves, 4 * @hints.size) }
  @leaves.size - 1
}

fn hints_for<T: Plain>(leaves: Map<Int, Leaf<T>>, count: Size) -> List<Size> {
  var hints = List<Size>.filled(count, 0)
  for position in 0..leaves.size { hints[leaves.key_at(position) & (count - 1)] = position }
  hints
}

// Removes the values in first..end.
pub fn PageMap.remove_in(edit self, first: Page, end: Page) {
  claim every page: Int {
    identical(@at(page), if first <= page < end { none } else { (old self).at(page) })
  }

  if first >= end { return }

  var from_key = first >> group_shift
  while @first_leaf_in(from_key, (end - 1) >> group_shift) is some(key) {
    invariant every page: Int {
      identical(
        @at(page),
        if first <= page < min(end, from_key * group_size) { none } else { (old self).at(page) },
      )
    }

    @remove_in_leaf(key, first, end)
    from_key = key + 1
  }
}

fn PageMap.remove_in_leaf(edit self, key: Int, first: Page, end: Page) {
  claim every page: Int {
    identical(
      @at(page),
      if first <= page < end and page >> group_shift == key { none } else { (old self).at(page) },
    )
  }

  base = key * group_size
  edit leaf = @leaves[key]
  leaf.present = without_bits(leaf.present, first - base, end - base)
  if leaf.present == 0 { @remove_leaf(key) }
}

fn PageMap.remove_leaf(edit self, key: Int) {
  proved require @leaves.get(key) is some(leaf) and leaf.present == 0
  claim every page: Int { identical(@at(page), (old self).at(page)) }

  @leaves.swap_remove(key)
  _ = @order.remove(key)
}

// Replaces each value in first..end with what `change` makes of it, and returns how many differ.
pub fn PageMap.update_in<T: Plain + Equal>(
  edit self,
  first: Page,
  end: Page,
  change: pure fn(T) -> T,
) -> Int {
  claim every page: Int {
    identical(@at(page), changed((old self).at(page), first <= page < end, change))
  }

  if first >= end { return 0 }

  var from_key = first >> group_shift, count = 0
  while @first_leaf_in(from_key, (end - 1) >> group_shift) is some(key) {
    decreases end - from_key
    invariant every page: Int {
      identical(
        @at(page),
        changed((old self).at(page), first <= page < min(end, from_key * group_size), change),
      )
    }

    count += @update_in_leaf(key, first, end, change)
    from_key = key + 1
  }

  count
}

fn PageMap.update_in_leaf<T: Plain + Equal>(
  edit self,
  key: Int,
  first: Page,
  end: Page,
  change: pure fn(T) -> T,
) -> Int {
  claim every page: Int {
    identical(
      @at(page),
      changed((old self).at(page), first <= page < end and page >> group_shift == key, change),
    )
  }

  base = key * group_size
  edit leaf = @leaves[key]
  spec before = leaf
  from = (first - base).clamp(0, group_size)
  var count = 0
  for bit in from..(end - base).clamp(from, group_size) {
    invariant leaf.present == before.present
    invariant every other in 0..group_size {
      identical(
        leaf.values[other],
        if from <= other < bit and has_bit(before.present, other) {
          change(before.values[other])
        } else {
          before.values[other]
        },
      )
    }

    if has_bit(leaf.present, bit) {
      value = change(leaf.values[bit])
      count += Int(value != leaf.values[bit])
      leaf.values[bit] = value
    }
  }

  count
}

// The first page in first..end that has a value, along with those that follow it in its leaf with
// no gap. A walk goes a stretch at a time, so that it doesn't look up each page.
pub fn PageMap.first_stretch(self, first: Page, end: Page) -> Stretch<T>? {
  claim every page: Int {
    if first <= page < (result?.first else end) { @at(page) is none }
  }

  claim if result is some(found) {
    first <= found.first < found.first + found.values.size <= end
      and every page in found.first..found.first + found.values.size {
        identical(@at(page), some(found.values[page - found.first]))
      }
  }

  var from = first
  while from < end {
    invariant first <= from
    invariant every page: Int {
      if first <= page < from { @at(page) is none }
    }

    key = from >> group_shift
    if position_of(@leaves, @hints, key) is some(position) {
      leaf = @leaves.value_at(position)
      if first_bit_from(leaf.present, from & (group_size - 1)) is some(bit) {
        page = key * group_size + bit
        if page >= end { return none }

        gap = first_gap_from(leaf.present, bit)
        return Stretch { first: page, values: leaf.values[bit..min(gap, end - key * group_size)] }
      }
    }

    from = (try @first_leaf_in(key + 1, (end - 1) >> group_shift)) * group_size
  }

  none
}

// The ordered search is slower than a hash, and short or dense ranges never need it.
fn PageMap.first_leaf_in(self, first_key: Int, last_key: Int) -> Int? {
  claim if result is some(key) { first_key <= key <= last_key }
  claim every key: Int {
    if first_key <= key <= last_key and @leaves.has(key) { result is some(found) and found <= key }
  }

  if first_key > last_key { return none }
  if @leaves.has(first_key) { return first_key }
  if first_key == last_key { return none }

  for entry in @order.iter().at_least(first_key).at_most(last_key) { return entry.key }
  none
}

inline fn position_of<T: Plain>(leaves: Map<Int, Leaf<T>>, hints: [Size], key: Int) -> Int? {
  require hints.size.is_power_of_two()
  claim result == leaves.position(key)

  guess = hints[key & (hints.size - 1)]
  if guess < leaves.size and leaves.key_at(guess) == key { guess } else { leaves.position(key) }
}

// The claims above are written in these terms.

// The value that a page has, if any.
pub spec fn PageMap.at(self, page: Int) -> T? {
  opaque
  leaf = try @leaves.get(page >> group_shift)
  bit = page & (group_size - 1)
  if has_bit(leaf.present, bit) { leaf.values[bit] } else { none }
}

pub spec fn changed<T: Plain>(value: T?, is_reached: Bool, change: pure fn(T) -> T) -> T? {
  if is_reached and value is some(present) { change(present) } else { value }
}

spec fn is_indexed<T: Plain>(leaves: Map<Int, Leaf<T>>, order: SortedMap<Int, ()>) -> Bool {
  opaque
  order.is_valid() and every key: Int { order.has(key) == leaves.has(key) }
}
