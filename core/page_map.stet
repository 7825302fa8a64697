// A sparse table with a small value for each page number, as a page table or a page cache needs.
//
// Pages are grouped in leaves of 64. A lookup is usually two indexes, and at worst a hash. A walk
// over a range visits only the pages that are there, however wide the range is.

import sorted { SortedMap }

pub const leaf_bits = 6
pub const leaf_size = 1 << leaf_bits

// The number of a page, in a file or in an address space.
pub type Page = Int where it >= 0

pub type Slot = Int where 0 <= it < leaf_size

// Bit i of `present` says whether values[i] is in use.
type Leaf<T: Plain> { present: u64, values: [T; leaf_size] }

// The values of some neighboring pages, from `first` on.
pub data Stretch<T: Plain> { first: Page, values: [T] }

// `order` has the same keys as `leaves`, and no leaf is empty.
//
// `hints` plays the part of a TLB. For the low bits of a key, it guesses where that leaf is in
// `leaves`. Each guess is checked as it's used, so a stale one only costs time.
pub type PageMap<T: Plain> {
  leaves: Map<Int, Leaf<T>>,
  order: SortedMap<Int, ()>,
  hints: List<Size>,
} where hints.size.is_power_of_two()
  claim is_indexed(@leaves, @order)

pub fn PageMap.new() -> PageMap<T> {
  claim every page: Int { result.at(page) is none }

  PageMap { leaves: Map(), order: SortedMap.new(), hints: [0] }
}

// Any number can be looked up, so that a wild address needs no test of its own.
pub inline fn PageMap.get(self, page: Int) -> T? {
  claim identical(result, @at(page))

  leaf = @leaves.value_at(try position_of(@leaves, @hints, page >> leaf_bits))
  slot = page & (leaf_size - 1)
  if has_slot(leaf.present, slot) { leaf.values[slot] } else { none }
}

pub fn PageMap.put(edit self, page: Page, value: T) {
  claim identical(@at(page), some(value))
  claim every other: Int { other == page or identical(@at(other), (old self).at(other)) }

  key = page >> leaf_bits
  slot = page & (leaf_size - 1)
  position = position_of(@leaves, @hints, key) else { @add_leaf(key, value) }
  @hints[key & (@hints.size - 1)] = position
  edit leaf = @leaves.value_at(position)
  leaf.present = with_slot(leaf.present, slot)
  leaf.values[slot] = value
}

// Returns the new leaf's position.
fn PageMap.add_leaf(edit self, key: Int, filler: T) -> Int {
  proved require not @leaves.has(key)
  claim @leaves.position(key) == result
  claim every page: Int { identical(@at(page), (old self).at(page)) }

  @leaves[key] = Leaf { present: 0, values: [filler; leaf_size] }
  _ = @order.put(key, ())
  if @hints.size < 4 * @leaves.size { @hints = hints_for(@leaves, 4 * @hints.size) }
  @leaves.size - 1
}

fn hints_for<T: Plain>(leaves: Map<Int, Leaf<T>>, count: Size) -> List<Size> {
  var hints = List<Size>.filled(count, 0)
  for position in 0..leaves.size { hints[leaves.key_at(position) & (count - 1)] = position }
  hints
}

// Removes the values in first..end.
pub fn PageMap.remove_in(edit self, first: Page, end: Page) {
  claim every page: Int {
    identical(@at(page), if first <= page < end { none } else { (old self).at(page) })
  }

  if first >= end { return }

  var from_key = first >> leaf_bits
  while @first_leaf_in(from_key, (end - 1) >> leaf_bits) is some(key) {
    invariant every page: Int {
      identical(
        @at(page),
        if first <= page < min(end, from_key * leaf_size) { none } else { (old self).at(page) },
      )
    }

    @remove_in_leaf(key, first, end)
    from_key = key + 1
  }
}

fn PageMap.remove_in_leaf(edit self, key: Int, first: Page, end: Page) {
  claim every page: Int {
    identical(
      @at(page),
      if first <= page < end and page >> leaf_bits == key { none } else { (old self).at(page) },
    )
  }

  base = key * leaf_size
  edit leaf = @leaves[key]
  leaf.present = without_slots(leaf.present, first - base, end - base)
  if leaf.present == 0 { @remove_leaf(key) }
}

fn PageMap.remove_leaf(edit self, key: Int) {
  proved require @leaves.get(key) is some(leaf) and leaf.present == 0
  claim every page: Int { identical(@at(page), (old self).at(page)) }

  @leaves.swap_remove(key)
  _ = @order.remove(key)
}

// Replaces each value in first..end with what `change` makes of it, and returns how many differ.
pub fn PageMap.update_in<T: Plain + Equal>(
  edit self,
  first: Page,
  end: Page,
  change: pure fn(T) -> T,
) -> Int {
  claim every page: Int {
    identical(@at(page), changed((old self).at(page), first <= page < end, change))
  }

  if first >= end { return 0 }

  var from_key = first >> leaf_bits, count = 0
  while @first_leaf_in(from_key, (end - 1) >> leaf_bits) is some(key) {
    decreases end - from_key
    invariant every page: Int {
      identical(
        @at(page),
        changed((old self).at(page), first <= page < min(end, from_key * leaf_size), change),
      )
    }

    count += @update_in_leaf(key, first, end, change)
    from_key = key + 1
  }

  count
}

fn PageMap.update_in_leaf<T: Plain + Equal>(
  edit self,
  key: Int,
  first: Page,
  end: Page,
  change: pure fn(T) -> T,
) -> Int {
  claim every page: Int {
    identical(
      @at(page),
      changed((old self).at(page), first <= page < end and page >> leaf_bits == key, change),
    )
  }

  base = key * leaf_size
  edit leaf = @leaves[key]
  spec before = leaf
  from = (first - base).clamp(0, leaf_size)
  var count = 0
  for slot in from..(end - base).clamp(from, leaf_size) {
    invariant leaf.present == before.present
    invariant every other in 0..leaf_size {
      identical(
        leaf.values[other],
        if from <= other < slot and has_slot(before.present, other) {
          change(before.values[other])
        } else {
          before.values[other]
        },
      )
    }

    if has_slot(leaf.present, slot) {
      value = change(leaf.values[slot])
      count += Int(value != leaf.values[slot])
      leaf.values[slot] = value
    }
  }

  count
}

// The first page in first..end that has a value, along with those that follow it in its leaf with
// no gap. A walk goes a stretch at a time, so that it doesn't look up each page.
pub fn PageMap.first_stretch(self, first: Page, end: Page) -> Stretch<T>? {
  claim every page: Int {
    if first <= page < (result?.first else end) { @at(page) is none }
  }

  claim if result is some(found) {
    first <= found.first < found.first + found.values.size <= end
      and every page in found.first..found.first + found.values.size {
        identical(@at(page), some(found.values[page - found.first]))
      }
  }

  var from = first
  while from < end {
    invariant first <= from
    invariant every page: Int {
      if first <= page < from { @at(page) is none }
    }

    key = from >> leaf_bits
    if position_of(@leaves, @hints, key) is some(position) {
      leaf = @leaves.value_at(position)
      if first_slot_from(leaf.present, from & (leaf_size - 1)) is some(slot) {
        page = key * leaf_size + slot
        if page >= end { return none }

        gap = first_gap_from(leaf.present, slot)
        return Stretch { first: page, values: leaf.values[slot..min(gap, end - key * leaf_size)] }
      }
    }

    from = (try @first_leaf_in(key + 1, (end - 1) >> leaf_bits)) * leaf_size
  }

  none
}

// The ordered search is slower than a hash, and short or dense ranges never need it.
fn PageMap.first_leaf_in(self, first_key: Int, last_key: Int) -> Int? {
  claim if result is some(key) { first_key <= key <= last_key }
  claim every key: Int {
    if first_key <= key <= last_key and @leaves.has(key) { result is some(found) and found <= key }
  }

  if first_key > last_key { return none }
  if @leaves.has(first_key) { return first_key }
  if first_key == last_key { return none }

  for entry in @order.iter().at_least(first_key).at_most(last_key) { return entry.key }
  none
}

inline fn position_of<T: Plain>(leaves: Map<Int, Leaf<T>>, hints: [Size], key: Int) -> Int? {
  require hints.size.is_power_of_two()
  claim result == leaves.position(key)

  guess = hints[key & (hints.size - 1)]
  if guess < leaves.size and leaves.key_at(guess) == key { guess } else { leaves.position(key) }
}

pub fn has_slot(present: u64, slot: Slot) -> Bool { ((present >> slot) & 1) == 1 }

pub fn with_slot(present: u64, slot: Slot) -> u64 {
  claim every other in 0..leaf_size {
    has_slot(result, other) == (other == slot or has_slot(present, other))
  }

  present | (u64(1) << slot)
}

pub fn without_slots(present: u64, first: Int, end: Int) -> u64 {
  claim every slot in 0..leaf_size {
    has_slot(result, slot) == (has_slot(present, slot) and not first <= slot < end)
  }

  present & (slots_below(first) | ~slots_below(end))
}

// The mask of a leaf's slots that are less than `limit`.
fn slots_below(limit: Int) -> u64 {
  if limit <= 0 { 0 } else if limit >= leaf_size { u64.max_value() } else { (u64(1) << limit) - 1 }
}

fn first_slot_from(present: u64, from: Slot) -> Slot? {
  claim if result is some(slot) { from <= slot and has_slot(present, slot) }
  claim every other in 0..leaf_size {
    if from <= other < (result else leaf_size) { not has_slot(present, other) }
  }

  later = present & ~slots_below(from)
  if later == 0 { none } else { later.trailing_zeros() }
}

// The first slot from `from` on that's not in use, or else the leaf's end.
fn first_gap_from(present: u64, from: Slot) -> Int {
  claim from <= result <= leaf_size and (result > from or not has_slot(present, from))
  claim every slot in 0..leaf_size {
    if from <= slot < result { has_slot(present, slot) }
  }

  (~present & ~slots_below(from)).trailing_zeros()
}

// The claims above are written in these terms.

// The value that a page has, if any.
pub spec fn PageMap.at(self, page: Int) -> T? {
  opaque
  leaf = try @leaves.get(page >> leaf_bits)
  slot = page & (leaf_size - 1)
  if has_slot(leaf.present, slot) { leaf.values[slot] } else { none }
}

pub spec fn changed<T: Plain>(value: T?, is_reached: Bool, change: pure fn(T) -> T) -> T? {
  if is_reached and value is some(present) { change(present) } else { value }
}

spec fn is_indexed<T: Plain>(leaves: Map<Int, Leaf<T>>, order: SortedMap<Int, ()>) -> Bool {
  opaque
  order.is_valid() and every key: Int { order.has(key) == leaves.has(key) }
}
