// An interval tree: an AVL tree in order of where each interval starts, in which each node also
// knows how far the intervals below it reach. A search skips each subtree that can't overlap.

import ./page_map { Page }

// The pages first..end. The id tells apart intervals that start together.
pub data Interval<T: Plain> { first: Page, end: Page, id: Int, value: T }

type Node<T: Plain> {
  interval: Interval<T>,
  reach: Page,  // The greatest end in this subtree.
  height: Int,
  left: Box<Node<T>>? = none,
  right: Box<Node<T>>? = none,
}

pub type IntervalTree<T: Plain> { root: Box<Node<T>>? }
  claim is_searchable(@root)

pub fn IntervalTree.new() -> IntervalTree<T> {
  claim every other: Interval<T> { not result.has(other) }

  IntervalTree { root: none }
}

pub fn IntervalTree.is_empty(self) -> Bool {
  claim result == every other: Interval<T> { not @has(other) }

  @root is none
}

// Adds an interval, in place of any that has the same start and id.
pub fn IntervalTree.add(edit self, interval: Interval<T>) {
  claim every other: Interval<T> {
    @has(other)
      == if other.is_at(interval.first, interval.id) {
        identical(other, interval)
      } else {
        (old self).has(other)
      }
  }

  insert(edit @root, interval)
}

// Removes the interval with this start and id, if there is one.
pub fn IntervalTree.remove(edit self, first: Page, id: Int) {
  claim every other: Interval<T> {
    @has(other) == ((old self).has(other) and not other.is_at(first, id))
  }

  delete(edit @root, first, id)
}

// Returns the intervals that have a page in first..end, in order of their starts.
pub fn IntervalTree.overlapping(self, first: Page, end: Page) -> List<Interval<T>> {
  claim every other: Interval<T> {
    is_listed(result, other)
      == (@has(other) and first < end and other.first < end and first < other.end)
  }

  // How many it looks at depends on what's found and on the tree's depth, and not on the rest.
  claim Interval.starts_before.calls.size <= 1 + 2 * depth(@root) * (result.size + 1)

  proof few_are_visited(@root, first, end)
  var found = List<Interval<T>>()
  if first < end { search(@root, first, end, edit found) }
  found
}

fn search<T: Plain>(tree: Box<Node<T>>?, first: Page, end: Page, edit found: List<Interval<T>>) {
  proved require is_searchable(tree)
  claim every other: Interval<T> {
    is_listed(found, other)
      == (is_listed(old found, other)
        or (holds(tree, other) and other.first < end and first < other.end))
  }

  claim Interval.starts_before.calls.size <= visits(tree, first, end)
  claim found.size == old found.size + matches(tree, first, end)

  node = tree else return
  proof if node.reach <= first { none_match(tree, first, end) }
  if node.reach <= first { return }

  search(node.left, first, end, edit found)
  if not node.interval.starts_before(end) { return }

  if node.interval.end > first { found.push(node.interval) }
  search(node.right, first, end, edit found)
}

fn insert<T: Plain>(edit tree: Box<Node<T>>?, interval: Interval<T>) {
  proved require is_searchable(tree)
  claim is_searchable(tree)
  claim every other: Interval<T> {
    holds(tree, other)
      == if other.is_at(interval.first, interval.id) {
        identical(other, interval)
      } else {
        holds(old tree, other)
      }
  }

  edit node = tree else {
    tree = Box.of(Node { interval, reach: interval.end, height: 1 })
    return
  }

  if is_before(interval.first, interval.id, node.interval) {
    insert(edit node.left, interval)
  } else if not node.interval.is_at(interval.first, interval.id) {
    insert(edit node.right, interval)
  } else {
    node.interval = interval
  }

  rebalance(edit node)
}

fn delete<T: Plain>(edit tree: Box<Node<T>>?, first: Page, id: Int) {
  proved require is_searchable(tree)
  claim is_searchable(tree)
  claim every other: Interval<T> {
    holds(tree, other) == (holds(old tree, other) and not other.is_at(first, id))
  }

  edit node = tree else return
  if is_before(first, id, node.interval) {
    delete(edit node.left, first, id)
  } else if not node.interval.is_at(first, id) {
    delete(edit node.right, first, id)
  } else if pop_first(edit node.right) is some(successor) {
    node.interval = successor
  } else {
    tree = node.left.take()
    return
  }

  rebalance(edit node)
}

fn pop_first<T: Plain>(edit tree: Box<Node<T>>?) -> Interval<T>? {
  proved require is_searchable(tree)
  claim is_searchable(tree)
  claim if result is some(least) {
    every other: Interval<T> {
      holds(old tree, other) == (holds(tree, other) or identical(other, least))
    }
  } else {
    old tree is none and tree is none
  }

  claim if result is some(least) {
    every other: Interval<T> {
      if holds(tree, other) { is_before(least.first, least.id, other) }
    }
  }

  edit node = try tree
  if pop_first(edit node.left) is some(interval) {
    rebalance(edit node)
    return interval
  }

  interval = node.interval
  tree = node.right.take()
  interval
}

// A search asks this of each interval that it looks at, so its claims count the calls.
fn Interval.starts_before(self, page: Page) -> Bool { @first < page }

fn Interval.is_at(self, first: Page, id: Int) -> Bool { @first == first and @id == id }

fn is_before<T: Plain>(first: Page, id: Int, other: Interval<T>) -> Bool {
  first < other.first or (first == other.first and id < other.id)
}

// Mends a node after one of its children has changed, by at most one level of height.
fn rebalance<T: Plain>(edit node: Box<Node<T>>) {
  proved require is_in_order(node)
  claim is_searchable(some(node)) and has_same_intervals(node, old node)

  tilt = tilt_of(node)
  if tilt > 1 {
    if edit node.left is some(left) and tilt_of(left) < 0 { rotate_left(edit left) }
    rotate_right(edit node)
  } else if tilt < -1 {
    if edit node.right is some(right) and tilt_of(right) > 0 { rotate_right(edit right) }
    rotate_left(edit node)
  } else {
    refresh(edit node)
  }
}

fn rotate_right<T: Plain>(edit node: Box<Node<T>>) {
  proved require is_in_order(node)
  claim is_searchable(some(node)) and has_same_intervals(node, old node)

  var other = node.left.take() else panic("the taller side has a node")
  node.left = other.right.take()
  refresh(edit node)
  swap(edit node, edit other)
  node.right = other
  refresh(edit node)
}

fn rotate_left<T: Plain>(edit node: Box<Node<T>>) {
  proved require is_in_order(node)
  claim is_searchable(some(node)) and has_same_intervals(node, old node)

  var other = node.right.take() else panic("the taller side has a node")
  node.right = other.left.take()
  refresh(edit node)
  swap(edit node, edit other)
  node.left = other
  refresh(edit node)
}

fn refresh<T: Plain>(edit node: Box<Node<T>>) {
  proved require is_in_order(node)
  claim is_searchable(some(node)) and has_same_intervals(node, old node)

  node.height = max(height_of(node.left), height_of(node.right)) + 1
  node.reach = max(node.interval.end, max(reach_of(node.left), reach_of(node.right)))
}

// How much taller the left side is than the right.
fn tilt_of<T: Plain>(node: Box<Node<T>>) -> Int { height_of(node.left) - height_of(node.right) }

fn height_of<T: Plain>(tree: Box<Node<T>>?) -> Int { tree?.height else 0 }

fn reach_of<T: Plain>(tree: Box<Node<T>>?) -> Page { tree?.reach else 0 }

// The claims above are written in these terms.

pub spec fn IntervalTree.has(self, interval: Interval<T>) -> Bool { holds(@root, interval) }

spec fn depth<T: Plain>(tree: Box<Node<T>>?) -> Int {
  claim result >= 0

  node = tree else return 0
  1 + max(depth(node.left), depth(node.right))
}

// How many intervals overlap first..end.
spec fn matches<T: Plain>(tree: Box<Node<T>>?, first: Int, end: Int) -> Int {
  claim result >= 0

  node = tree else return 0
  Int(node.interval.first < end and first < node.interval.end)
    + matches(node.left, first, end)
    + matches(node.right, first, end)
}

// How many subtrees a search has to look at.
spec fn visits<T: Plain>(tree: Box<Node<T>>?, first: Int, end: Int) -> Int {
  claim result >= 1

  node = tree else return 1
  if node.reach <= first { return 1 }
  1
    + visits(node.left, first, end)
    + if node.interval.first < end { visits(node.right, first, end) } else { 0 }
}

spec fn is_listed<T: Plain>(list: [Interval<T>], interval: Interval<T>) -> Bool {
  any each in list { identical(each, interval) }
}

spec fn holds<T: Plain>(tree: Box<Node<T>>?, interval: Interval<T>) -> Bool {
  node = tree else return false
  identical(node.interval, interval) or holds(node.left, interval) or holds(node.right, interval)
}

spec fn has_same_intervals<T: Plain>(a: Box<Node<T>>, b: Box<Node<T>>) -> Bool {
  every other: Interval<T> { holds(some(a), other) == holds(some(b), other) }
}

// Every node is in order, and reaches just as far as the intervals below it.
spec fn is_searchable<T: Plain>(tree: Box<Node<T>>?) -> Bool {
  node = tree else return true
  is_searchable(node.left)
    and is_searchable(node.right)
    and divides(node)
    and node.reach == max(node.interval.end, max(reach_of(node.left), reach_of(node.right)))
    and every other: Interval<T> {
      if holds(tree, other) { other.end <= node.reach }
    }
}

// As `is_searchable`, except that the top node's reach may be out of date.
spec fn is_in_order<T: Plain>(node: Box<Node<T>>) -> Bool {
  is_searchable(node.left) and is_searchable(node.right) and divides(node)
}

spec fn divides<T: Plain>(node: Box<Node<T>>) -> Bool {
  every other: Interval<T> {
    (if holds(node.left, other) { is_before(other.first, other.id, node.interval) })
      and (if holds(node.right, other) { is_before(node.interval.first, node.interval.id, other) })
  }
}

proof fn none_match<T: Plain>(tree: Box<Node<T>>?, first: Int, end: Int) {
  require every other: Interval<T> {
    if holds(tree, other) { other.first >= end or other.end <= first }
  }

  claim matches(tree, first, end) == 0

  if tree is some(node) {
    none_match(node.left, first, end)
    none_match(node.right, first, end)
  }
}

spec fn all_start_before<T: Plain>(tree: Box<Node<T>>?, end: Int) -> Bool {
  every other: Interval<T> {
    if holds(tree, other) { other.first < end }
  }
}

// Each node that's visited is on the way to a match, or on the way to where the range ends.
proof fn few_are_visited<T: Plain>(tree: Box<Node<T>>?, first: Page, end: Page) {
  spec paths = matches(tree, first, end) + Int(not all_start_before(tree, end))

  require is_searchable(tree)

  claim reach_of(tree) <= first or paths >= 1
  claim visits(tree, first, end) <= 1 + 2 * depth(tree) * paths

  if tree is some(node) {
    prove holds(tree, node.interval)
    few_are_visited(node.left, first, end)
    few_are_visited(node.right, first, end)
    prove node.interval.first >= end or all_start_before(node.left, end)
    prove not all_start_before(tree, end) or all_start_before(node.right, end)
  }
}
