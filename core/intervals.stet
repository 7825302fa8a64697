// An interval tree: an AVL tree in order of where each interval starts, in which each node also
// knows how far the intervals below it reach. A search skips each subtree that can't overlap.

import ./page_map { Page }

// The pages first..end. The id tells apart intervals that start together.
pub data Interval<T: Plain> { first: Page, end: Page, id: Int, value: T }

type Node<T: Plain> {
  interval: Interval<T>,
  reach: Page,  // The greatest end in this subtree.
  height: Int,
  left: Box<Node<T>>? = none,
  right: Box<Node<T>>? = none,
}

pub type IntervalTree<T: Plain> { root: Box<Node<T>>? }

pub fn IntervalTree.new() -> IntervalTree<T> { IntervalTree { root: none } }

pub fn IntervalTree.is_empty(self) -> Bool { @root is none }

// No other interval may have the same start and id.
pub fn IntervalTree.add(edit self, interval: Interval<T>) { insert(edit @root, interval) }

// Removes the interval with this start and id, if there is one.
pub fn IntervalTree.remove(edit self, first: Page, id: Int) { delete(edit @root, first, id) }

// Returns the intervals that have a page in first..end, in order of their starts.
pub fn IntervalTree.overlapping(self, first: Page, end: Page) -> List<Interval<T>> {
  var found = List<Interval<T>>()
  if first < end { search(@root, first, end, edit found) }
  found
}

fn search<T: Plain>(tree: Box<Node<T>>?, first: Page, end: Page, edit found: List<Interval<T>>) {
  node = tree else return
  if node.reach <= first { return }

  search(node.left, first, end, edit found)
  if node.interval.first >= end { return }

  if node.interval.end > first { found.push(node.interval) }
  search(node.right, first, end, edit found)
}

fn insert<T: Plain>(edit tree: Box<Node<T>>?, interval: Interval<T>) {
  edit node = tree else {
    tree = Box.of(Node { interval, reach: interval.end, height: 1 })
    return
  }

  if is_before(interval.first, interval.id, node.interval) {
    insert(edit node.left, interval)
  } else {
    insert(edit node.right, interval)
  }

  rebalance(edit node)
}

fn delete<T: Plain>(edit tree: Box<Node<T>>?, first: Page, id: Int) {
  edit node = tree else return
  if is_before(first, id, node.interval) {
    delete(edit node.left, first, id)
  } else if first != node.interval.first or id != node.interval.id {
    delete(edit node.right, first, id)
  } else if pop_first(edit node.right) is some(successor) {
    node.interval = successor
  } else {
    tree = node.left.take()
    return
  }

  rebalance(edit node)
}

fn pop_first<T: Plain>(edit tree: Box<Node<T>>?) -> Interval<T>? {
  edit node = try tree
  if pop_first(edit node.left) is some(interval) {
    rebalance(edit node)
    return interval
  }

  interval = node.interval
  tree = node.right.take()
  interval
}

fn is_before<T: Plain>(first: Page, id: Int, other: Interval<T>) -> Bool {
  first < other.first or (first == other.first and id < other.id)
}

// Mends a node after one of its children has changed, by at most one level of height.
fn rebalance<T: Plain>(edit node: Box<Node<T>>) {
  tilt = tilt_of(node)
  if tilt > 1 {
    if edit node.left is some(left) and tilt_of(left) < 0 { rotate_left(edit left) }
    rotate_right(edit node)
  } else if tilt < -1 {
    if edit node.right is some(right) and tilt_of(right) > 0 { rotate_right(edit right) }
    rotate_left(edit node)
  } else {
    refresh(edit node)
  }
}

fn rotate_right<T: Plain>(edit node: Box<Node<T>>) {
  var other = node.left.take() else panic("the taller side has a node")
  node.left = other.right.take()
  refresh(edit node)
  swap(edit node, edit other)
  node.right = other
  refresh(edit node)
}

fn rotate_left<T: Plain>(edit node: Box<Node<T>>) {
  var other = node.right.take() else panic("the taller side has a node")
  node.right = other.left.take()
  refresh(edit node)
  swap(edit node, edit other)
  node.left = other
  refresh(edit node)
}

fn refresh<T: Plain>(edit node: Box<Node<T>>) {
  node.height = max(height_of(node.left), height_of(node.right)) + 1
  node.reach = max(node.interval.end, max(reach_of(node.left), reach_of(node.right)))
}

// How much taller the left side is than the right.
fn tilt_of<T: Plain>(node: Box<Node<T>>) -> Int { height_of(node.left) - height_of(node.right) }

fn height_of<T: Plain>(tree: Box<Node<T>>?) -> Int { tree?.height else 0 }

fn reach_of<T: Plain>(tree: Box<Node<T>>?) -> Page { tree?.reach else 0 }
