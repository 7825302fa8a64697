import random

// Checks each node's balance and summaries. A reach that's too large would only slow searches down.
fn is_tight(tree: Box<Node<()>>?) -> Bool {
  node = tree else return true
  ends = [node.interval.end, node.left?.reach else 0, node.right?.reach else 0]
  (left, right) = (node.left?.height else 0, node.right?.height else 0)
  node.reach == ends.max()
    and node.height == max(left, right) + 1
    and (left - right).abs() <= 1
    and is_tight(node.left)
    and is_tight(node.right)
}

test "the tree finds what a search of a plain list does" (seed: u32) {
  var rng = random.new(seed), tree = IntervalTree<()>.new(), model = List<Interval<()>>()
  for id in 0..120 {
    if rng.below(120) < id and not model.is_empty() {
      gone = model.remove(rng.below(model.size))
      tree.remove(gone.first, gone.id)
    } else {
      first = rng.below(30)
      interval = Interval { first, end: first + 1 + rng.below(1 + rng.below(20)), id, value: () }
      tree.add(interval)
      model.push(interval)
    }

    (first, size) = (rng.below(40), rng.below(4))
    expected = model.filter(each => max(each.first, first) < min(each.end, first + size))
    expect tree.overlapping(first, first + size) == expected.sorted_by(each => each.first)
    expect is_tight(tree.root) and tree.is_empty() == model.is_empty()
  }
}

test "the tree stays shallow when intervals come in order" {
  var tree = IntervalTree<()>.new()
  stride = each(0, 1)
  for id in 0..4095 {
    tree.add(Interval { first: id * stride, end: 5000, id, value: () })
  }

  expect height_of(tree.root) == 12
  for id in 0..4095 { tree.remove(id * stride, id) }
  expect tree.is_empty()
}

test "removing an interval that isn't there changes nothing" {
  var tree = IntervalTree<()>.new()
  tree.add(Interval { first: 3, end: 5, id: 1, value: () })
  tree.remove(3, 2)
  tree.remove(4, 1)
  expect tree.overlapping(4, 5).size == 1
}

test "an interval replaces one with the same start and id" {
  var tree = IntervalTree<()>.new()
  for end in [5, 9] { tree.add(Interval { first: 3, end, id: 1, value: () }) }
  expect tree.overlapping(0, 99).map(each => each.end) == [9]
}
