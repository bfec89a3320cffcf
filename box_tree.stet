// Keeps a row of boxes under a binary tree, in which each node is the smallest box around its
// children. A search can then skip all that's under a node.

import ./point { Axis, Point, axes, is_below, lies_below }

pub data BoundingBox { low: Point, high: Point }

// It's inside out, so joining it to another box gives that one.
pub const empty_box = BoundingBox { low: [u64.max_value(); axes], high: [0; axes] }

pub fn BoundingBox.joined(self, other: BoundingBox) -> BoundingBox {
  claim is_join(result, self, other)

  var both = self
  for axis in 0..axes {
    both.low[axis] = min(@low[axis], other.low[axis])
    both.high[axis] = max(@high[axis], other.high[axis])
  }

  both
}

pub spec fn is_join(both: BoundingBox, a: BoundingBox, b: BoundingBox) -> Bool {
  every axis in 0..axes {
    both.low[axis] == min(a.low[axis], b.low[axis])
      and both.high[axis] == max(a.high[axis], b.high[axis])
  }
}

// Stet's lists have at most 2^48 items. The trees have no limit of their own, but use that one to
// show that their numbers can't overflow.
const list_size_bits = 48
pub const max_list_size = 1 << list_size_bits

// The root is node 1, node n has the children 2n and 2n + 1, and the leaves come last.
pub type BoxTree {
  pub readonly leaves: Size,
  depth: Int,
  nodes: List<BoundingBox>,  // This has all but the root.
}
  claim 0 <= @depth <= list_size_bits
    and @leaves == 1 << @depth
    and @nodes.size == 2 * @leaves - first_kept_node
  claim every node in first_kept_node..@leaves { is_up_to_date(@nodes, node) }

// Every search visits the root, so its box isn't kept, and a tree of one leaf takes no memory.
const first_kept_node = 2

fn index_of(node: Int) -> Int {
  proved require node >= first_kept_node

  node - first_kept_node
}

spec fn box_of(nodes: [BoundingBox], node: Int) -> BoundingBox? {
  nodes.get(node - first_kept_node)
}

spec fn is_up_to_date(nodes: [BoundingBox], node: Int) -> Bool {
  box_of(nodes, node) is some(both)
    and box_of(nodes, 2 * node) is some(left)
    and box_of(nodes, 2 * node + 1) is some(right)
    and is_join(both, left, right)
}

// Returns a leaf's box, or none if it's the root.
pub spec fn BoxTree.leaf(self, number: Int) -> BoundingBox? {
  if 0 <= number < @leaves { box_of(@nodes, @leaves + number) } else { none }
}

// Returns a tree with at least this many leaves, which are all empty.
pub fn BoxTree.new(least: Int) -> BoxTree {
  proved require 2 * least <= max_list_size
  claim terminates
  claim result.leaves >= max(least, 1)
  claim every number: Int {
    result.leaf(number) is none or result.leaf(number) == empty_box
  }

  var leaves: Size = 1, depth = 0
  while leaves < least {
    decreases least - leaves

    leaves *= 2
    depth += 1
  }

  BoxTree { leaves, depth, nodes: List.filled(2 * leaves - first_kept_node, empty_box) }
}

pub fn BoxTree.set(edit self, number: Int, box: BoundingBox) {
  proved require 0 <= number < @leaves
  claim terminates
  claim @leaves == old @leaves
  claim @leaf(number) is none or @leaf(number) == box
  claim every other: Int { other == number or @leaf(other) == (old self).leaf(other) }

  var node = @leaves + number
  if node < first_kept_node { return }

  @nodes[index_of(node)] = box
  while node >= 2 * first_kept_node {
    invariant every it in first_kept_node..@leaves { it == node / 2 or is_up_to_date(@nodes, it) }

    node /= 2
    both = @nodes[index_of(2 * node)].joined(@nodes[index_of(2 * node + 1)])
    if @nodes[index_of(node)] == both { return }
    @nodes[index_of(node)] = both
  }
}

// Returns the leaves that could hold a point that's below `corner`.
pub fn BoxTree.reaching_below(self, corner: Point) -> List<Int> {
  claim every number in result { 0 <= number < @leaves }
  claim every number in 0..@leaves {
    result.has(number) or (@leaf(number) is some(it) and not lies_below(it.low, corner))
  }

  // `first` is the first node of a level, and the numbers count from it.
  var numbers: List<Int> = [0], first = 1
  for level in 0..@depth {
    invariant first == 1 << level
    invariant every number in numbers { 0 <= number < first }
    invariant every number in 0..first {
      numbers.has(number) or misses(@nodes, first + number, corner)
    }

    first *= 2
    var children = List<Int>()
    children.reserve(min(2 * numbers.size, first))
    for at, number in numbers {
      invariant every it in 0..first {
        if numbers[..at].has(it / 2) { children.has(it) or misses(@nodes, first + it, corner) }
      }

      (left, right) = (2 * number, 2 * number + 1)
      if is_below(@nodes[index_of(first + left)].low, corner) { children.push(left) }
      if is_below(@nodes[index_of(first + right)].low, corner) { children.push(right) }
    }

    prove every it in 0..first {
      if misses(@nodes, (first + it) / 2, corner) { misses(@nodes, first + it, corner) }
    }

    numbers = children
  }

  numbers
}

spec fn misses(nodes: [BoundingBox], node: Int, corner: Point) -> Bool {
  box_of(nodes, node) is some(it) and not lies_below(it.low, corner)
}

// Returns the leaf that reaches highest on this axis.
pub fn BoxTree.highest(self, axis: Axis) -> Int {
  claim 0 <= result < @leaves
  claim every number in 0..@leaves {
    number == result
      or (@leaf(number) is some(it)
        and @leaf(result) is some(top)
        and it.high[axis] <= top.high[axis])
  }

  var node = 1
  spec var first = 1
  for level in 0..@depth {
    invariant first == 1 << level and first <= node < 2 * first
    invariant every it in first..2 * first { it == node or is_no_higher(@nodes, it, node, axis) }

    (left, right) =
      (@nodes[index_of(2 * node)].high[axis], @nodes[index_of(2 * node + 1)].high[axis])
    node = if left < right { 2 * node + 1 } else { 2 * node }
    spec first *= 2
  }

  node - @leaves
}

spec fn is_no_higher(nodes: [BoundingBox], node: Int, other: Int, axis: Axis) -> Bool {
  box_of(nodes, node) is some(it)
    and box_of(nodes, other) is some(top)
    and it.high[axis] <= top.high[axis]
}
