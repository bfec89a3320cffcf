// Keeps a point for each ticket. Finds those that are below a corner, or highest on an axis,
// without visiting them all.
//
// It's a k-d tree in a list. The points are in buckets, and each node above those knows the box
// that its points lie in. The answers rely only on the boxes. The order of the points is for speed,
// so it's left alone until a search needs it.

import sorted
import ./waiters { Ticket }

pub const axes = 8

pub type Axis = Int where 0 <= it < axes
pub type Point = [u64; axes]

data Bounds { low: Point, high: Point }

const no_bounds = Bounds { low: [u64.max_value(); axes], high: [0; axes] }

// A point that's removed keeps its slot, so that the others stay in order.
data Slot { ticket: Ticket, point: Point, is_removed: Bool = false }

const bucket_size = 8

// The root is node 1, and node n has the children 2n and 2n + 1. Bucket b is node 2^depth + b.
pub type PointTree {
  slots: List<Slot>,
  positions: Map<Ticket, Size>,
  depth: Int = 0,
  bounds: List<Bounds> = [],  // These start at node 2, since every search visits the root.
  arranged: Size = 0,         // How many slots there were when they were last put in order.
}

// Most trees only ever have one point, so a new one has no room to spare.
pub fn PointTree.new(ticket: Ticket, point: Point) -> PointTree {
  var tree = PointTree { slots: [Slot { ticket, point }], positions: Map() }
  tree.positions[ticket] = 0
  tree.positions.shrink_to_fit()
  tree
}

pub fn PointTree.is_empty(self) -> Bool { @positions.is_empty() }

pub fn PointTree.add(edit self, ticket: Ticket, point: Point) {
  at = @slots.size
  @positions[ticket] = at
  @slots.push(Slot { ticket, point })
  if at < bucket_size << @depth { @update_bounds(at / bucket_size) } else { @resize() }
}

pub fn PointTree.remove(edit self, ticket: Ticket) {
  at = @positions.swap_remove(ticket) else return
  @slots[at].is_removed = true
  if @positions.size >= @slots.size / 4 { return @update_bounds(at / bucket_size) }

  @slots.retain(slot => not slot.is_removed)
  @slots.shrink_to_fit()
  @positions.shrink_to_fit()
  @update_positions(0)
  @resize()
  @arranged = 0
}

// Returns the tickets whose points are at or below `corner` on every axis.
pub fn PointTree.below(edit self, corner: Point) -> List<Ticket> {
  @arrange()

  var nodes: List<Int> = [1]
  for _ in 0..@depth {
    var children = List<Int>()
    children.reserve(2 * nodes.size)
    for node in nodes {
      for child in [2 * node, 2 * node + 1] {
        if is_below(@bounds[child - 2].low, corner) { children.push(child) }
      }
    }

    nodes = children
  }

  var tickets = List<Ticket>()
  for node in nodes {
    for slot in @bucket(node - (1 << @depth)) {
      if not slot.is_removed and is_below(slot.point, corner) { tickets.push(slot.ticket) }
    }
  }

  tickets
}

// Returns a ticket whose point is the highest on this axis, or none if they're all at 0.
pub fn PointTree.highest(self, axis: Axis) -> Ticket? {
  var node = 1
  for _ in 0..@depth {
    (left, right) = (@bounds[2 * node - 2].high[axis], @bounds[2 * node - 1].high[axis])
    node = if left < right { 2 * node + 1 } else { 2 * node }
  }

  var ticket: Ticket? = none, height: u64 = 0
  for slot in @bucket(node - (1 << @depth)) {
    if not slot.is_removed and slot.point[axis] > height {
      (ticket, height) = (slot.ticket, slot.point[axis])
    }
  }

  ticket
}

fn is_below(point: Point, corner: Point) -> Bool {
  for axis in 0..axes {
    if point[axis] > corner[axis] { return false }
  }

  true
}

fn PointTree.bucket(self, number: Int) -> [Slot] {
  @slots[min(number * bucket_size, @slots.size)..min((number + 1) * bucket_size, @slots.size)]
}

fn PointTree.resize(edit self) {
  @depth = 0
  while bucket_size << @depth < @slots.size { @depth += 1 }
  @bounds = List.filled((2 << @depth) - 2, no_bounds)
  for number in 0..@slots.size.ceil_div(bucket_size) { @update_bounds(number) }
}

fn PointTree.update_bounds(edit self, number: Int) {
  var node = (1 << @depth) + number
  if node == 1 { return }
  var bounds = bounds_of(@bucket(number))
  while node > 1 and @bounds[node - 2] != bounds {
    @bounds[node - 2] = bounds
    node /= 2
    bounds = joined(@bounds[2 * node - 2], @bounds[2 * node - 1])
  }
}

fn PointTree.update_positions(edit self, start: Int) {
  for at in start..@slots.size {
    if not @slots[at].is_removed { @positions[@slots[at].ticket] = at }
  }
}

// Puts in order the smallest subtree that has the new slots and the one before them. If they come
// one at a time, that's each subtree once, as it gets its second half.
fn PointTree.arrange(edit self) {
  last = max(@arranged - 1, 0)
  var span = bucket_size
  while last - last % span + span < @slots.size { span *= 2 }
  start = last - last % span
  @arranged = @slots.size
  if span == bucket_size { return }

  split_all(edit @slots[start..], span)
  @update_positions(start)
  for number in start / bucket_size..@slots.size.ceil_div(bucket_size) { @update_bounds(number) }
}

// Splits a subtree's points between its two halves, and so on down to its buckets.
fn split_all(edit slots: [Slot], span: Int) {
  var half = span / 2, level = 0
  while half >= bucket_size {
    for start in 0..slots.size - half by 2 * half {
      split(edit slots[start..min(start + 2 * half, slots.size)], half, level)
    }

    half /= 2
    level += 1
  }
}

fn split(edit slots: [Slot], half: Int, level: Int) {
  axis = axis_to_split(slots, level) else return
  sorted.select_nth(edit slots, half, (a, b) => a.point[axis] < b.point[axis])
}

// The levels take turns among the axes along which the points differ. But if most points share an
// axis's lowest or highest number, they're parted from the rest first.
fn axis_to_split(slots: [Slot], level: Int) -> Axis? {
  bounds = bounds_of(slots)
  var choices = List<Axis>()
  for axis in 0..axes {
    if bounds.low[axis] >= bounds.high[axis] { continue }
    for end in [bounds.low[axis], bounds.high[axis]] {
      if slots.count(slot => slot.point[axis] == end) > slots.size / 2 { return axis }
    }

    choices.push(axis)
  }

  if choices.is_empty() { none } else { choices[level % choices.size] }
}

fn bounds_of(slots: [Slot]) -> Bounds {
  var bounds = no_bounds
  for slot in slots {
    if not slot.is_removed {
      bounds = joined(bounds, Bounds { low: slot.point, high: slot.point })
    }
  }

  bounds
}

fn joined(a: Bounds, b: Bounds) -> Bounds {
  var both = a
  for axis in 0..axes {
    both.low[axis] = min(a.low[axis], b.low[axis])
    both.high[axis] = max(a.high[axis], b.high[axis])
  }

  both
}
