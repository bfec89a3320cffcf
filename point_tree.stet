// Keeps a point for each ticket. Finds those that are below a corner, or highest on an axis,
// without visiting them all.
//
// It's a k-d tree in a list. The points are in buckets, whose boxes are the leaves of a BoxTree.
// The answers rely only on the boxes. The order of the points is for speed, so it's left alone
// until a search needs it.

part proofs/slots

import sorted
import ./box_tree { BoundingBox, BoxTree, empty_box, max_list_size }
import ./point { Axis, Point, axes, is_below, lies_below }
import ./ticket { Ticket }

// A point that's removed keeps its slot, so that the others stay in order.
data Slot { ticket: Ticket, point: Point, is_removed: Bool = false }

const bucket_size = 8

pub type PointTree {
  slots: List<Slot>,
  positions: Map<Ticket, Size>,
  boxes: BoxTree,
  arranged: Size = 0,  // How many slots there were when they were last put in order.
}
  claim are_the_positions(@positions, @slots)
  claim are_the_boxes(@boxes, @slots)
  claim @arranged <= @slots.size

spec fn are_the_positions(positions: Map<Ticket, Size>, slots: [Slot]) -> Bool {
  every ticket, at in positions {
    at < slots.size and slots[at].ticket == ticket and not slots[at].is_removed
  } and every at, slot in slots { slot.is_removed or positions.get(slot.ticket) == at }
}

spec fn are_the_boxes(boxes: BoxTree, slots: [Slot]) -> Bool {
  slots.size <= boxes.leaves * bucket_size
    and every bucket in 0..boxes.leaves { has_its_box(boxes, slots, bucket) }
}

spec fn has_its_box(boxes: BoxTree, slots: [Slot], bucket: Int) -> Bool {
  box = boxes.leaf(bucket) else return true
  encloses(box, slots, bucket * bucket_size, (bucket + 1) * bucket_size)
}

// The box has all the points from `start` to `end`, and is no higher than they are.
spec fn encloses(box: BoundingBox, slots: [Slot], start: Int, end: Int) -> Bool {
  every at, slot in slots {
    if start <= at < end and not slot.is_removed {
      lies_below(box.low, slot.point) and lies_below(slot.point, box.high)
    }
  }
    and every axis in 0..axes {
      box.high[axis] == 0 or any at, slot in slots {
        start <= at < end and not slot.is_removed and slot.point[axis] == box.high[axis]
      }
    }
}

pub spec fn PointTree.get(self, ticket: Ticket) -> Point? {
  @slots.get(try @positions.get(ticket))?.point
}

// Most trees only ever have one point, so a new one has no room to spare.
pub fn PointTree.new(ticket: Ticket, point: Point) -> PointTree {
  claim every it: Ticket {
    result.get(it) == if it == ticket { point } else { none }
  }

  var positions = Map<Ticket, Size>()
  positions[ticket] = 0
  positions.shrink_to_fit()
  slots: List<Slot> = [Slot { ticket, point }]
  PointTree { slots, positions, boxes: boxes_for(slots) }
}

pub fn PointTree.is_empty(self) -> Bool {
  claim if result {
    every it: Ticket { @get(it) is none }
  }

  @positions.is_empty()
}

pub fn PointTree.add(edit self, ticket: Ticket, point: Point) {
  proved require @get(ticket) is none
  claim every it: Ticket {
    @get(it) == if it == ticket { point } else { (old self).get(it) }
  }

  at = @slots.size
  @positions[ticket] = at
  @slots.push(Slot { ticket, point })
  if at < @boxes.leaves * bucket_size {
    update_boxes(edit @boxes, @slots, at, at + 1)
  } else {
    @boxes = boxes_for(@slots)
  }
}

pub fn PointTree.remove(edit self, ticket: Ticket) {
  claim every it: Ticket {
    @get(it) == if it == ticket { none } else { (old self).get(it) }
  }

  at = @positions.swap_remove(ticket) else return
  @slots[at].is_removed = true
  update_boxes(edit @boxes, @slots, at, at + 1)
  if @positions.size < @slots.size / 4 { @compact() }
}

// Frees the room that was kept for the points that have been removed.
fn PointTree.compact(edit self) {
  claim every it: Ticket { @get(it) == (old self).get(it) }

  var slots = List<Slot>()
  slots.reserve(@positions.size)
  for at, slot in @slots {
    invariant slots.size <= at
    invariant every it: Ticket { @positions.has(it) == (old @positions).has(it) }
    invariant every it, was in old @positions {
      if was < at { slots.get(@positions[it]) == @slots[was] } else { @positions[it] == was }
    }

    invariant every i, it in slots {
      not it.is_removed and @positions.get(it.ticket) == i and (old @positions)[it.ticket] < at
    }

    if slot.is_removed { continue }
    @positions[slot.ticket] = slots.size
    slots.push(slot)
  }

  @positions.shrink_to_fit()
  @boxes = boxes_for(slots)
  @slots = slots
  @arranged = 0
}

// Returns the tickets whose points are at or below `corner` on every axis. It edits only to put
// in order the points that have been added since the last search, which is cheaper in one batch.
pub fn PointTree.search_below(edit self, corner: Point) -> List<Ticket> {
  claim terminates
  claim every it: Ticket { @get(it) == (old self).get(it) }
  claim every it: Ticket {
    result.has(it) == (@get(it) is some(point) and lies_below(point, corner))
  }

  @arrange()
  var tickets = List<Ticket>()
  buckets = @boxes.reaching_below(corner)
  for done, bucket in buckets {
    invariant every i, slot in @slots {
      if buckets[..done].has(i / bucket_size)
          and not slot.is_removed
          and lies_below(slot.point, corner) {
        tickets.has(slot.ticket)
      }
    }

    for at in bucket * bucket_size..min((bucket + 1) * bucket_size, @slots.size) {
      invariant every it in tickets { @get(it) is some(point) and lies_below(point, corner) }
      invariant every i, slot in @slots {
        if bucket * bucket_size <= i < at
            and not slot.is_removed
            and lies_below(slot.point, corner) {
          tickets.has(slot.ticket)
        }
      }

      slot = @slots[at]
      if not slot.is_removed and is_below(slot.point, corner) { tickets.push(slot.ticket) }
    }
  }

  prove every i, slot in @slots {
    if not slot.is_removed and lies_below(slot.point, corner) {
      has_its_box(@boxes, @slots, i / bucket_size) and buckets.has(i / bucket_size)
    }
  }

  tickets
}

// Returns a ticket whose point is the highest on this axis, or none if they're all at 0.
pub fn PointTree.highest(self, axis: Axis) -> Ticket? {
  claim if result is some(top) { @get(top) is not none }
  claim every it: Ticket {
    if @get(it) is some(point) and point[axis] > 0 {
      result is some(top) and @get(top) is some(peak) and point[axis] <= peak[axis]
    }
  }

  bucket = @boxes.highest(axis)
  var ticket: Ticket? = none, height: u64 = 0
  for at in bucket * bucket_size..min((bucket + 1) * bucket_size, @slots.size) {
    invariant if ticket is some(top) {
      @get(top) is some(peak) and peak[axis] == height
    } else {
      height == 0
    }

    invariant every i, slot in @slots {
      if bucket * bucket_size <= i < at and not slot.is_removed { slot.point[axis] <= height }
    }

    slot = @slots[at]
    if not slot.is_removed and slot.point[axis] > height {
      (ticket, height) = (slot.ticket, slot.point[axis])
    }
  }

  prove if @boxes.leaf(bucket) is some(box) { box.high[axis] <= height }
  prove every i, slot in @slots {
    has_its_box(@boxes, @slots, i / bucket_size) and (slot.is_removed or slot.point[axis] <= height)
  }

  ticket
}

// Puts in order the smallest subtree that has the new slots and the one before them. If they come
// one at a time, that's each subtree once, as it gets its second half.
fn PointTree.arrange(edit self) {
  claim terminates
  claim every it: Ticket { @get(it) == (old self).get(it) }

  last = max(@arranged - 1, 0)
  var span = bucket_size
  while last - last % span + span < @slots.size {
    decreases @slots.size - span

    span *= 2
  }

  start = last - last % span
  @arranged = @slots.size
  if span == bucket_size { return }

  split_all(edit @slots[start..], span)
  proof tickets_stay_apart(@positions, old @slots, @slots, start)
  for at in start..@slots.size {
    invariant every it: Ticket { @positions.has(it) == (old @positions).has(it) }
    invariant every i in 0..at {
      @slots[i].is_removed or @positions.get(@slots[i].ticket) == i
    }

    if not @slots[at].is_removed { @positions[@slots[at].ticket] = at }
  }

  prove every _, was in old @positions { @slots.has((old @slots)[was]) }
  proof other_boxes_stay(@boxes, old @slots, @slots, start, @slots.size)
  update_boxes(edit @boxes, @slots, start, @slots.size)
}

// Splits a subtree's points between its two halves, and so on down to its buckets.
fn split_all(edit slots: [Slot], span: Int) {
  // A span is a number of slots, rounded up to a power of two.
  proved require span <= 2 * max_list_size
  claim terminates
  claim is_permutation(slots, old slots) and slots.size == (old slots).size

  var half = span / 2, level = 0
  while half >= bucket_size {
    for start in 0..slots.size - half by 2 * half {
      end = min(start + 2 * half, slots.size)
      if axis_to_split(slots[start..end], level) is some(axis) {
        split(edit slots[start..end], half, axis)
      }
    }

    half /= 2
    level += 1
  }
}

// Moves the points that are lowest on this axis into the first `half` slots.
fn split(edit slots: [Slot], half: Int, axis: Axis) {
  proved require 0 <= half < slots.size
  claim terminates
  claim is_permutation(slots, old slots)

  // select_nth is only proved to keep a list's items if they're Ints, so it just finds the median.
  var heights = slots.map(slot => slot.point[axis])
  sorted.select_nth(edit heights, half, (a, b) => a < b)
  median = heights[half]

  var low = 0, at = 0, high = slots.size
  while at < high {
    decreases high - at

    if slots[at].point[axis] > median {
      high -= 1
      slots.swap(at, high)
      continue
    }

    if slots[at].point[axis] < median {
      slots.swap(at, low)
      low += 1
    }

    at += 1
  }
}

// The levels cycle through the axes along which the points differ. But if most points share an
// axis's lowest or highest number, they're parted from the rest first. A search can skip a box
// only if all of its points are too high on the same axis. Splitting on other axes first would mix
// the two groups in every box, and this axis would then let a search skip none of them.
fn axis_to_split(slots: [Slot], level: Int) -> Axis? {
  proved require level >= 0

  box = box_around(slots, 0, slots.size)
  var choices = List<Axis>()
  for axis in 0..axes {
    if box.low[axis] >= box.high[axis] { continue }
    for end in [box.low[axis], box.high[axis]] {
      if slots.count(slot => slot.point[axis] == end) > slots.size / 2 { return axis }
    }

    choices.push(axis)
  }

  if choices.is_empty() { none } else { choices[level % choices.size] }
}

fn boxes_for(slots: [Slot]) -> BoxTree {
  proved require slots.size <= max_list_size
  claim are_the_boxes(result, slots)

  var boxes = BoxTree.new(slots.size.ceil_div(bucket_size))
  update_boxes(edit boxes, slots, 0, slots.size)
  boxes
}

// Works out the boxes again after the slots from `start` to `end` have changed.
fn update_boxes(edit boxes: BoxTree, slots: [Slot], start: Int, end: Int) {
  proved require 0 <= start <= end <= slots.size <= boxes.leaves * bucket_size
  proved require are_the_other_boxes(boxes, slots, start, end)
  claim are_the_boxes(boxes, slots)

  for bucket in start / bucket_size..end.ceil_div(bucket_size) {
    invariant every it in 0..boxes.leaves {
      (bucket <= it and it * bucket_size < end) or has_its_box(boxes, slots, it)
    }

    first = bucket * bucket_size
    boxes.set(bucket, box_around(slots, first, min(first + bucket_size, slots.size)))
  }
}

fn box_around(slots: [Slot], start: Int, end: Int) -> BoundingBox {
  proved require 0 <= start <= end <= slots.size
  claim encloses(result, slots, start, end)

  var box = empty_box
  for at in start..end {
    slot = slots[at]
    if not slot.is_removed {
      box = box.joined(BoundingBox { low: slot.point, high: slot.point })
    }
  }

  box
}

spec fn are_the_other_boxes(boxes: BoxTree, slots: [Slot], start: Int, end: Int) -> Bool {
  every bucket in 0..boxes.leaves {
    (start / bucket_size <= bucket and bucket * bucket_size < end)
      or has_its_box(boxes, slots, bucket)
  }
}
