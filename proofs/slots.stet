// The lemmas that show what stays true of a PointTree's slots when some of them change.

part of point_tree

proof fn other_boxes_stay(boxes: BoxTree, before: [Slot], after: [Slot], start: Int, end: Int) {
  require are_the_boxes(boxes, before), start >= 0
  require every at in 0..max(before.size, after.size) {
    start <= at < end or before.get(at) == after.get(at)
  }

  claim are_the_other_boxes(boxes, after, start, end)
}

proof fn tickets_stay_apart(
  positions: Map<Ticket, Size>,
  before: [Slot],
  after: [Slot],
  start: Int,
) {
  require are_the_positions(positions, before), 0 <= start <= before.size, before.size == after.size
  require before[..start] == after[..start], is_permutation(after[start..], before[start..])

  claim every slot in before { after.has(slot) }
  claim every slot in after { before.has(slot) }
  claim every i in 0..after.size, j in 0..i { are_apart(after[i], after[j]) }
}

spec fn are_apart(a: Slot, b: Slot) -> Bool { a.is_removed or b.is_removed or a.ticket != b.ticket }
