import random

// The numbers are few, so that many tie, and some axes have the same one for every point.
fn any_point(edit rng: random.Rng, lowest: Int = 0) -> Point {
  numbers: [u64; 5] = [0, 1, 2, u64.max_value() - 1, u64.max_value()]
  var point: Point = [0; axes]
  for axis in [0, 2, 3, 7] { point[axis] = numbers[lowest + rng.below(5 - lowest)] }
  point
}

// The tree grows and shrinks by turns, with searches now close together and now far apart.
test "a PointTree finds the same tickets as a search of them all" (seed: u64) {
  var rng = random.new(seed), kept = Map<Ticket, Point>()
  first = Ticket { visitor: 1, request: 0 }
  kept[first] = any_point(edit rng)
  var tree = PointTree.new(first, kept[first])
  for share_kept in [0.9, 0.05, 0.5, 0.0] {
    searches = 0.2 * rng.float() * rng.float()
    for _ in 0..600 {
      ticket = Ticket { visitor: 1, request: u64(rng.below(200)) }
      if kept.swap_remove(ticket) is not none { tree.remove(ticket) }
      if rng.chance(share_kept) {
        kept[ticket] = any_point(edit rng)
        tree.add(ticket, kept[ticket])
      }

      expect tree.is_empty() == kept.is_empty()
      axis = Axis(rng.below(axes))
      highest = kept.map((_, it) => it[axis]).filter(it => it > 0).max()
      expect tree.highest(axis).map(it => kept[it][axis]) == highest
      if not rng.chance(searches) { continue }

      corner = any_point(edit rng, lowest: rng.below(5))
      expected = kept.filter((_, it) => Int(axes).all_below(n => it[n] <= corner[n]))
      expect tree.search_below(corner).sorted() == expected.keys().sorted()
    }
  }
}
