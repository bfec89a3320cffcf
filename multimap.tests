type Small = Int where 0 <= it <= 2
type Step = add(Small, Small) | remove(Small, Small)

test "a MultiMap agrees with a list of pairs" (steps: List<Step>) {
  var map = MultiMap<Int, Int>.new(), pairs = List<(Int, Int)>()
  for step in steps {
    match step {
      :add(key, member) => {
        map.add(key, member)
        pairs.push_unique((key, member))
      }
      :remove(key, member) => {
        map.remove(key, member)
        pairs.retain(pair => pair != (key, member))
      }
    }

    for key in 0..=2 {
      expect map.has_key(key) == pairs.any(pair => pair.0 == key)
      expect map.members(key).sorted() == pairs.filter(it => it.0 == key).map(it => it.1).sorted()
      for member in 0..=2 { expect map.has(key, member) == pairs.has((key, member)) }
    }
  }
}

test "a set that shrinks keeps its members, in the order of one that doesn't" {
  var map = MultiMap<Int, Int>.new(), plain = Set<Int>()
  for member in 0..100 {
    map.add(1, member)
    plain.add(member)
  }

  for n in 0..100 {
    map.remove(1, n * 37 % 100)
    plain.swap_remove(n * 37 % 100)
    expect map.members(1) == plain.keys()
  }
}
