type Small = Int where 0 <= it <= 2
type Step = add(Small, Small) | remove(Small, Small) | remove_key(Small)

test "a MultiMap agrees with a list of pairs" (steps: List<Step>) {
  var map = MultiMap<Int, Int>.new(), pairs = List<(Int, Int)>()
  for step in steps {
    match step {
      :add(key, member) => {
        map.add(key, member)
        pairs.push_unique((key, member))
      }
      :remove(key, member) => {
        map.remove(key, member)
        pairs.retain(pair => pair != (key, member))
      }
      :remove_key(key) => {
        expect map.remove_key(key)
          == Set.of(pairs.filter(pair => pair.0 == key).map(pair => pair.1))
        pairs.retain(pair => pair.0 != key)
      }
    }

    for key in 0..=2 {
      expect map.has_key(key) == pairs.any(pair => pair.0 == key)
      for member in 0..=2 { expect map.has(key, member) == pairs.has((key, member)) }
    }
  }
}
