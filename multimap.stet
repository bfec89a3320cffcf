// A map from each key to a set of members, in which adding or removing one takes constant time.

// `peak` is the most members that the set has had since it was last shrunk.
type Group<M: Key + Plain> { members: Set<M> = Set(), peak: Size = 0 }

pub type MultiMap<K: Key + Plain, M: Key + Plain> { groups: Map<K, Group<M>> = Map() }
  claim every _, group in @groups { not group.members.is_empty() }

pub fn MultiMap.new() -> MultiMap<K, M> { MultiMap {} }

pub fn MultiMap.has(self, key: K, member: M) -> Bool {
  @groups.get(key) is some(group) and group.members.has(member)
}

// Returns whether the key has any members.
pub fn MultiMap.has_key(self, key: K) -> Bool {
  claim result == any member: M { @has(key, member) }

  prove if @groups.get(key) is some(group) { @has(key, group.members.key_at(0)) }
  @groups.has(key)
}

// Returns the key's members, in no particular order, or none if it has no members.
pub fn MultiMap.get(self, key: K) -> read Set<M>? { @groups.get(key)?.members }

// Returns a copy of the key's members, for a loop that changes the map.
pub fn MultiMap.members(self, key: K) -> List<M> {
  claim every member: M { result.has(member) == @has(key, member) }
  claim every i in 0..result.size, j in 0..i { result[i] != result[j] }

  @get(key)?.keys() else []
}

pub fn MultiMap.add(edit self, key: K, member: M) {
  claim every k: K, m: M {
    @has(k, m) == ((old self).has(k, m) or (k == key and m == member))
  }

  edit group = @groups.get_or_insert(key, Group {})
  group.members.add(member)
  group.peak = max(group.peak, group.members.size)
}

// A key is forgotten with its last member, so the map doesn't grow with keys that have gone.
pub fn MultiMap.remove(edit self, key: K, member: M) {
  claim every k: K, m: M {
    @has(k, m) == ((old self).has(k, m) and not (k == key and m == member))
  }

  edit group = @groups.get(key) else return
  group.members.swap_remove(member)
  if group.members.is_empty() {
    @groups.swap_remove(key)
  } else if group.members.size < group.peak / 4 {
    // Otherwise each key would keep the room for its own largest crowd, and those add up.
    group.members.shrink_to_fit()
    group.peak = group.members.size
  }
}
