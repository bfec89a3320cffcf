// A map from each key to a set of members, in which adding or removing one takes constant time.

pub type MultiMap<K: Key + Plain, M: Key + Plain> { sets: Map<K, Set<M>> = Map() }
  claim every _, members in @sets { not members.is_empty() }

pub fn MultiMap.new() -> MultiMap<K, M> { MultiMap {} }

pub fn MultiMap.has(self, key: K, member: M) -> Bool {
  @sets.get(key) is some(members) and members.has(member)
}

// Returns whether the key has any members.
pub fn MultiMap.has_key(self, key: K) -> Bool {
  claim result == any member: M { @has(key, member) }

  prove if @sets.get(key) is some(members) { @has(key, members.key_at(0)) }
  @sets.has(key)
}

// Returns the key's members, in no particular order, or none if it has no members.
pub fn MultiMap.get(self, key: K) -> read Set<M>? { @sets.get(key) }

// Returns a copy of the key's members, for a loop that changes the map.
pub fn MultiMap.members(self, key: K) -> List<M> {
  claim every member: M { result.has(member) == @has(key, member) }
  claim every i in 0..result.size, j in 0..i { result[i] != result[j] }

  @sets.get(key)?.keys() else []
}

pub fn MultiMap.add(edit self, key: K, member: M) {
  claim every k: K, m: M {
    @has(k, m) == ((old self).has(k, m) or (k == key and m == member))
  }

  @sets.get_or_insert(key, Set()).add(member)
}

// A key is forgotten with its last member, so the map doesn't grow with keys that have gone.
pub fn MultiMap.remove(edit self, key: K, member: M) {
  claim every k: K, m: M {
    @has(k, m) == ((old self).has(k, m) and not (k == key and m == member))
  }

  edit members = @sets.get(key) else return
  members.swap_remove(member)
  if members.is_empty() { @sets.swap_remove(key) }
}
