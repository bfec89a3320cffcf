// A map from each key to a set of members, in which adding or removing one takes constant time.

pub type MultiMap<K: Key + Plain, M: Key + Plain> { sets: Map<K, Set<M>> = Map() }

pub fn MultiMap.new() -> MultiMap<K, M> { MultiMap {} }

pub fn MultiMap.has(self, key: K, member: M) -> Bool {
  @sets.get(key) is some(members) and members.has(member)
}

// Returns whether the key has any members.
pub fn MultiMap.has_key(self, key: K) -> Bool { @sets.has(key) }

// Returns the key's members, in no particular order, or none if it has no members.
pub fn MultiMap.get(self, key: K) -> read Set<M>? { @sets.get(key) }

// Returns a copy of the key's members, for a loop that changes the map.
pub fn MultiMap.members(self, key: K) -> List<M> { @sets.get(key)?.keys() else [] }

pub fn MultiMap.add(edit self, key: K, member: M) { @sets.get_or_insert(key, Set()).add(member) }

// A key is forgotten with its last member, so the map doesn't grow with keys that have gone.
pub fn MultiMap.remove(edit self, key: K, member: M) {
  edit members = @sets.get(key) else return
  members.swap_remove(member)
  if members.is_empty() { @sets.swap_remove(key) }
}
