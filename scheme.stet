// Says which new key an entry should have.

// A key that a ruling assigned takes the place of the function's.
pub data Scheme<Old: Key + Copy + Owned, New: Key + Copy + Owned, V: Owned> {
  new_key_for: fn(Old, V) -> New,
  assigned: Map<Old, New> = Map(),
}

pub fn Scheme.key_for(self, old_key: Old, value: V) -> New {
  claim result
    == if @assigned.has(old_key) { @assigned[old_key] } else { @new_key_for(old_key, value) }

  if @assigned.get(old_key) is some(new_key) { new_key } else { @new_key_for(old_key, value) }
}
