// Says which new key an entry should have.

// A key that a ruling assigned takes the place of the function's.
pub data Scheme<Old: Key + Copy + Owned, New: Key + Copy + Owned, V: Owned> {
  new_key_for: (fn(Old, V) -> New)?,  // This is none once the change has ended.
  assigned: Map<Old, New> = Map(),
}

pub fn Scheme.key_for(self, old_key: Old, value: V) -> New {
  claim @new_key_for is some(own_key)
    and result == if @assigned.has(old_key) { @assigned[old_key] } else { own_key(old_key, value) }

  new_key_for = @new_key_for else never
  if @assigned.get(old_key) is some(new_key) { new_key } else { new_key_for(old_key, value) }
}
