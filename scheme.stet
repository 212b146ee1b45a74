// Says which new key an entry should have.

// The key that a ruling gave an entry, and what the function gave for that entry at the time.
pub data Assignment<New> { new_key: New, own_key: New }

// A key that a ruling assigned takes the place of the function's, until the function's changes.
pub data Scheme<Old: Key + Copy + Owned, New: Key + Copy + Owned, V: Owned> {
  new_key_for: (fn(Old, V) -> New)?,  // This is none once the change has ended.
  assigned: Map<Old, Assignment<New>> = Map(),
}

// Returns what the function gives, whatever has been ruled.
pub fn Scheme.own_key(self, old_key: Old, value: V) -> New {
  claim @new_key_for is some(function) and result == function(old_key, value)

  new_key_for = @new_key_for else never
  new_key_for(old_key, value)
}

pub fn Scheme.assigned_key(self, old_key: Old) -> New? { @assigned.get(old_key)?.new_key }

// Overrides the function for an entry that has this value, in place of any earlier assignment.
pub fn Scheme.assign(edit self, old_key: Old, value: V, take new_key: New) {
  own_key = @own_key(old_key, value)
  @assigned[old_key] = Assignment { new_key, own_key }
}

// Moves an entry's assignment, if it has one, to its next old key.
pub fn Scheme.rename(edit self, from: Old, to: Old) {
  proved require from != to and not @assigned.has(to)
  claim @assigned.get(to) == (old @assigned).get(from) and not @assigned.has(from)
  claim every other: Old {
    other == from or other == to or @assigned.get(other) == (old @assigned).get(other)
  }

  if @assigned.swap_remove(from) is some(assignment) { @assigned[to] = assignment }
}

// Asks the function about an entry again, and ends its assignment if the answer isn't what it was
// at the ruling. Returns the key that the entry should now have.
pub fn Scheme.refresh_key(edit self, old_key: Old, value: V) -> New {
  own_key = @own_key(old_key, value)
  assignment = @assigned.get(old_key) else return own_key
  if assignment.own_key == own_key { return assignment.new_key }
  @assigned.swap_remove(old_key)
  own_key
}

pub spec fn Scheme.key_for(self, old_key: Old, value: V) -> New {
  @assigned.get(old_key)?.new_key else @own_key(old_key, value)
}
