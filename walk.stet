// Keeps what an open walk has yet to give, for the entries that have changed since it began.

// If only an entry's assigned key has changed, its value stays in the map, and is none here.
data Saved<New, V> { value: V?, assigned_key: New? }

pub type Walk<Old: Key + Copy + Owned, New: Key + Copy + Owned, V: Owned> {
  // The calls that write can't copy a value themselves, since they also serve values that can't be.
  copy_value: fn(V) -> V,
  shows_assigned_keys: Bool,
  saved: Map<Old, Saved<New, V>>,
}

pub fn Walk.new<Old, New, V: Owned + Copy>(shows_assigned_keys: Bool) -> Walk<Old, New, V> {
  Walk { copy_value: copy_of<V>, shows_assigned_keys, saved: Map() }
}

fn copy_of<V: Owned + Copy>(value: V) -> V { copy value }

// Keeps an entry's assigned key, unless an earlier call has.
pub fn Walk.save_assigned_key(edit self, old_key: Old, take assigned_key: New?) {
  _ = @saved.get_or_insert(old_key, Saved { value: none, assigned_key })
}

// Keeps a copy of an entry's value, and its assigned key, unless an earlier call has.
pub fn Walk.save(edit self, old_key: Old, value: V, take assigned_key: New?) {
  edit saved = @saved.get_or_insert(old_key, Saved { value: none, assigned_key })
  if saved.value is none { saved.value = @copy_value(value) }
}

// Given an entry's assigned key as it is now, returns its saved value, if any, and the assigned key
// to show. Then it forgets the entry.
pub fn Walk.release(edit self, old_key: Old, take assigned_now: New?) -> (V?, New?) {
  saved = @saved.swap_remove(old_key) else Saved<New, V> { value: none, assigned_key: assigned_now }
  Saved { value, assigned_key } = take saved
  (value, if @shows_assigned_keys { assigned_key } else { none })
}
