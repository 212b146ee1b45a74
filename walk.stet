// Says which walk is open, if any, and keeps what it owes for the entries that have changed since
// it began. parts/walks.stet says how this fits with the roll.

// If only an entry's assigned key has changed, its value stays in the map, and is none here.
data Saved<New, V> { value: V?, assigned_key: New? }

// A proof about a stored function covers each one of its type that the program stores. This private
// result keeps an importer's functions out of that.
data Copied<V> { value: V? }

pub type Walk<Old: Key + Copy + Owned, New: Key + Copy + Owned, V: Owned> {
  pub readonly serial: u64,  // This counts the walks that have begun, and so names the latest.
  pub readonly is_open: Bool,

  // The calls that write can't copy a value themselves, since they also serve values that can't be.
  copy_value: fn(V) -> Copied<V>,
  shows_assigned_keys: Bool,
  saved: Map<Old, Saved<New, V>>,
}
  claim every value: V {
    if @is_open { identical(@copied(value), some(value)) }
  }

pub fn Walk.new() -> Walk<Old, New, V> { Walk.closed(0) }

// Begins the next walk.
pub fn Walk.open<Old, New, V: Owned + Copy>(edit self, shows_assigned_keys: Bool) {
  // Wrapping repeats an id only after 2^64 walks, and lets callers prove that this never panics.
  serial = @serial +% 1
  self = Walk { serial, is_open: true, copy_value: copy_of<V>, shows_assigned_keys, saved: Map() }
}

// Frees all that was saved.
pub fn Walk.close(edit self) { self = Walk.closed(@serial) }

// The walk that has this serial has begun, and isn't yet over or stopped.
pub fn Walk.is_open_as(self, serial: u64) -> Bool { @is_open and serial == @serial }

// This stores a function that's never called. If none of its type were stored, an importer that
// never walks couldn't prove that its writes don't panic.
fn Walk.closed(serial: u64) -> Walk<Old, New, V> {
  Walk { serial, is_open: false, copy_value: no_copy<V>, shows_assigned_keys: false, saved: Map() }
}

fn no_copy<V: Owned>(_value: V) -> Copied<V> { Copied { value: none } }

fn copy_of<V: Owned + Copy>(value: V) -> Copied<V> { Copied { value: copy value } }

// Keeps an entry's assigned key, unless an earlier call has.
pub fn Walk.save_assigned_key(edit self, old_key: Old, take assigned_key: New?) {
  _ = @saved.get_or_insert(old_key, Saved { value: none, assigned_key })
}

// Keeps a copy of an entry's value, and its assigned key, unless an earlier call has.
pub fn Walk.save(edit self, old_key: Old, value: V, take assigned_key: New?) {
  edit saved = @saved.get_or_insert(old_key, Saved { value: none, assigned_key })
  if saved.value is not none { return }
  copied = @copy_value(value)
  saved.value = take copied.value
}

// Given an entry's assigned key as it is now, returns its saved value, if any, and the assigned key
// to show. Then it forgets the entry.
pub fn Walk.release(edit self, old_key: Old, take assigned_now: New?) -> (V?, New?) {
  saved = @saved.swap_remove(old_key) else Saved<New, V> { value: none, assigned_key: assigned_now }
  Saved { value, assigned_key } = take saved
  (value, if @shows_assigned_keys { assigned_key } else { none })
}

pub spec fn Walk.saved_value(self, old_key: Old) -> V? { (try @saved.get(old_key)).value }

// Given an entry's assigned key as it is now, returns the one that the walk will show.
pub spec fn Walk.shown_key(self, old_key: Old, assigned_now: New?) -> New? {
  if not @shows_assigned_keys { return none }
  if @saved.get(old_key) is some(saved) { saved.assigned_key } else { assigned_now }
}

spec fn Walk.copied(self, value: V) -> V? {
  copy_value = @copy_value
  copy_value(value).value
}
