// Holds the converted entries, each of which has one old key and one new key of its own.

// The entry at each position of `by_new` has the old key at the same position of `old_keys`. Both
// add at the end, and fill a gap with their last item, so they stay in step. That stores each key
// once, and leaves `by_new` as the plain Map that a completed change hands over.
pub type Paired<Old: Key + Copy + Owned, New: Key + Copy + Owned, V: Owned> {
  old_keys: Set<Old>,
  by_new: Map<New, V>,
} where old_keys.size == by_new.size

// Makes room for `capacity` entries, so that the tables are set up once, and aren't rebuilt again
// and again as they fill.
pub fn Paired.new(capacity: Size) -> Paired<Old, New, V> {
  claim result.size() == 0

  var old_keys = Set<Old>(), by_new = Map<New, V>()
  old_keys.reserve(capacity)
  by_new.reserve(capacity)
  Paired { old_keys, by_new }
}

pub fn Paired.size(self) -> Size { @by_new.size }

pub fn Paired.get(self, old_key: Old) -> edit V? {
  @by_new.value_at(try @old_keys.position(old_key))
}

pub fn Paired.get_by_new(self, new_key: New) -> read V? { @by_new.get(new_key) }

pub fn Paired.new_key_of(self, old_key: Old) -> read New? {
  @by_new.key_at(try @old_keys.position(old_key))
}

pub fn Paired.old_key_of(self, new_key: New) -> read Old? {
  @old_keys.key_at(try @by_new.position(new_key))
}

pub fn Paired.position(self, old_key: Old) -> Int? { @old_keys.position(old_key) }

pub fn Paired.key_at(self, position: Size) -> read Old { @old_keys.key_at(position) }

// Returns the old key of the entry that's cheapest to remove.
pub fn Paired.last_key(self) -> read Old? {
  if @old_keys.is_empty() { none } else { @old_keys.key_at(@old_keys.size - 1) }
}

pub fn Paired.add(edit self, take old_key: Old, take new_key: New, take value: V) {
  proved require @new_key_of(old_key) is none and @old_key_of(new_key) is none
  claim @size() == (old self).size() + 1
  claim identical(@get(old old_key), some(old value)) and @new_key_of(old old_key) == old new_key
  claim every other: Old {
    other == old old_key
      or (identical(@get(other), (old self).get(other))
        and @new_key_of(other) == (old self).new_key_of(other))
  }

  claim @old_key_of(old new_key) == old old_key
  claim every other: New {
    other == old new_key or @old_key_of(other) == (old self).old_key_of(other)
  }

  claim @position(old old_key) == (old self).size() and every other: Old {
    other == old old_key or @position(other) == (old self).position(other)
  }

  @old_keys.put(old_key)
  _ = @by_new.put(new_key, value)
}

pub fn Paired.remove(edit self, old_key: Old) -> V? {
  claim identical(result, (old self).get(old_key)) and @new_key_of(old_key) is none
  claim @size() == (old self).size() - Int(result is not none)
  claim every other: Old {
    other == old_key
      or (identical(@get(other), (old self).get(other))
        and @new_key_of(other) == (old self).new_key_of(other))
  }

  claim every new_key: New {
    if (old self).new_key_of(old_key) == new_key {
      @old_key_of(new_key) is none
    } else {
      @old_key_of(new_key) == (old self).old_key_of(new_key)
    }
  }

  // Only the last entry moves, and it fills the gap.
  claim every other: Old {
    other == old_key
      or @position(other)
        == if result is not none and (old self).position(other) == @size() {
          (old self).position(old_key)
        } else {
          (old self).position(other)
        }
  }

  new_key = copy try @new_key_of(old_key)
  @old_keys.swap_remove(old_key)
  @by_new.swap_remove(new_key)
}

// Drops the old keys.
pub fn Paired.into_map(take self) -> Map<New, V> { take @by_new }
