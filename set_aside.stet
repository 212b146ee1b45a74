// Holds the entries that wait for a ruling, grouped by the new key that they landed on.

type Waiting<New, V> { new_key: New, value: V }

pub type SetAside<Old: Key + Copy + Owned, New: Key + Copy + Owned, V: Owned> {
  entries: Map<Old, Waiting<New, V>>,
  pub readonly groups: Map<New, Set<Old>>,
}
  claim every old_key, entry in @entries {
    @groups.get(entry.new_key) is some(group) and group.has(old_key)
  }

  claim every new_key, group in @groups {
    group.size > 0 and every old_key in group {
      @entries.get(old_key) is some(entry) and entry.new_key == new_key
    }
  }

pub fn SetAside.new() -> SetAside<Old, New, V> { SetAside { entries: Map(), groups: Map() } }

pub fn SetAside.size(self) -> Size { @entries.size }

pub fn SetAside.get(self, old_key: Old) -> edit V? { (try @entries.get(old_key)).value }

pub fn SetAside.new_key_of(self, old_key: Old) -> read New? { (try @entries.get(old_key)).new_key }

// Returns the old keys of the entries that landed on this key, or none if there aren't any.
pub fn SetAside.group(self, new_key: New) -> read Set<Old>? { @groups.get(new_key) }

pub fn SetAside.position(self, old_key: Old) -> Int? { @entries.position(old_key) }

pub fn SetAside.key_at(self, position: Size) -> read Old { @entries.key_at(position) }

// Returns the old key of the entry that's cheapest to remove.
pub fn SetAside.last_key(self) -> read Old? {
  if @entries.is_empty() { none } else { @entries.key_at(@entries.size - 1) }
}

pub fn SetAside.add(edit self, take old_key: Old, take new_key: New, take value: V) {
  proved require @new_key_of(old_key) is none
  claim @size() == (old self).size() + 1
  claim identical(@get(old old_key), some(old value)) and @new_key_of(old old_key) == old new_key
  claim every other: Old {
    other == old old_key
      or (identical(@get(other), (old self).get(other))
        and @new_key_of(other) == (old self).new_key_of(other))
  }

  claim every other: New {
    @group_size(other) == (old self).group_size(other) + Int(other == old new_key)
  }

  claim @position(old old_key) == (old self).size() and every other: Old {
    other == old old_key or @position(other) == (old self).position(other)
  }

  @groups.get_or_insert(new_key, Set()).add(old_key)
  _ = @entries.put(old_key, Waiting { new_key, value })
}

pub fn SetAside.remove(edit self, old_key: Old) -> V? {
  claim identical(result, (old self).get(old_key)) and @new_key_of(old_key) is none
  claim @size() == (old self).size() - Int(result is not none)
  claim every other: Old {
    other == old_key
      or (identical(@get(other), (old self).get(other))
        and @new_key_of(other) == (old self).new_key_of(other))
  }

  claim every key: New {
    @group_size(key) == (old self).group_size(key) - Int((old self).new_key_of(old_key) == key)
  }

  // Only the last entry moves, and it fills the gap.
  claim every other: Old {
    other == old_key
      or @position(other)
        == if result is not none and (old self).position(other) == @size() {
          (old self).position(old_key)
        } else {
          (old self).position(other)
        }
  }

  Waiting { new_key, value } = try @entries.swap_remove(old_key)
  edit group = @groups[new_key]
  group.swap_remove(old_key)
  if group.is_empty() { @groups.swap_remove(new_key) }
  value
}

pub spec fn SetAside.group_size(self, new_key: New) -> Int {
  if @groups.get(new_key) is some(group) { group.size } else { 0 }
}
