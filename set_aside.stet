// Holds the entries that wait for a ruling, grouped by the new key that they landed on.

type Waiting<New, V> { new_key: New, value: V }

pub type SetAside<Old: Key + Copy + Owned, New: Key + Copy + Owned, V: Owned> {
  entries: Map<Old, Waiting<New, V>>,
  pub readonly groups: Map<New, Set<Old>>,
}

pub fn SetAside.new() -> SetAside<Old, New, V> { SetAside { entries: Map(), groups: Map() } }

pub fn SetAside.size(self) -> Size { @entries.size }

pub fn SetAside.get(self, old_key: Old) -> edit V? { (try @entries.get(old_key)).value }

pub fn SetAside.new_key_of(self, old_key: Old) -> read New? { (try @entries.get(old_key)).new_key }

// Returns the old keys of the entries that landed on this key, or none if there aren't any.
pub fn SetAside.group(self, new_key: New) -> read Set<Old>? { @groups.get(new_key) }

// Returns the old key of the entry that's cheapest to remove.
pub fn SetAside.last_key(self) -> read Old? {
  if @entries.is_empty() { none } else { @entries.key_at(@entries.size - 1) }
}

pub fn SetAside.add(edit self, take old_key: Old, take new_key: New, take value: V) {
  require @new_key_of(old_key) is none

  @groups.get_or_insert(new_key, Set()).add(old_key)
  _ = @entries.put(old_key, Waiting { new_key, value })
}

pub fn SetAside.remove(edit self, old_key: Old) -> V? {
  Waiting { new_key, value } = try @entries.swap_remove(old_key)
  edit group = @groups[new_key]
  group.swap_remove(old_key)
  if group.is_empty() { @groups.swap_remove(new_key) }
  value
}
