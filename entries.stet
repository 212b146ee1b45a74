// Keeps each entry in exactly one of three places, and moves it between them. It's told which new
// key an entry should have, and doesn't work that out.

import ./paired { Paired }
import ./set_aside { SetAside }

pub type Entries<Old: Key + Copy + Owned, New: Key + Copy + Owned, V: Owned> {
  pub readonly unconverted: Map<Old, V>,
  pub readonly converted: Paired<Old, New, V>,
  pub readonly set_aside: SetAside<Old, New, V>,
}

pub fn Entries.new(take unconverted: Map<Old, V>) -> Entries<Old, New, V> {
  converted = Paired<Old, New, V>.new(unconverted.size)
  Entries { unconverted, converted, set_aside: SetAside.new() }
}

pub fn Entries.size(self) -> Int { @unconverted.size + @converted.size() + @set_aside.size() }

pub fn Entries.get(self, old_key: Old) -> edit V? {
  @converted.get(old_key) else @set_aside.get(old_key) else @unconverted.get(old_key)
}

// Returns the key that an entry has landed on, whether or not it has that key to itself.
pub fn Entries.new_key_of(self, old_key: Old) -> read New? {
  @converted.new_key_of(old_key) else @set_aside.new_key_of(old_key)
}

pub fn Entries.is_taken(self, new_key: New) -> Bool {
  @converted.old_key_of(new_key) is not none or @set_aside.group(new_key) is not none
}

// Adds an entry under both keys. If the new key is taken, all who want it are set aside.
pub fn Entries.add(edit self, take old_key: Old, take new_key: New, take value: V) {
  if @converted.old_key_of(new_key) is some(holder) {
    rival = copy holder
    rival_value = @converted.remove(rival) else never
    @set_aside.add(rival, new_key, rival_value)
  }

  if @set_aside.group(new_key) is none {
    @converted.add(old_key, new_key, value)
  } else {
    @set_aside.add(old_key, new_key, value)
  }
}

pub fn Entries.add_unconverted(edit self, take old_key: Old, take value: V) {
  _ = @unconverted.put(old_key, value)
}

// Removes an entry. If that leaves just one in a collision, that one gets the key.
pub fn Entries.remove(edit self, old_key: Old) -> V? {
  if @unconverted.swap_remove(old_key) is some(value) { return value }
  if @converted.remove(old_key) is some(value) { return value }

  new_key = copy try @set_aside.new_key_of(old_key)
  removed = @set_aside.remove(old_key)
  if @set_aside.group(new_key) is some(group) and group.size == 1 {
    survivor = copy group.key_at(0)
    survivor_value = @set_aside.remove(survivor) else never
    @converted.add(survivor, new_key, survivor_value)
  }

  removed
}

// Moves an entry to a new key, from wherever it is.
pub fn Entries.move_to(edit self, take old_key: Old, take new_key: New) {
  if @new_key_of(old_key) is some(current) and current == new_key { return }
  value = @remove(old_key) else never
  @add(old_key, new_key, value)
}

// Takes the new key away from one of the entries that have one.
pub fn Entries.unconvert_one(edit self) {
  old_key = copy (@converted.last_key() else @set_aside.last_key() else never)
  value = @remove(old_key) else never
  @add_unconverted(old_key, value)
}

// Returns the entries under their old keys, and leaves nothing behind.
pub fn Entries.take_unconverted(edit self) -> Map<Old, V> {
  require @converted.size() == 0, @set_aside.size() == 0

  replace(edit @unconverted, Map())
}

// Returns the entries under their new keys, and leaves nothing behind.
pub fn Entries.take_converted(edit self) -> Map<New, V> {
  require @unconverted.is_empty(), @set_aside.size() == 0

  replace(edit @converted, Paired.new(0)).into_map()
}
