// Keeps each entry in exactly one of three places, and moves it between them. It's told which new
// key an entry should have, and doesn't work that out.

import ./paired { Paired }
import ./roll { Place, Roll, Table }
import ./set_aside { SetAside }

pub type Entries<Old: Key + Copy + Owned, New: Key + Copy + Owned, V: Owned> {
  pub readonly unconverted: Map<Old, V>,
  pub readonly converted: Paired<Old, New, V>,  // Old keys are on the left, and new on the right.
  pub readonly set_aside: SetAside<Old, New, V>,
  pub readonly roll: Roll<Old>,  // This is empty unless a walk is open.
}
  // No entry is in two places.
  claim every old_key: Old {
    Int(@unconverted.has(old_key))
        + Int(@converted.right_of(old_key) is not none)
        + Int(@set_aside.new_key_of(old_key) is not none)
      <= 1
  }

  // A key is never both held and contested, and it takes two to contest one.
  claim every new_key, group in @set_aside.groups {
    @converted.left_of(new_key) is none and group.size >= 2
  }

  // Each place that the roll relies on has an entry, which isn't on the roll a second time.
  claim every place: Place {
    if @roll.relies_on(place) { place.position < @size_of(place.table) }
  }

  claim every old_key: Old {
    if @roll.is_pinned(old_key) {
      @roll.ignores(:unconverted, @unconverted.position(old_key))
        and @roll.ignores(:converted, @converted.position(old_key))
        and @roll.ignores(:set_aside, @set_aside.position(old_key))
    }
  }

pub fn Entries.new(take unconverted: Map<Old, V>) -> Entries<Old, New, V> {
  claim identical(result.unconverted, old unconverted)
  claim result.converted.size() == 0 and result.set_aside.size() == 0 and result.roll.size() == 0

  converted = Paired<Old, New, V>.new(unconverted.size)
  Entries { unconverted, converted, set_aside: SetAside.new(), roll: Roll.empty() }
}

pub fn Entries.size(self) -> Int { @unconverted.size + @converted.size() + @set_aside.size() }

pub fn Entries.get(self, old_key: Old) -> edit V? {
  @converted.get(old_key) else @set_aside.get(old_key) else @unconverted.get(old_key)
}

// Returns the key that an entry has landed on, whether or not it has that key to itself.
pub fn Entries.new_key_of(self, old_key: Old) -> read New? {
  @converted.right_of(old_key) else @set_aside.new_key_of(old_key)
}

pub fn Entries.is_taken(self, new_key: New) -> Bool {
  @converted.left_of(new_key) is not none or @set_aside.group(new_key) is not none
}

// Adds an entry under both keys. If the new key is taken, all who want it are set aside.
pub fn Entries.add(edit self, take old_key: Old, take new_key: New, take value: V) {
  proved require @get(old_key) is none
  claim identical(@get(old old_key), some(old value)) and @new_key_of(old old_key) == old new_key
  claim @size() == (old self).size() + 1 and identical(@unconverted, old @unconverted)
  claim @agrees_except(old self, old old_key) and @has_same_roll(old self)

  if @converted.left_of(new_key) is some(holder) {
    rival = copy holder
    @pin_for_removal(rival)
    rival_value = @converted.remove(rival) else never
    prove not @roll.relies_on(Place { table: :set_aside, position: @set_aside.size() })
    @set_aside.add(rival, new_key, rival_value)
  }

  // An entry is added at the end of its table, where the roll can't mistake it for another.
  prove not @roll.relies_on(Place { table: :converted, position: @converted.size() })
  prove not @roll.relies_on(Place { table: :set_aside, position: @set_aside.size() })
  if @set_aside.group(new_key) is none {
    @converted.add(old_key, new_key, value)
  } else {
    @set_aside.add(old_key, new_key, value)
  }
}

pub fn Entries.add_unconverted(edit self, take old_key: Old, take value: V) {
  proved require @get(old_key) is none
  claim identical(@get(old old_key), some(old value)) and @new_key_of(old old_key) is none
  claim @size() == (old self).size() + 1 and @unconverted.size == old @unconverted.size + 1
  claim @agrees_except(old self, old old_key) and @has_same_roll(old self)

  _ = @unconverted.put(old_key, value)
}

// Removes an entry. If that leaves just one in a collision, that one gets the key.
pub fn Entries.remove(edit self, old_key: Old) -> V? {
  claim identical(result, (old self).get(old_key)) and @get(old_key) is none
  claim @size() == (old self).size() - Int(result is not none)
  claim @unconverted.size == old @unconverted.size - Int((old @unconverted).has(old_key))
  claim @agrees_except(old self, old_key) and @has_same_roll(old self)

  @pin_for_removal(old_key)
  if @unconverted.swap_remove(old_key) is some(value) { return value }
  if @converted.remove(old_key) is some(value) { return value }

  new_key = copy try @set_aside.new_key_of(old_key)
  removed = @set_aside.remove(old_key)
  if @set_aside.group(new_key) is some(group) and group.size == 1 {
    survivor = copy group.key_at(0)
    prove (old self).only_rival_of(old_key) == survivor
    survivor_value = @set_aside.remove(survivor) else never
    prove not @roll.relies_on(Place { table: :converted, position: @converted.size() })
    @converted.add(survivor, new_key, survivor_value)
  }

  removed
}

// Moves an entry to a new key, from wherever it is.
pub fn Entries.move_to(edit self, take old_key: Old, take new_key: New) {
  proved require @get(old_key) is not none
  claim identical(@get(old old_key), (old self).get(old old_key))
  claim @new_key_of(old old_key) == old new_key and @size() == (old self).size()
  claim @unconverted.size == old @unconverted.size - Int((old @unconverted).has(old old_key))
  claim @agrees_except(old self, old old_key) and @has_same_roll(old self)

  if @new_key_of(old_key) is some(current) and current == new_key { return }
  value = @remove(old_key) else never
  @add(old_key, new_key, value)
}

// Gives an entry another old key. It keeps its new key, or stays unconverted.
pub fn Entries.rename(edit self, from: Old, to: Old) {
  proved require @get(from) is not none and @get(to) is none
  claim identical(@get(to), (old self).get(from)) and @get(from) is none
  claim @new_key_of(to) == (old self).new_key_of(from)
  claim @size() == (old self).size() and @unconverted.size == old @unconverted.size
  claim @agrees_except_both(old self, from, to) and @has_same_roll(old self)

  new_key: New? = @new_key_of(from)
  value = @remove(from) else never
  match new_key {
    some(key) => @add(to, key, value)
    none => @add_unconverted(to, value)
  }
}

// Takes the new key away from one of the entries that have one.
pub fn Entries.unconvert_one(edit self) {
  proved require @unconverted.size < @size()
  claim @size() == (old self).size() and @unconverted.size == old @unconverted.size + 1
  claim every old_key: Old { identical(@get(old_key), (old self).get(old_key)) }
  claim @has_same_roll(old self)

  old_key = copy (@converted.last_key() else @set_aside.last_key() else never)
  value = @remove(old_key) else never
  @add_unconverted(old_key, value)
}

// Puts the key of every entry on the roll. Each stays there until it's taken off, wherever its
// entry moves and even if it's removed.
pub fn Entries.begin_roll(edit self) {
  claim @roll.size() == @size()
  claim every old_key: Old { @is_on_roll(old_key) == (@get(old_key) is not none) }

  @roll = Roll.new(@unconverted.size, @converted.size(), @set_aside.size())
}

pub fn Entries.clear_roll(edit self) { @roll = Roll.empty() }

pub fn Entries.is_on_roll(self, old_key: Old) -> Bool {
  @roll.is_pinned(old_key) or (@place_of(old_key) is some(place) and @roll.relies_on(place))
}

// Takes a key off the roll, and returns it.
pub fn Entries.take_from_roll(edit self) -> Old {
  proved require @roll.size() > 0
  claim @roll.size() == old @roll.size() - 1 and (old self).is_on_roll(result)
  claim every old_key: Old {
    @is_on_roll(old_key) == (old_key != result and (old self).is_on_roll(old_key))
  }

  (place, pinned) = @roll.pop()
  pinned else copy @key_at(place)
}

// Call this before an entry leaves its table, whose last entry will then move into the gap.
fn Entries.pin_for_removal(edit self, old_key: Old) {
  claim @has_same_roll(old self)
  claim if @place_of(old_key) is some(place) {
    not @roll.relies_on(place) and not @roll.relies_on(@place_from_end(place.table, 1))
  }

  claim if @only_rival_of(old_key) is some(rival) and @place_of(rival) is some(place) {
    not @roll.relies_on(place) and not @roll.relies_on(@place_from_end(:set_aside, 2))
  }

  if @roll.size() == 0 { return }
  place = @place_of(old_key) else return
  @pin(place)
  @pin(@place_from_end(place.table, 1))

  // That may end a collision, and then a second entry leaves the table.
  rival = @only_rival_of(old_key) else return
  @pin(@place_of(rival) else never)
  @pin(@place_from_end(:set_aside, 2))
}

fn Entries.pin(edit self, place: Place) {
  proved require place.position < @size_of(place.table)
  claim @has_same_roll(old self)
  claim every other: Place {
    @roll.relies_on(other) == (other != place and (old @roll).relies_on(other))
  }

  @roll.pin(place, @key_at(place))
}

// If an entry collides with just one other, returns that one's old key.
fn Entries.only_rival_of(self, old_key: Old) -> read Old? {
  group = try @set_aside.group(try @set_aside.new_key_of(old_key))
  if group.size != 2 { return none }
  group.key_at(if group.key_at(0) == old_key { 1 } else { 0 })
}

fn Entries.place_from_end(self, table: Table, distance: Size) -> Place {
  Place { table, position: @size_of(table) - distance }
}

fn Entries.place_of(self, old_key: Old) -> Place? {
  if @converted.position(old_key) is some(position) { return Place { table: :converted, position } }
  if @set_aside.position(old_key) is some(position) { return Place { table: :set_aside, position } }
  Place { table: :unconverted, position: try @unconverted.position(old_key) }
}

fn Entries.key_at(self, place: Place) -> read Old {
  match place.table {
    :unconverted => @unconverted.key_at(place.position)
    :converted => @converted.key_at(place.position)
    :set_aside => @set_aside.key_at(place.position)
  }
}

fn Entries.size_of(self, table: Table) -> Size {
  match table {
    :unconverted => @unconverted.size
    :converted => @converted.size()
    :set_aside => @set_aside.size()
  }
}

// Returns the entries under their old keys, and frees the other tables.
pub fn Entries.into_unconverted(take self) -> Map<Old, V> {
  proved require @converted.size() == 0 and @set_aside.size() == 0
  claim identical(result, old @unconverted)

  take @unconverted
}

// Returns the entries under their new keys, and frees the other tables.
pub fn Entries.into_converted(take self) -> Map<New, V> {
  proved require @unconverted.is_empty() and @set_aside.size() == 0
  claim result.size == (old self).size()
  claim every new_key: New {
    identical(result.get(new_key), (old @converted).get_by_right(new_key))
  }

  (take @converted).into_map()
}

// Every entry but one has the same value and the same new key as before.
pub spec fn Entries.agrees_except(self, before: Entries<Old, New, V>, old_key: Old) -> Bool {
  every other: Old {
    other == old_key
      or (identical(@get(other), before.get(other))
        and @new_key_of(other) == before.new_key_of(other))
  }
}

pub spec fn Entries.agrees_except_both(
  self,
  before: Entries<Old, New, V>,
  from: Old,
  to: Old,
) -> Bool {
  every other: Old {
    other == from
      or other == to
      or (identical(@get(other), before.get(other))
        and @new_key_of(other) == before.new_key_of(other))
  }
}

pub spec fn Entries.has_same_roll(self, before: Entries<Old, New, V>) -> Bool {
  @roll.size() == before.roll.size()
    and every old_key: Old { @is_on_roll(old_key) == before.is_on_roll(old_key) }
}
