// Adds, changes, renames and removes entries.
//
// A write to an entry has three steps, which come after any refusal:
//
// 1. `save_for_walk`, since an open walk has to give the entry as it was.
// 2. The change to its value or its old key. That may leave it under a stale new key.
// 3. `refile`, which asks the function again and moves the entry, even if step 2 failed partway.
//
// A removal leaves nothing to refile, and an entry that's added goes straight to its key. If a call
// skips a step that it needs, `stet prove` refuses one of the claims on ChangingMap.

part of rekey

// Adds or replaces an entry, and converts it. Returns the value that it replaced.
pub fn ChangingMap.put(edit self, take old_key: Old, take value: V) -> ignorable V? {
  require @stage is not :ended
  claim identical(result, (old self).peek(old old_key))
    and identical(@peek(old old_key), some(old value))
  claim @size() == (old self).size() + Int(result is none)
  claim @only_wrote(old self, old old_key)

  @save_for_walk(old_key)
  if edit @entries.get(old_key) is some(stored) {
    previous = replace(edit stored, value)
    refile(edit @entries, edit @scheme, @stage, old_key)
    return previous
  }

  if @stage is :abandoning {
    @entries.add_unconverted(old_key, value)
  } else {
    new_key = @scheme.own_key(old_key, value)
    @entries.add(old_key, new_key, value)
  }

  none
}

// Lets `change` edit an entry's value in place, and then moves the entry to the new key that the
// value calls for, even if `change` failed partway. Returns false if there's no such entry.
pub fn ChangingMap.update<Old, New, V, E>(
  edit self,
  old_key: Old,
  change: fn(edit V) fails E,
) -> Bool fails E {
  require @stage is not :ended
  claim if succeeds { result == ((old self).peek(old_key) is not none) }
  claim (@peek(old_key) is none) == ((old self).peek(old_key) is none)
    and @size() == (old self).size()
  claim @only_wrote(old self, old_key)

  @save_for_walk(old_key)
  edit value = @entries.get(old_key) else return false
  change(edit value) catch failure {
    refile(edit @entries, edit @scheme, @stage, old_key)
    fail failure
  }

  refile(edit @entries, edit @scheme, @stage, old_key)
  true
}

// Updates the entry that `get_by_new` finds. False is a definite miss. A NoAnswer is a refusal:
// `change` didn't run, and nothing changed. Any other failure is `change`'s, and what it wrote
// stays.
pub fn ChangingMap.update_by_new<Old, New, V, E>(
  edit self,
  new_key: New,
  change: fn(edit V) fails NoAnswer | ClosureFailure | E,
) -> Bool fails NoAnswer | ClosureFailure | E {
  require @stage is not :ended
  claim (succeeds and not result) == (@stage is :changing and (old self).is_definite_miss(new_key))
  claim if succeeds and result {
    any old_key: Old { (old self).holds(old_key, new_key) }
  }

  claim @size() == (old self).size()
  claim every old_key: Old {
    if (old self).holds(old_key, new_key) { @only_wrote(old self, old_key) }
  }

  claim identical(self, old self) or any old_key: Old { (old self).holds(old_key, new_key) }
  claim (fails :collision) == (old self).is_contested(new_key)
  claim (fails :abandoned) == (@stage is :abandoning)
  claim if fails NoAnswer(_) { identical(self, old self) }

  old_key = copy @old_key_of(new_key) else return false
  @update(old_key, change) catch failure {
    match failure {
      NoAnswer(why) => fail ClosureFailure.no_answer(why)
      ClosureFailure(inner) => fail ClosureFailure.nested(inner)
      else => fail failure
    }
  }
}

// Holds a failure of `update_by_new`'s closure that would otherwise look like the call's own. It's
// `:nested` if the closure failed with one of these, as it may if it calls `update_by_new` too.
//
// Other failures need no wrapper. One that was generic in them would stop such a closure from
// compiling, since Stet can't mix two versions of one generic failure.
pub type ClosureFailure = no_answer(NoAnswer) | nested(ClosureFailure)

ClosureFailure is Shown {
  fn text(self) -> Text {
    match self {
      :no_answer(why) => "an update stopped partway: {why}"
      :nested(inner) => inner.text()
    }
  }
}

// Gives an entry another old key, and frees the one that it had. This is a write, so it converts
// the entry, and an assigned key goes with it. If the function gives a different key under the
// second name, it's refused unless `may_move` is true, and then the entry moves to that key. A
// refusal changes nothing.
pub fn ChangingMap.rename(edit self, from: Old, to: Old, may_move: Bool = false) fails NotRenamed {
  require @stage is not :ended
  spec is_possible =
    (old self).peek(from) is not none and (to == from or (old self).peek(to) is none)

  claim (fails :no_such_entry) == ((old self).peek(from) is none)
  claim (succeeds or fails :would_move) == is_possible
  claim (fails :would_move) == (is_possible and not may_move and (old self).would_move(from, to))
  claim if fails { identical(self, old self) }

  // No entry is added, lost or overwritten, and no value changes.
  claim @size() == (old self).size() and @entries.agrees_except_both(old @entries, from, to)
  claim if succeeds {
    identical(@peek(to), (old self).peek(from)) and (to == from or @peek(from) is none)
  }

  // It converts the entry, unless the change has been abandoned.
  claim if succeeds and @stage is :changing { not @is_unconverted(to) }
  claim if @stage is :abandoning { @progress().unconverted == (old self).progress().unconverted }

  // An assignment goes with its entry, unless the function now gives a different key.
  claim if succeeds {
    if @stage is :changing and @own_key_of(to) != (old self).own_key_of(from) {
      @new_key_of(to) == @own_key_of(to) and not @scheme.assigned.has(to)
    } else {
      @scheme.assigned.get(to) == (old @scheme.assigned).get(from)
    }
  }

  claim every other: Old {
    other == from or other == to or @scheme.assigned.get(other) == (old @scheme.assigned).get(other)
  }

  value = @entries.get(from) else fail :no_such_entry
  if from == to {
    @touch(from)
    return
  }

  if @entries.get(to) is not none { fail :name_taken }
  if @stage is :changing and not may_move {
    if @scheme.own_key(to, value) != @scheme.own_key(from, value) { fail :would_move }
  }

  @save_for_walk(from)

  // If a walk still owes a record for `to`, it saved that when the name was freed.
  prove if @entries.is_on_roll(to) { @walk.saved_value(to) is not none }
  @scheme.rename(from, to)
  @entries.rename(from, to)
  refile(edit @entries, edit @scheme, @stage, to)
}

// Why an entry couldn't be renamed.
pub type NotRenamed = no_such_entry | name_taken | would_move

NotRenamed is Shown {
  fn text(self) -> Text {
    match self {
      :no_such_entry => "no entry has that old key"
      :name_taken => "another entry already has that old key"
      :would_move => "the entry would get a different new key under that name"
    }
  }
}

// Removes an entry and returns its value. If that leaves just one entry in a collision, the
// collision is resolved.
pub fn ChangingMap.remove(edit self, old_key: Old) -> ignorable V? {
  require @stage is not :ended
  claim identical(result, (old self).peek(old_key)) and @peek(old_key) is none
  claim @size() == (old self).size() - Int(result is not none)
  claim @entries.agrees_except(old @entries, old_key)

  @save_for_walk(old_key)
  _ = @scheme.assigned.swap_remove(old_key)
  @entries.remove(old_key)
}

// Removes the entry that `get_by_new` finds. None is a definite miss.
pub fn ChangingMap.remove_by_new(edit self, new_key: New) -> ignorable V? fails NoAnswer {
  require @stage is not :ended
  claim (succeeds and result is none)
    == (@stage is :changing and (old self).is_definite_miss(new_key))
  claim if succeeds and result is not none {
    any old_key: Old { (old self).holds(old_key, new_key) }
  }

  claim every old_key: Old {
    if (old self).holds(old_key, new_key) {
      succeeds
        and identical(result, (old self).peek(old_key))
        and @peek(old_key) is none
        and @entries.agrees_except(old @entries, old_key)
    }
  }

  claim identical(self, old self) or any old_key: Old { (old self).holds(old_key, new_key) }
  claim (fails :collision) == (old self).is_contested(new_key)
  claim (fails :abandoned) == (@stage is :abandoning)

  old_key = copy try @old_key_of(new_key)
  @remove(old_key)
}

// Moves an entry to the new key that its value calls for, unless the change has been abandoned.
// That's also how `touch` converts one.
//
// This can't be a method. ChangingMap's claims have to hold whenever it's passed whole, even to a
// private method, and this runs just when the one about stale keys may not. So it takes the fields.
fn refile<Old: Key + Copy + Owned, New: Key + Copy + Owned, V: Owned>(
  edit entries: Entries<Old, New, V>,
  edit scheme: Scheme<Old, New, V>,
  stage: Stage,
  old_key: Old,
) {
  proved require entries.get(old_key) is not none

  // Without these, the proof of `update` takes a long search.
  claim entries.agrees_except(old entries, old_key)
  claim identical(entries.get(old_key), (old entries).get(old_key))
  claim every other: Old {
    other == old_key or scheme.assigned.get(other) == (old scheme).assigned.get(other)
  }

  if stage is :abandoning { return }
  new_key = scheme.refresh_key(old_key, entries.get(old_key) else never)
  entries.move_to(old_key, new_key)
}

// The claims use these terms, and those in rekey.stet. They're never compiled.

// The change is going on, and the function gives a different key for this entry under that name.
pub spec fn ChangingMap.would_move(self, from: Old, to: Old) -> Bool {
  new_key_for = @scheme.new_key_for else return false
  value = @entries.get(from) else return false
  @stage is :changing and new_key_for(to, value) != new_key_for(from, value)
}

// No other entry has changed, and this one is converted unless the change has been abandoned. Nor
// has any ruling changed, unless the function now gives a different key for this entry.
pub spec fn ChangingMap.only_wrote(self, before: ChangingMap<Old, New, V>, old_key: Old) -> Bool {
  @entries.agrees_except(before.entries, old_key)
    and (identical(@scheme, before.scheme) or @own_key_of(old_key) != before.own_key_of(old_key))
    and (@stage is :abandoning or not @is_unconverted(old_key))
}
