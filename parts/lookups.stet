// Reads an entry by either of its keys.

part of rekey

// Touches an entry, and returns a copy of its value. For a value that's large or can't be copied,
// call `touch` and then `peek`.
pub fn ChangingMap.get<Old, New, V: Owned + Copy>(edit self, old_key: Old) -> V? {
  require @stage is not :ended
  claim identical(result, (old self).peek(old_key)) and @has_same_entries(old self)
  claim @only_wrote(old self, old_key)

  @touch(old_key)
  copy try @entries.get(old_key)
}

// Returns an entry's value without converting the entry or copying the value.
pub fn ChangingMap.peek(self, old_key: Old) -> read V? {
  require @stage is not :ended

  @entries.get(old_key)
}

// Returns the key that an entry has landed on, even if it's in a collision there. It's none if the
// entry is unconverted, or doesn't exist.
pub fn ChangingMap.new_key_of(self, old_key: Old) -> read New? {
  require @stage is not :ended
  claim every new_key: New { (result == new_key) == @has_landed_on(old_key, new_key) }

  if @stage is :abandoning { none } else { @entries.new_key_of(old_key) }
}

// Why a new key can't be answered with either an entry or a definite miss.
pub type NoAnswer = not_yet_known | collision | abandoned

NoAnswer is Shown {
  fn text(self) -> Text {
    match self {
      :not_yet_known => "no entry has that key so far, but some are still unconverted"
      :collision => "several entries have that key, and are waiting for a ruling"
      :abandoned => "the change has been abandoned, so only old keys work"
    }
  }
}

// Returns the value of the entry that has this new key. None is a definite miss, and a miss that
// isn't definite fails.
pub fn ChangingMap.get_by_new(self, new_key: New) -> read V? fails NoAnswer {
  require @stage is not :ended
  claim if succeeds and result is none { @is_definite_miss(new_key) }
  claim if @stage is :changing and @is_definite_miss(new_key) { succeeds and result is none }
  claim if succeeds and result is not none {
    any old_key: Old { @holds(old_key, new_key) }
  }

  claim every old_key: Old {
    if @holds(old_key, new_key) { succeeds and identical(result, @peek(old_key)) }
  }

  claim (fails :collision) == @is_contested(new_key)
  claim (fails :abandoned) == (@stage is :abandoning)

  if @stage is :abandoning { fail :abandoned }
  proof @storage_matches(new_key)
  if @entries.converted.get_by_right(new_key) is some(value) { return value }
  @confirm_miss(new_key)
  none
}

// Returns the old key of the entry that `get_by_new` finds, and misses or fails as that does.
pub fn ChangingMap.old_key_of(self, new_key: New) -> read Old? fails NoAnswer {
  require @stage is not :ended
  claim if succeeds and result is none { @is_definite_miss(new_key) }
  claim if @stage is :changing and @is_definite_miss(new_key) { succeeds and result is none }
  claim every old_key: Old { @holds(old_key, new_key) == (succeeds and result == old_key) }
  claim (fails :collision) == @is_contested(new_key)
  claim (fails :abandoned) == (@stage is :abandoning)

  if @stage is :abandoning { fail :abandoned }
  proof @storage_matches(new_key)
  if @entries.converted.left_of(new_key) is some(old_key) { return old_key }
  @confirm_miss(new_key)
  none
}

// Given a key that no converted entry has, fails if any other entry has it or may turn out to.
fn ChangingMap.confirm_miss(self, new_key: New) fails NoAnswer {
  if @entries.set_aside.group(new_key) is not none { fail :collision }
  if not @entries.unconverted.is_empty() { fail :not_yet_known }
}

// The claims use these terms, and those in rekey.stet. They're never compiled.

// No entry is unconverted, and none should have this key.
pub spec fn ChangingMap.is_definite_miss(self, new_key: New) -> Bool {
  every old_key: Old {
    if @entries.get(old_key) is some(value) {
      not @is_unconverted(old_key) and @scheme.key_for(old_key, value) != new_key
    }
  }
}
