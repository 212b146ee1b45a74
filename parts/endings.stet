// Completes or abandons the change, and hands the entries over as a plain Map.

part of rekey

// Completes the change: drops the old keys, and returns the entries under their new ones. A refusal
// changes nothing.
pub fn ChangingMap.finish(edit self) -> Map<New, V> fails Unfinished {
  require @stage is not :ended
  claim succeeds == ((old self).is_ready_to_finish() and not (old self).is_walking())
  claim if fails {
    identical(self, old self)
  } else {
    @stage is :ended and result.size == (old self).size()
  }

  // A refusal says what's in the way, and how much of it.
  claim (fails :abandoned) == (old @stage is :abandoning)
  claim if fails :collisions(count) { count > 0 and count == (old self).progress().collisions }
  claim if fails :unconverted(count) {
    count > 0
      and count == (old self).progress().unconverted
      and every new_key: New { not (old self).is_contested(new_key) }
  }

  claim (fails :walk_open) == ((old self).is_ready_to_finish() and (old self).is_walking())

  // No entry is lost or overwritten, and none appears from nowhere.
  claim every old_key: Old {
    if succeeds and (old self).peek(old_key) is some(value) {
      identical(result.get((old @scheme).key_for(old_key, value)), some(value))
    }
  }

  claim if succeeds {
    every new_key, _ in result {
      any old_key: Old { (old self).holds(old_key, new_key) }
    }
  }

  if @stage is :abandoning { fail :abandoned }
  prove every new_key: New {
    if @entries.converted.get_by_right(new_key) is not none {
      any old_key: Old { @holds(old_key, new_key) }
    }
  } by {
    @storage_matches(new_key)
  }

  progress = @progress()
  if progress.collisions > 0 { fail :collisions(progress.collisions) }
  if progress.unconverted > 0 { fail :unconverted(progress.unconverted) }
  if @walk.is_open { fail :walk_open }

  @end().into_converted()
}

// Why the change can't be completed. A number counts the collisions or the entries that remain.
pub type Unfinished = collisions(Size) | unconverted(Size) | abandoned | walk_open

Unfinished is Shown {
  fn text(self) -> Text {
    match self {
      :collisions(count) => "{count.with_noun("collision", "collisions")} still to resolve"
      :unconverted(count) => "{count.with_noun("entry", "entries")} still to convert"
      :abandoned => "the change has been abandoned"
      :walk_open => "a walk is still open"
    }
  }
}

// Gives up the change for good, and moves at most `limit` entries back. Call it until it returns
// the entries under their old keys. Meanwhile old keys work as before, and new ones fail. No write
// is undone, so an entry that a ruling removed stays removed. A walk goes on until the entries are
// returned, and is then dropped.
pub fn ChangingMap.abandon(edit self, limit: Size) -> Map<Old, V>? {
  require @stage is not :ended
  claim (result is none) == (limit < (old self).size() - (old self).progress().unconverted)
  claim if result is some(map) {
    @stage is :ended
      and every old_key: Old { identical(map.get(old_key), (old self).peek(old_key)) }
  } else {
    @stage is :abandoning
      and @has_same_entries(old self)
      and @progress().unconverted == (old self).progress().unconverted + limit
  }

  @stage = :abandoning
  remaining = @entries.converted.size() + @entries.set_aside.size()
  for done in 0..min(limit, remaining) {
    invariant @entries.unconverted.size == old @entries.unconverted.size + done

    @entries.unconvert_one()
  }

  if remaining > limit { return none }

  @end().into_unconverted()
}

// Hands over the entries and keeps nothing, since a caller may hold on to a change that has ended.
fn ChangingMap.end(edit self) -> Entries<Old, New, V> {
  @stage = :ended
  @scheme = Scheme { new_key_for: none }
  @walk.close()
  replace(edit @entries, Entries.new(Map()))
}

// The claims use these terms, and those in rekey.stet. They're never compiled.

pub spec fn ChangingMap.is_ready_to_finish(self) -> Bool {
  @stage is :changing
    and (every old_key: Old { not @is_unconverted(old_key) })
    and every new_key: New { not @is_contested(new_key) }
}
