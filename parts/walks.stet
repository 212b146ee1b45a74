// Gives the entries in pages, as they stood when a walk began.
//
// A walk *owes* one record for each entry that was there when it began, until a page gives it. It
// copies nothing to begin with, and knows what it owes from two places:
//
// - `@entries.roll` says which records. An old key is *on the roll* exactly while its record is
//   owed. The roll only counts places in the entries' tables, so before a key leaves its place it's
//   *pinned*: written down in the roll itself. Pinned or not, it's still on the roll. Entries holds
//   the roll because only it knows when a key is about to move.
// - `@walk` says what's in them. An owed record is read from the live entry, unless a call that
//   changed the entry first *saved* its value or its assigned key there. `@walk` also knows whether
//   a walk is open, and which.
//
// So moving an entry pins keys, writing one saves what it had, and a page takes keys off the roll
// and forgets what was saved for them. The two are opened together and cleared together.

part of rekey

// Says which of a change's walks a call means. Only whoever begins a walk is given its id.
pub type WalkId { serial: u64 }

// An entry as it stood when a walk began.
pub data Record<Old, New, V> { old_key: Old, value: V, assigned_key: New? }

pub data Page<Old, New, V> { records: List<Record<Old, New, V>>, is_over: Bool }

// Why a walk couldn't begin, or give a page.
pub type WalkRefusal = already_open | not_open

WalkRefusal is Shown {
  fn text(self) -> Text {
    match self {
      :already_open => "another walk is still open"
      :not_open => "that walk isn't open"
    }
  }
}

// Begins a walk over the entries as they stand now, without copying any. Nothing that happens to
// them later shows in its pages. Returns the id that paging and stopping ask for.
pub fn ChangingMap.begin_walk<Old, New, V: Owned + Copy>(edit self) -> WalkId fails WalkRefusal {
  require @stage is not :ended
  claim succeeds != (old self).is_walking() and (succeeds or fails :already_open)
  claim if fails {
    identical(self, old self)
  } else {
    @is_open(result) and @records_left() == @size()
  }

  claim @only_walked(old self)
  claim if succeeds { result.serial == old @walk.serial +% 1 }

  // It owes a record for each entry as it stands, and no others.
  claim every old_key: Old {
    if succeeds {
      identical(@owed_value(old_key), @peek(old_key))
        and @owed_key(old_key) == @assigned_key_of(old_key)
    }
  }

  if @walk.is_open { fail :already_open }
  @walk.open(shows_assigned_keys: @stage is :changing)
  @entries.begin_roll()
  WalkId { serial: @walk.serial }
}

// Returns at most `limit` more of this walk's records, and closes the walk if it has no more. It's
// refused if this walk is over or stopped, even while another is open.
pub fn ChangingMap.next_page<Old, New, V: Owned + Copy>(
  edit self,
  walk: WalkId,
  limit: Size,
) -> Page<Old, New, V> fails WalkRefusal {
  require @stage is not :ended
  claim succeeds == (old self).is_open(walk) and (succeeds or fails :not_open)
  claim if fails { identical(self, old self) } else { @gave(old self, result.records) }
  claim @only_walked(old self)

  // Each page takes a walk that much nearer to its end, where it owes nothing.
  claim if succeeds {
    result.records.size == min(limit, (old self).records_left())
      and result.is_over == (@records_left() == 0)
      and result.is_over != @is_walking()
  }

  if not @walk.is_open_as(walk.serial) { fail :not_open }
  var records = List<Record<Old, New, V>>()
  for done in 0..min(limit, @entries.roll.size()) {
    invariant records.size == done and @is_open(walk) and @only_walked(old self)
    invariant @gave(old self, records)

    records.push(@next_record())
  }

  is_over = @entries.roll.size() == 0
  if is_over { @stop_walk(walk) }
  Page { records, is_over }
}

// Closes this walk, and frees all that it held. If it's already over or stopped, nothing changes,
// even while another is open.
pub fn ChangingMap.stop_walk(edit self, walk: WalkId) {
  require @stage is not :ended
  claim @only_walked(old self)
  claim if (old self).is_open(walk) { not @is_walking() } else { identical(self, old self) }

  if @walk.is_open_as(walk.serial) { @stop_any_walk() }
}

// Stops whichever walk is open, if any. This is for when whoever began it has gone.
pub fn ChangingMap.stop_any_walk(edit self) {
  require @stage is not :ended
  claim not @is_walking() and @only_walked(old self)

  @walk.close()
  @entries.clear_roll()
}

// Call this before writing or removing an entry, in case a walk owes its record.
fn ChangingMap.save_for_walk(edit self, old_key: Old) {
  claim @only_walked(old self) and identical(@entries, old @entries) and @has_same_walk(old self)
  claim if @entries.is_on_roll(old_key) { @walk.saved_value(old_key) is not none }

  if @is_owed(old_key) and @entries.get(old_key) is some(value) {
    @walk.save(old_key, value, @scheme.assigned_key(old_key))
  }
}

// Call this instead if only the entry's assigned key will change, since it copies no value.
fn ChangingMap.save_assigned_key_for_walk(edit self, old_key: Old) {
  if @is_owed(old_key) {
    @walk.save_assigned_key(old_key, @scheme.assigned_key(old_key))
  }
}

// The roll is empty unless a walk is open, but asking it takes lookups that most calls can skip.
// This is inline since every write asks it.
inline fn ChangingMap.is_owed(self, old_key: Old) -> Bool {
  @walk.is_open and @entries.is_on_roll(old_key)
}

fn ChangingMap.next_record<Old, New, V: Owned + Copy>(edit self) -> Record<Old, New, V> {
  proved require @entries.roll.size() > 0
  claim @is_walking()
    and @only_walked(old self)
    and @records_left() == (old self).records_left() - 1
  claim (old self).owes(result) and @owed_value(result.old_key) is none
  claim every other: Old { other == result.old_key or @owes_the_same(old self, other) }

  old_key = @entries.take_from_roll()
  (saved, assigned_key) = @walk.release(old_key, @scheme.assigned_key(old_key))
  value = saved else copy (@entries.get(old_key) else never)
  Record { old_key, value, assigned_key }
}

// The claims use these terms, and those in rekey.stet. They're never compiled.

pub spec fn ChangingMap.is_open(self, walk: WalkId) -> Bool {
  @is_walking() and @walk.serial == walk.serial
}

// How many walks have begun after this one.
pub spec fn ChangingMap.walks_since(self, walk: WalkId) -> u64 { @walk.serial -% walk.serial }

pub spec fn ChangingMap.owes(self, record: Record<Old, New, V>) -> Bool {
  identical(@owed_value(record.old_key), some(record.value))
    and @owed_key(record.old_key) == record.assigned_key
}

// The walk owed each of these records, no two are for one key, and it now owes just the rest.
pub spec fn ChangingMap.gave(
  self,
  before: ChangingMap<Old, New, V>,
  records: [Record<Old, New, V>],
) -> Bool {
  @records_left() == before.records_left() - records.size
    and (every record in records { before.owes(record) and @owed_value(record.old_key) is none })
    and (every i in 0..records.size {
      every j in 0..i { records[i].old_key != records[j].old_key }
    })
    and every old_key: Old {
      @owes_the_same(before, old_key) or any record in records { record.old_key == old_key }
    }
}

// No entry has changed or moved, and nor has any ruling.
pub spec fn ChangingMap.only_walked(self, before: ChangingMap<Old, New, V>) -> Bool {
  @stage == before.stage
    and identical(@scheme, before.scheme)
    and identical(@entries.unconverted, before.entries.unconverted)
    and identical(@entries.converted, before.entries.converted)
    and identical(@entries.set_aside, before.entries.set_aside)
}
