// Converts entries, one at a time or in batches, and counts how far the change has got.

part of rekey

// Converts `limit` entries, or all that remain if there are fewer.
pub fn ChangingMap.convert(edit self, limit: Size) {
  require @stage is not :ended
  claim @has_same_entries(old self)
  claim if @stage is :changing {
    @progress().unconverted == max((old self).progress().unconverted - limit, 0)
  } else {
    identical(self, old self)
  }

  if @stage is :abandoning { return }
  for done in 0..min(limit, @entries.unconverted.size) {
    invariant @entries.unconverted.size == old @entries.unconverted.size - done

    // Taking the last one leaves no gap to fill.
    old_key = copy @entries.unconverted.key_at(@entries.unconverted.size - 1)
    @touch(old_key)
  }
}

// Converts one entry, if it exists and is still unconverted.
pub fn ChangingMap.touch(edit self, old_key: Old) {
  require @stage is not :ended
  claim @has_same_entries(old self) and @entries.agrees_except(old @entries, old_key)
  claim if @stage is :changing {
    not @is_unconverted(old_key)
      and @progress().unconverted
        == (old self).progress().unconverted - Int((old self).is_unconverted(old_key))
  }

  if @entries.unconverted.has(old_key) { refile(edit @entries, edit @scheme, @stage, old_key) }
}

pub fn ChangingMap.size(self) -> Int {
  require @stage is not :ended

  @entries.size()
}

// Every entry is counted in exactly one of the first three. `collisions` is the number of new keys
// that the entries which are set aside have landed on.
pub data Progress { unconverted: Size, converted: Size, set_aside: Size, collisions: Size }

Progress is Shown {
  fn text(self) -> Text {
    total = (@unconverted + @converted + @set_aside).with_commas()
    converted = @converted.with_commas()
    set_aside = @set_aside.with_commas()
    collisions = @collisions.with_noun("collision", "collisions")
    "{converted} of {total} converted, {set_aside} set aside in {collisions}"
  }
}

pub fn ChangingMap.progress(self) -> Progress {
  require @stage is not :ended
  claim result.unconverted + result.converted + result.set_aside == @size()

  // Each count is of a table that holds just the entries that it's meant to count. The claims of
  // `collisions` do the same for the last one.
  claim result.unconverted == @entries.unconverted.size and every old_key: Old {
    @entries.unconverted.has(old_key) == @is_unconverted(old_key)
  }

  claim result.set_aside == @entries.set_aside.size() and every old_key: Old {
    if @stage is :changing {
      (@entries.set_aside.get(old_key) is not none) == @awaits_ruling(old_key)
    }
  }

  proof @groups_are_collisions()
  Progress {
    unconverted: @entries.unconverted.size,
    converted: @entries.converted.size(),
    set_aside: @entries.set_aside.size(),
    collisions: @entries.set_aside.groups.size,
  }
}
