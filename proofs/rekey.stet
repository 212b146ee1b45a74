part of rekey

// Ties what the claims say about a new key to where the entries that landed on it are stored.
proof fn ChangingMap.storage_matches(self, new_key: New) {
  require @stage is :changing
  claim @is_contested(new_key) == (@entries.set_aside.group(new_key) is not none)
  claim every old_key: Old {
    @holds(old_key, new_key) == (@entries.converted.left_of(new_key) == old_key)
  }

  claim if @entries.converted.left_of(new_key) is some(holder) {
    @holds(holder, new_key)
      and identical(@entries.converted.get_by_right(new_key), @entries.get(holder))
  } else {
    @entries.converted.get_by_right(new_key) is none
  }

  // A group's first two members are the pair that `is_contested` asks for.
  if @entries.set_aside.group(new_key) is some(group) {
    prove @has_landed_on(group.key_at(0), new_key) and @has_landed_on(group.key_at(1), new_key)
  }
}

// Until the change is abandoned, a key has a group exactly when it's contested.
proof fn ChangingMap.groups_are_collisions(self) {
  claim every new_key: New {
    if @stage is :changing {
      @is_contested(new_key) == @entries.set_aside.groups.has(new_key)
    }
  } by {
    if @stage is :changing { @storage_matches(new_key) }
  }
}
