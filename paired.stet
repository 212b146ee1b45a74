// Holds values that each have a left key and a right key of their own, and finds them by either.
//
// Entries keeps the converted entries in one, with old keys on the left and new keys on the right.
// Roll keeps its pins in another, with old keys on the left and places on the right.

// The entry at each position of `by_right` has the left key at the same position of `lefts`. Both
// add at the end, and fill a gap with their last item, so they stay in step. That stores each key
// once, and leaves `by_right` as a plain Map that `into_map` can hand over.
pub type Paired<Left: Key + Copy + Owned, Right: Key + Copy + Owned, V: Owned> {
  lefts: Set<Left>,
  by_right: Map<Right, V>,
} where lefts.size == by_right.size

// Makes room for `capacity` entries, so that the tables are set up once, and aren't rebuilt again
// and again as they fill.
pub fn Paired.new(capacity: Size) -> Paired<Left, Right, V> {
  claim result.size() == 0

  var lefts = Set<Left>(), by_right = Map<Right, V>()
  lefts.reserve(capacity)
  by_right.reserve(capacity)
  Paired { lefts, by_right }
}

pub fn Paired.size(self) -> Size { @by_right.size }

pub fn Paired.get(self, left: Left) -> edit V? { @by_right.value_at(try @lefts.position(left)) }

pub fn Paired.get_by_right(self, right: Right) -> read V? { @by_right.get(right) }

pub fn Paired.right_of(self, left: Left) -> read Right? {
  @by_right.key_at(try @lefts.position(left))
}

pub fn Paired.left_of(self, right: Right) -> read Left? {
  @lefts.key_at(try @by_right.position(right))
}

pub fn Paired.position(self, left: Left) -> Int? { @lefts.position(left) }

pub fn Paired.key_at(self, position: Size) -> read Left { @lefts.key_at(position) }

// Returns the left key of the entry that's cheapest to remove.
pub fn Paired.last_key(self) -> read Left? {
  if @lefts.is_empty() { none } else { @lefts.key_at(@lefts.size - 1) }
}

pub fn Paired.add(edit self, take left: Left, take right: Right, take value: V) {
  proved require @right_of(left) is none and @left_of(right) is none
  claim @size() == (old self).size() + 1
  claim identical(@get(old left), some(old value)) and @right_of(old left) == old right
  claim every other: Left {
    other == old left
      or (identical(@get(other), (old self).get(other))
        and @right_of(other) == (old self).right_of(other))
  }

  claim @left_of(old right) == old left
  claim every other: Right {
    other == old right or @left_of(other) == (old self).left_of(other)
  }

  claim @position(old left) == (old self).size() and every other: Left {
    other == old left or @position(other) == (old self).position(other)
  }

  @lefts.put(left)
  _ = @by_right.put(right, value)
}

pub fn Paired.remove(edit self, left: Left) -> V? {
  claim identical(result, (old self).get(left)) and @right_of(left) is none
  claim @size() == (old self).size() - Int(result is not none)
  claim every other: Left {
    other == left
      or (identical(@get(other), (old self).get(other))
        and @right_of(other) == (old self).right_of(other))
  }

  claim every right: Right {
    if (old self).right_of(left) == right {
      @left_of(right) is none
    } else {
      @left_of(right) == (old self).left_of(right)
    }
  }

  // Only the last entry moves, and it fills the gap.
  claim every other: Left {
    other == left
      or @position(other)
        == if result is not none and (old self).position(other) == @size() {
          (old self).position(left)
        } else {
          (old self).position(other)
        }
  }

  right = copy try @right_of(left)
  @lefts.swap_remove(left)
  @by_right.swap_remove(right)
}

// Drops the left keys.
pub fn Paired.into_map(take self) -> Map<Right, V> { take @by_right }
