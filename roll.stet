// Lists the old keys whose records a walk still owes, without copying them all first.
// parts/walks.stet says how this fits with the rest of a walk.
//
// The roll is a list of places in the tables of entries, and each stands for the key that was there
// when it began. Adding to a table moves nothing. A removal does, so the keys that it's about to
// move are first pinned to their places here. No write makes the roll longer.

import ./paired { Paired }

pub type Table = unconverted | converted | set_aside

pub data Place { table: Table, position: Size }

// Each count is of the places at the start of that table which are still on the roll.
pub type Roll<Old: Key + Copy + Owned> {
  unconverted: Size,
  converted: Size,
  set_aside: Size,
  pinned: Paired<Old, Place, ()>,  // Each key on the left is pinned to the place on its right.
}
  claim every old_key: Old {
    if @pinned.right_of(old_key) is some(place) { place.position < @remaining_in(place.table) }
  }

pub fn Roll.new(unconverted: Size, converted: Size, set_aside: Size) -> Roll<Old> {
  Roll { unconverted, converted, set_aside, pinned: Paired.new(0) }
}

pub fn Roll.empty() -> Roll<Old> { Roll.new(0, 0, 0) }

pub fn Roll.size(self) -> Int { @unconverted + @converted + @set_aside }

pub fn Roll.is_pinned(self, old_key: Old) -> Bool { @pinned.right_of(old_key) is not none }

// The place is still on the roll, and stands for the key that's there now.
pub fn Roll.relies_on(self, place: Place) -> Bool {
  place.position < @remaining_in(place.table) and @pinned.left_of(place) is none
}

// Remembers the key that's in a place, if the roll needs it, so that it can move.
pub fn Roll.pin(edit self, place: Place, old_key: Old) {
  proved require not (@relies_on(place) and @is_pinned(old_key))
  claim @size() == (old self).size()
  claim every other: Place {
    @relies_on(other) == (other != place and (old self).relies_on(other))
  }

  claim every other: Old {
    @is_pinned(other)
      == ((old self).is_pinned(other) or (other == old_key and (old self).relies_on(place)))
  }

  if @relies_on(place) { @pinned.add(old_key, place, ()) }
}

// Takes a place off the roll, and returns it with the key that was pinned to it, if any.
pub fn Roll.pop(edit self) -> (Place, Old?) {
  proved require @size() > 0
  claim @size() == (old self).size() - 1
  claim (old self).relies_on(result.0) == (result.1 is none)
  claim if result.1 is some(old_key) { (old self).is_pinned(old_key) }
  claim every place: Place {
    @relies_on(place) == (place != result.0 and (old self).relies_on(place))
  }

  claim every old_key: Old {
    @is_pinned(old_key) == (result.1 != old_key and (old self).is_pinned(old_key))
  }

  // Batches also work from the ends of the tables, so they often move keys that need no pin.
  place = if @unconverted > 0 {
    @unconverted -= 1
    Place { table: :unconverted, position: @unconverted }
  } else if @converted > 0 {
    @converted -= 1
    Place { table: :converted, position: @converted }
  } else {
    @set_aside -= 1
    Place { table: :set_aside, position: @set_aside }
  }

  old_key = copy (@pinned.left_of(place) else return (place, none))
  _ = @pinned.remove(old_key)
  (place, old_key)
}

fn Roll.remaining_in(self, table: Table) -> Size {
  match table {
    :unconverted => @unconverted
    :converted => @converted
    :set_aside => @set_aside
  }
}

pub spec fn Roll.ignores(self, table: Table, position: Size?) -> Bool {
  at = position else return true
  not @relies_on(Place { table, position: at })
}
