// Lists groups' indexes in the order that they were added, and takes any one out in constant time.
//
// One that's taken out leaves a hole, so the rest keep their positions. The holes at the two ends
// of a stretch each say where the other is, which lets a walk cross it in one step. A hole keeps
// its 8 bytes until `take_all`, or until all the indexes after it are gone.

part proofs/order

// An entry is an index, or else this plus a position. Only holes lie between it and that position.
const hole = 1 << 49

pub type Order {
  pub readonly size: Size = 0,
  // The last of these is never a hole.
  entries: List<Size> = [],
  // For each index that's listed, where it is in `entries`.
  positions: List<Size> = [],
  // The entries that aren't holes.
  pub readonly indexes: ProofOnly<List<Size>> = proof_only([]),
}
  claim @size == @indexes.size and are_sound(@entries, @positions, @indexes)

pub fn Order.new() -> Order {
  claim result.size == 0

  Order {}
}

pub fn Order.last(self) -> Size? {
  claim result == @indexes.last()

  @entries.last()
}

// Every index's position is below this.
pub fn Order.end(self) -> Size { @entries.size }

pub fn Order.position_of(self, index: Size) -> Size {
  proved require @indexes.has(index)
  claim result == @position(index) and @has_at(result, index)

  @positions[index]
}

// The first index from `start` on, and its position.
pub inline fn Order.first_from(self, start: Size) -> (Size, Size)? {
  claim if result is some((index, position)) { start <= position and @has_at(position, index) }
  claim @has_none_in(start, result?.1 else @end())

  var position = start
  while position < @entries.size {
    decreases @entries.size - position

    entry = @entries[position]
    if entry < hole { return (entry, position) }

    // Each jump has to wait for its entry to load, so it's quicker to step over a single hole.
    if @entries.get(position + 1) is some(next) and next < hole { return (next, position + 1) }
    position = max(position, entry - hole) + 1
  }

  none
}

pub inline fn Order.push(edit self, index: Size) {
  proved require index < hole and not @indexes.has(index)
  claim @indexes == old @indexes + [index]

  while @positions.size <= index {
    decreases index - @positions.size

    @positions.push(0)
  }

  @positions[index] = @entries.size
  @entries.push(index)
  @size += 1
  @indexes = proof_only(@indexes + [index])
}

pub fn Order.remove(edit self, index: Size) {
  proved require @indexes.has(index)
  claim @has_lost(old self, index)

  position = @positions[index]
  if position == @entries.size - 1 {
    drop_last(edit @entries)
  } else {
    make_hole(edit @entries, position)
  }

  @size -= 1
  @indexes = proof_only(without(@indexes, index))
}

// Any holes just below the last entry go with it.
fn drop_last(edit entries: List<Size>) {
  proved require entries.size > 0 and have_sound_holes(entries)
  claim has_lost_only(old entries, entries, (old entries).size - 1) and have_sound_holes(entries)
  claim if entries.last() is some(last) { last < hole }

  last = entries[..entries.size - 1].find_last_where(entry => entry < hole) else -1
  entries.truncate(last + 1)
}

// The new hole joins any stretches on its two sides.
fn make_hole(edit entries: [Size], position: Size) {
  proved require position < entries.size and entries[position] < hole and have_sound_holes(entries)
  claim has_lost_only(old entries, entries, position) and have_sound_holes(entries)

  var first = position, last = position
  if entries.get(position - 1) is some(below) and below >= hole { first = below - hole }
  if entries.get(position + 1) is some(above) and above >= hole { last = above - hole }
  entries[position] = hole + position
  entries[first] = hole + last
  entries[last] = hole + first
}

// Takes out all the indexes, and returns them.
pub fn Order.take_all(edit self) -> List<Size> {
  claim result == old @indexes and @size == 0

  proof indexes_are_the_rest(@entries, @positions, @indexes, @entries.size)
  var all = @entries.take()
  if all.size > @size { all.retain(entry => entry < hole) }
  @size = 0
  @indexes = proof_only([])
  all
}

// The claims are written in terms of these definitions, which are never compiled.

pub spec fn Order.position(self, index: Int) -> Size {
  opaque
  @positions.get(index) else 0
}

pub spec fn Order.has_at(self, position: Int, index: Size) -> Bool {
  @indexes.has(index) and @position(index) == position and position < @end()
}

pub spec fn Order.has_none_in(self, start: Int, limit: Int) -> Bool {
  every index in @indexes { not start <= @position(index) < limit }
}

// Just that index is gone, and the rest keep their positions.
pub spec fn Order.has_lost(self, before: Order, gone: Size) -> Bool {
  (every index: Size {
    @indexes.has(index) == (index != gone and before.indexes.has(index))
  }) and every index: Size { @position(index) == before.position(index) }
}
