// Why the entries that aren't holes are just the indexes, in their order.

part of order

spec fn are_sound(entries: [Size], positions: [Size], indexes: [Size]) -> Bool {
  opaque
  are_listed(entries, positions, indexes)
    and have_sound_holes(entries)
    and if entries.last() is some(last) { last < hole }
}

spec fn are_listed(entries: [Size], positions: [Size], indexes: [Size]) -> Bool {
  (every n, index in indexes {
    index < min(hole, positions.size)
      and n <= positions[index] < entries.size
      and entries[positions[index]] == index
  })
    and (every j in 0..indexes.size {
      every i in 0..j { positions[indexes[i]] < positions[indexes[j]] }
    })
    and every position, entry in entries {
      entry >= hole or (indexes.has(entry) and positions.get(entry) == position)
    }
}

spec fn are_holes(entries: [Size], a: Int, b: Int) -> Bool {
  0 <= min(a, b) and max(a, b) < entries.size and every position, entry in entries {
    if min(a, b) <= position <= max(a, b) { entry >= hole }
  }
}

spec fn have_sound_holes(entries: [Size]) -> Bool {
  opaque
  every position, entry in entries { entry < hole or are_holes(entries, position, entry - hole) }
}

// The entry at `gone` is now a hole or cut off, and the other indexes are where they were.
spec fn has_lost_only(before: [Size], after: [Size], gone: Int) -> Bool {
  after.size <= before.size and every position, entry in before {
    if position == gone or entry >= hole {
      position >= after.size or after[position] >= hole
    } else {
      position < after.size and after[position] == entry
    }
  }
}

spec fn without(indexes: [Size], gone: Size) -> [Size] {
  at = indexes.find(gone) else return indexes
  indexes[..at] + indexes[at + 1..]
}

proof fn indexes_are_the_rest(entries: [Size], positions: [Size], indexes: [Size], limit: Int) {
  require are_listed(entries, positions, indexes), 0 <= limit <= entries.size
  decreases limit

  spec rest = entries[..limit].filter(entry => entry < hole)
  claim rest.is_prefix_of(indexes)
  claim every n, index in indexes { (n < rest.size) == (positions[index] < limit) }

  if limit > 0 { indexes_are_the_rest(entries, positions, indexes, limit - 1) }
}

pub proof fn positions_rise(order: Order) {
  claim every index in order.indexes { order.position(index) < order.end() }
  claim every j in 0..order.size {
    every i in 0..j {
      order.position(order.indexes[i]) < order.position(order.indexes[j])
    }
  }
}
