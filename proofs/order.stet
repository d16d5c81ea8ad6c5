// Why the entries that aren't holes are just the indexes, in their order.

part of order

spec fn are_sound(entries: [Size], positions: [Size], indexes: [Size]) -> Bool {
  opaque
  every index in indexes {
    positions.get(index) is some(position) and entries.get(position) == index
  }
}
