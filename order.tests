import random

fn Order.walk(self) -> List<Size> {
  var found = List<Size>(), start = 0
  while @first_from(start) is some((index, position)) {
    expect @position_of(index) == position

    // A walk crosses any stretch of holes in one step.
    expect position == start or @entries[start] == hole + position - 1
    found.push(index)
    start = position + 1
  }

  found
}

test "an order agrees with a plain list" (seed: u32) {
  var order = Order(), plain = List<Size>(), rng = random.new(seed)
  for _ in 0..300 {
    index = rng.below(24)
    if plain.find(index) is some(at) {
      order.remove(index)
      plain.remove(at)
    } else {
      order.push(index)
      plain.push(index)
    }

    if rng.chance(0.01) { expect order.take_all() == plain.take() }
    expect order.walk() == plain and order.size == plain.size and order.last() == plain.last()
  }
}
