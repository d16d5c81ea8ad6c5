// Runs every kind of drawn job from test/bookkeeping.stet, which takes a minute on a slow machine.
import random
import /test/bookkeeping { check_drawn_neighbors }

fn main() {
  var rng = random.new(1)
  for grows in [false, true] {
    for is_late in [false, true] { check_drawn_neighbors(edit rng, is_late, grows) }
  }
}
