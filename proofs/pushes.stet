// Why a push only moves arrays up, and moves a group of small ones with no gaps as one.

part of pushes

pub proof fn tally_grows(push: Push, low: Int, high: Int) {
  require low <= high
  decreases high - low
  claim push.tally(low).top <= push.tally(high).top

  if low < high { tally_grows(push, low, high - 1) }
}

// Nothing is pushed between `low` and `high`, if the `next` array is beyond them or isn't in the
// way.
pub proof fn tally_skips(push: Push, low: Int, high: Int, next: Int) {
  require low <= high, push.arrays.is_clear(low, next), next >= min(high, push.tally(low).top)
  decreases high - low
  claim push.tally(high) == push.tally(low)

  if low < high { tally_skips(push, low, high - 1, next) }
}

pub spec fn Push.is_in_the_way(self, address: Int) -> Bool {
  @old_end <= address < @tally(address).top
}

proof fn entry_is_pushed(push: Push, top: Int, slot: Int) {
  spec entry = push.arrays.entry(slot)

  require push.arrays.is_consistent(top), push.arrays.holds(slot), push.is_in_the_way(entry.address)

  spec next =
    push.tally(entry.address).with_pushed(push.page_size, push.policy, entry.address, entry.space())
  claim push.tally(entry.end()) == next and push.placed(entry).end() == next.top

  catalog.entry_has_space(push.arrays, top, slot)
  tally_skips(push, entry.address + 1, entry.end(), entry.end())
}

pub proof fn placed_is_higher(push: Push, top: Int, slot: Int, limit: Int) {
  spec entry = push.arrays.entry(slot)

  require push.arrays.is_consistent(top),
    push.arrays.holds(slot),
    push.old_end <= limit <= entry.address

  claim push.placed(entry).address >= max(entry.address, push.tally(limit).top)

  tally_grows(push, limit, entry.address)
  if push.is_in_the_way(entry.address) { entry_is_pushed(push, top, slot) }
}

// The arrays that start from `start` up to `limit` all move by the same distance.
pub spec fn Push.shifts(self, start: Int, limit: Int, distance: Int) -> Bool {
  opaque
  every slot: Size {
    if @arrays.holds(slot) and start <= @arrays.entry(slot).address < limit {
      @placed(@arrays.entry(slot)).address == @arrays.entry(slot).address + distance
    }
  }
}

proof fn entry_is_shifted(push: Push, top: Int, slot: Int, start: Int, distance: Int) {
  spec entry = push.arrays.entry(slot)

  require push.arrays.is_consistent(top), push.arrays.holds(slot)
  require start == entry.address or push.shifts(start, entry.address, distance)
  require push.placed(entry).address == entry.address + distance

  claim push.shifts(start, entry.end(), distance)

  prove every other: Size {
    if push.arrays.holds(other) and other != slot {
      not entry.address <= push.arrays.entry(other).address < entry.end()
    }
  } by {
    catalog.entries_are_apart(push.arrays, top, slot, other)
  }
}

pub proof fn rest_stay(push: Push, reached: Int, next: Int) {
  require reached <= memory.max_capacity, push.arrays.is_clear(reached, next)
  claim next < push.tally(reached).top or push.stops_at(reached)

  if next < push.tally(reached).top { return }
  tally_skips(push, reached, memory.max_capacity, next)

  // The first array that stays adds nothing to the tally, so none above it is in the way either.
  prove every slot: Size {
    if push.arrays.holds(slot) and reached <= push.arrays.entry(slot).address {
      not push.is_in_the_way(push.arrays.entry(slot).address)
    }
  } by {
    tally_skips(push, reached, push.arrays.entry(slot).address, next)
  }
}

pub spec fn Push.never_remaps_small(self) -> Bool {
  opaque
  planner.is_never_cheaper(@policy, @page_size, catalog.max_member_footprint)
}

proof fn run_is_pushed(push: Push, top: Int, start: Int, count: Int, end: Int) {
  require push.arrays.is_consistent(top), push.arrays.run_end(start, count) == end, count > 0
  require push.never_remaps_small(), push.is_in_the_way(start)
  decreases count

  spec earlier = push.tally(start)
  claim push.tally(end) == earlier.with_copied(end - start, count)
  claim push.shifts(start, end, earlier.top - start)

  address = push.arrays.run_end(start, count - 1) else never
  if count > 1 { run_is_pushed(push, top, start, count - 1, address) }
  catalog.space_has_entry(push.arrays, address)
  slot = push.arrays.slot_of(address)
  entry_is_pushed(push, top, slot)
  prove push.tally(end) == push.tally(address).with_copied(end - address, 1) by {
    planner.small_push_is_a_copy(
      push.tally(address),
      push.page_size,
      push.policy,
      address,
      end - address,
    )
  }

  entry_is_shifted(push, top, slot, start, earlier.top - start)
}

// So pushing a block as one is just what the rule does to each of its arrays.
pub proof fn block_is_pushed(push: Push, top: Int, block: Block) {
  require push.arrays.is_consistent(top),
    push.arrays.has_block(block),
    push.is_in_the_way(block.address)
  require if block.is_run() {
    push.never_remaps_small() and push.arrays.run_end(block.address, block.count()) == block.end()
  }

  spec (earlier, next) = (push.tally(block.address), push.tally(block.end()))
  claim next
    == if block.is_run() {
      earlier.with_copied(block.size, block.count())
    } else {
      earlier.with_pushed(push.page_size, push.policy, block.address, block.size)
    }

  claim push.shifts(block.address, block.end(), next.top - block.end())
  claim next.top <= push.total().top

  catalog.block_is_inside(push.arrays, top, block)
  tally_grows(push, block.end(), memory.max_capacity)
  match block.kind {
    :array(slot) => {
      unfold push.arrays.has_block(block)
      entry_is_pushed(push, top, slot)
      entry_is_shifted(push, top, slot, block.address, next.top - block.end())
    }
    :run(run) => run_is_pushed(push, top, block.address, run.count, block.end())
  }
}
