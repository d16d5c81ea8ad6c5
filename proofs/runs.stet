// Why a run's arrays lie side by side, and the catalog stays consistent when they all move up.

part of catalog

// Its arrays are all small, and have no gaps between them.
spec fn Group.can_join_run(self) -> Bool {
  match @contents {
    :narrow(range) => not range.has_gaps
    :single(object) => object.entry().space() <= max_member_footprint
    :wide(objects) =>
      are_small(entries_of(objects)) and are_adjacent(entries_of(objects), 0, objects.size)
  }
}

proof fn entries_extend_run(
  catalog: Catalog,
  top: Int,
  address: Int,
  count: Int,
  index: Int,
  n: Int,
) {
  require catalog.is_consistent(top), catalog.is_used(index)

  spec group = catalog.groups[index]
  spec entries = group.entries(catalog.members)

  require are_small(entries), are_adjacent(entries, 0, entries.size)
  require 0 <= n <= group.count(), 0 <= count
  require catalog.run_end(address, count) == group.start()
  decreases n

  claim catalog.run_end(address, count + n) == end_of(entries, n, group.start())

  if n > 0 {
    entries_extend_run(catalog, top, address, count, index, n - 1)
    entry_has_space(catalog, top, catalog.slot_at(index, n - 1))
  }
}

proof fn group_extends_run(catalog: Catalog, top: Int, address: Int, count: Int, index: Int) {
  require catalog.is_consistent(top), catalog.is_used(index)

  spec group = catalog.groups[index]

  require group.can_join_run(), 0 <= count, catalog.run_end(address, count) == group.start()

  claim group.count() > 0 and catalog.run_end(address, count + group.count()) == group.end()

  group_is_inside(catalog, top, index)
  entries_extend_run(catalog, top, address, count, index, group.count())
}

spec fn Catalog.is_in_run(self, run: Run, index: Int) -> Bool {
  @is_used(index) and not @precedes(index, run.first_group) and not @precedes(run.last_group, index)
}

// The run of a block that is one.
spec fn Block.run(self) -> Run {
  if @kind is :run(run) { run } else { Run { first_group: 0, last_group: 0, count: 0 } }
}

proof fn run_splits_no_group(catalog: Catalog, top: Int, block: Block, index: Int) {
  require catalog.is_consistent(top),
    catalog.has_block(block),
    block.is_run(),
    catalog.is_used(index)

  spec group = catalog.groups[index]
  claim if catalog.is_in_run(block.run(), index) {
    block.address <= group.start() and group.end() <= block.end()
  }

  claim if catalog.precedes(index, block.run().first_group) { group.end() <= block.address }
  claim if catalog.precedes(block.run().last_group, index) { block.end() <= group.start() }

  groups_are_apart(catalog, top, block.run().first_group, index)
  groups_are_apart(catalog, top, index, block.run().last_group)
}

spec fn Object.is_shifted(self, was: Object, distance: Int) -> Bool {
  @entry() == Entry { ..was.entry(), address: was.address + distance }
}

spec fn Group.is_shifted(self, was: Group, distance: Int) -> Bool {
  opaque

  claim if result {
    @serial == was.serial and @live == was.live and @room() == was.room()
  }

  @serial == was.serial and @live == was.live and match was.contents {
    :narrow(earlier) => @contents is :narrow(range)
      and range.address == earlier.address + distance
      and range == MemberRange { ..earlier, address: range.address }
    :single(earlier) => @contents is :single(object) and object.is_shifted(earlier, distance)
    :wide(earlier) => @contents is :wide(objects)
      and objects.size == earlier.size
      and every n, object in objects { object.is_shifted(earlier[n], distance) }
  }
}

// None of its addresses is above `limit`.
spec fn Group.starts_by(self, limit: Int) -> Bool {
  @start() <= limit
    and if @contents is :wide(objects) {
      every object in objects { object.address <= limit }
    }
}

spec fn Catalog.can_shift(self, run: Run, distance: Int) -> Bool {
  @is_used(run.first_group) and @is_used(run.last_group) and every index, group in @groups {
    if @is_in_run(run, index) { group.starts_by(memory.max_capacity - distance) }
  }
}

proof fn run_can_shift(catalog: Catalog, top: Int, block: Block, address: Int) {
  require catalog.is_consistent(top), catalog.can_move(block, address), block.is_run()

  spec distance = address - block.address
  claim catalog.can_shift(block.run(), distance)

  prove every index, group in catalog.groups {
    if catalog.is_in_run(block.run(), index) { group.starts_by(memory.max_capacity - distance) }
  } by {
    group_is_inside(catalog, top, index)
    run_splits_no_group(catalog, top, block, index)
  }
}

// The run's groups before `start` have moved, and nothing else has changed.
spec fn has_shifted_to(
  before: Catalog,
  after: Catalog,
  run: Run,
  distance: Int,
  start: Int,
) -> Bool {
  has_same_lists(before, after)
    and after.members == before.members
    and every index, group in after.groups {
      if before.is_in_run(run, index) and before.order.position(index) < start {
        group.is_shifted(before.groups[index], distance)
      } else {
        group == before.groups[index]
      }
    }
}

spec fn are_shifted(entries: [Entry], moved: [Entry], distance: Int) -> Bool {
  moved.size == entries.size and every n, entry in moved {
    entry == Entry { ..entries[n], address: entries[n].address + distance }
  }
}

proof fn shifted_group_is_sound(
  catalog: Catalog,
  top: Int,
  index: Int,
  group: Group,
  distance: Int,
) {
  require catalog.is_consistent(top), catalog.is_used(index), distance % word_size == 0

  spec was = catalog.groups[index]

  require group.is_shifted(was, distance)

  spec (entries, moved) = (was.entries(catalog.members), group.entries(catalog.members))
  claim are_shifted(entries, moved, distance) and group.is_sound(moved)
  claim group.start() == was.start() + distance and group.end() == was.end() + distance
  claim group.has_members_in(0, catalog.members.size)

  group_is_inside(catalog, top, index)
  prove are_shifted(entries, moved, distance)
  prove group.start() == was.start() + distance and group.end() == was.end() + distance
  prove are_laid_out(moved, group.start(), group.end())
  prove if are_adjacent(entries, 0, entries.size) { are_adjacent(moved, 0, moved.size) }
}

spec fn has_moved_run(before: Catalog, after: Catalog, block: Block, address: Int) -> Bool {
  before.can_move(block, address)
    and block.is_run()
    and has_shifted_to(
      before,
      after,
      block.run(),
      address - block.address,
      before.order.position(block.run().last_group) + 1,
    )
}

proof fn moved_pair_is_in_order(
  before: Catalog,
  after: Catalog,
  top: Int,
  block: Block,
  address: Int,
  a: Int,
  b: Int,
) {
  require before.is_consistent(top), has_moved_run(before, after, block, address)
  require before.is_used(a), before.is_used(b), before.precedes(a, b)
  claim after.groups[a].is_before(after.groups[b])

  block_is_inside(before, top, block)
  groups_are_apart(before, top, a, b)
  run_splits_no_group(before, top, block, a)
  run_splits_no_group(before, top, block, b)
  clear_has_no_group(before, top, block.end(), address + block.size, b)
  if before.is_in_run(block.run(), a) {
    shifted_group_is_sound(before, top, a, after.groups[a], address - block.address)
  }

  if before.is_in_run(block.run(), b) {
    shifted_group_is_sound(before, top, b, after.groups[b], address - block.address)
  }
}

proof fn moved_run_is_consistent(
  before: Catalog,
  after: Catalog,
  top: Int,
  block: Block,
  address: Int,
) {
  require before.is_consistent(top), has_moved_run(before, after, block, address)
  claim after.is_consistent(top_after(top, block.end(), address + block.size))

  block_is_inside(before, top, block)
  consistent_is_sorted(before, top)
  prove every index, group in after.groups {
    if group.live != 0 { after.has_sound_group(index) }
  } by {
    run_splits_no_group(before, top, block, index)
    if before.is_in_run(block.run(), index) {
      shifted_group_is_sound(before, top, index, group, address - block.address)
    }
  }

  prove every a in 0..after.groups.size {
    every b in 0..after.groups.size { after.has_in_order(a, b) }
  } by {
    if before.is_used(a) and before.is_used(b) and before.precedes(a, b) {
      moved_pair_is_in_order(before, after, top, block, address, a, b)
    }
  }

  sorted_is_consistent(after)
  prove after.top() == top_after(top, block.end(), address + block.size) by {
    last = before.order.last() else never
    run_splits_no_group(before, top, block, last)
    if before.is_in_run(block.run(), last) {
      shifted_group_is_sound(before, top, last, after.groups[last], address - block.address)
    }
  }
}

proof fn moved_run_fits(before: Catalog, after: Catalog, top: Int, block: Block, address: Int) {
  require before.is_consistent(top), has_moved_run(before, after, block, address)
  claim after.is_consistent(top_after(top, block.end(), address + block.size))
  claim has_moved_block(before, after, block, address)
    and has_groups_below(before, after, block.address)

  block_is_inside(before, top, block)
  moved_run_is_consistent(before, after, top, block, address)
  prove every slot: Size {
    after.is_open(slot) == before.is_open(slot)
      and after.holds(slot) == before.holds(slot)
      and after.serial_of(slot) == before.serial_of(slot)
  }

  prove every slot: Size {
    if before.holds(slot) {
      after.entry(slot) == block.carried(before.entry(slot), address)
    }
  } by {
    index = slot / group_size
    block_splits_no_entry(before, top, block, slot)
    if before.is_in_run(block.run(), index) {
      shifted_group_is_sound(before, top, index, after.groups[index], address - block.address)
    }
  }

  prove every index, group in before.groups {
    if before.is_in_run(block.run(), index) { group.end() > block.address }
  } by {
    group_is_listed(before, top, index)
    run_splits_no_group(before, top, block, index)
  }
}
