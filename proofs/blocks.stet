// Why a walk by turns meets the arrays in order of address, and a block's arrays move as one.

part of catalog

spec fn Catalog.turn_of(self, slot: Int) -> Int {
  opaque
  (@order.indexes.find_where(index => index == slot / group_size) else 0) * group_size
    + slot % group_size
}

spec fn Catalog.is_on_its_side(self, slot: Int, turn: Int, address: Int) -> Bool {
  if @turn_of(slot) < turn {
    @entry(slot).end() <= address
  } else {
    address <= @entry(slot).address
  }
}

proof fn turn_is_listed(catalog: Catalog, top: Int, slot: Int) {
  require catalog.is_consistent(top), catalog.holds(slot)

  spec turn = catalog.turn_of(slot)
  claim 0 <= turn < catalog.order.size * group_size and turn % group_size == slot % group_size
  claim catalog.order.indexes[turn / group_size] == slot / group_size
}

proof fn turns_are_in_order(catalog: Catalog, top: Int, a: Int, b: Int) {
  require catalog.is_consistent(top), catalog.holds(a), catalog.holds(b)
  require catalog.turn_of(a) <= catalog.turn_of(b)
  claim if catalog.turn_of(a) == catalog.turn_of(b) {
    a == b
  } else {
    catalog.entry(a).end() <= catalog.entry(b).address
  }

  turn_is_listed(catalog, top, a)
  entry_is_in_group(catalog, top, a)
  entry_is_in_group(catalog, top, b)
  (i, j) = (catalog.turn_of(a) / group_size, catalog.turn_of(b) / group_size)
  if i < j {
    positions_are_in_order(catalog, top, i, j)
  } else {
    group_is_inside(catalog, top, a / group_size)
    bit_sets.count_grows(catalog.groups[a / group_size].live, a % group_size, b % group_size)
  }
}

proof fn entry_divides(catalog: Catalog, top: Int, slot: Int) {
  require catalog.is_consistent(top), catalog.holds(slot)

  spec (turn, entry) = (catalog.turn_of(slot), catalog.entry(slot))
  claim catalog.divides(turn, entry.address) and catalog.divides(turn + 1, entry.end())

  prove every other: Size {
    if catalog.holds(other) {
      catalog.is_on_its_side(other, turn, entry.address)
        and catalog.is_on_its_side(other, turn + 1, entry.end())
    }
  } by {
    if catalog.turn_of(other) < turn {
      turns_are_in_order(catalog, top, other, slot)
    } else {
      turns_are_in_order(catalog, top, slot, other)
    }
  }
}

pub proof fn walk_starts(catalog: Catalog, top: Int) {
  require catalog.is_consistent(top)
  claim catalog.divides(0, 0)

  prove every slot: Size {
    if catalog.holds(slot) { catalog.is_on_its_side(slot, 0, 0) }
  } by {
    entry_is_inside(catalog, top, slot)
  }
}

proof fn entry_comes_next(catalog: Catalog, top: Int, turn: Size, slot: Size, reached: Int) {
  require catalog.is_consistent(top), catalog.divides(turn, reached)
  require catalog.order.indexes.get(turn / group_size) == slot / group_size,
    turn % group_size == slot % group_size
  require catalog.groups.get(slot / group_size) is some(group)
    and has_bit(group.live, slot % group_size)

  spec entry = catalog.entry(slot)
  claim catalog.holds(slot) and catalog.can_look_up(slot) and catalog.divides(turn + 1, entry.end())
  claim reached <= entry.address and catalog.is_clear(reached, entry.address)

  entry_is_inside(catalog, top, slot)
  prove catalog.turn_of(slot) == turn

  entry_divides(catalog, top, slot)
}

proof fn group_comes_next(catalog: Catalog, top: Int, position: Int, reached: Int) {
  require catalog.is_consistent(top), catalog.divides(position * group_size, reached)
  require 0 <= position < catalog.order.size, catalog.order.indexes[position] < catalog.groups.size

  spec (index, turn) = (catalog.order.indexes[position], position * group_size)
  spec group = catalog.groups[index]
  claim reached <= group.start() and catalog.is_clear(reached, group.start())
  claim catalog.divides(turn + group_size, group.end())

  prove every slot: Size {
    if catalog.holds(slot) {
      catalog.is_on_its_side(slot, turn, group.start())
        and catalog.is_on_its_side(slot, turn + group_size, group.end())
    }
  } by {
    entry_is_in_group(catalog, top, slot)
    own = catalog.turn_of(slot) / group_size
    if own != position {
      positions_are_in_order(catalog, top, min(own, position), max(own, position))
    }
  }

  prove reached <= group.start() by {
    group_is_inside(catalog, top, index)
    entry_has_slot(catalog, top, index, 0)
  }
}

proof fn empty_slots_are_skipped(catalog: Catalog, top: Int, turn: Size, next: Int, reached: Int) {
  require catalog.is_consistent(top),
    catalog.divides(turn, reached),
    turn % group_size <= next <= group_size
  require catalog.order.indexes.get(turn / group_size) is some(index)
    and catalog.groups.get(index) is some(group)
    and every k in turn % group_size..next { not has_bit(group.live, k) }

  spec later = turn + next - turn % group_size
  claim catalog.divides(later, reached)
}

pub proof fn block_is_inside(catalog: Catalog, top: Int, block: Block) {
  require catalog.is_consistent(top), catalog.has_block(block)
  claim block.size > 0
    and block.end() <= top <= memory.max_capacity
    and 0 < block.count <= group_size
  claim block.address % word_size == 0 and block.size % word_size == 0
  claim block.is_run or block.count == 1

  if block.is_run {
    group_is_inside(catalog, top, block.slot / group_size)
  } else {
    entry_is_inside(catalog, top, block.slot)
  }
}

// A block covers all of each of its own arrays, and nothing of any other.
pub proof fn block_splits_no_entry(catalog: Catalog, top: Int, block: Block, slot: Int) {
  require catalog.is_consistent(top), catalog.has_block(block), catalog.holds(slot)

  spec entry = catalog.entry(slot)
  claim block.covers(entry)
    == if block.is_run { slot / group_size == block.slot / group_size } else { slot == block.slot }

  claim if entry.address < block.address { entry.end() <= block.address }
  claim if entry.address < block.end() { entry.end() <= block.end() }

  if block.is_run {
    entry_is_in_group(catalog, top, slot)
    groups_are_apart(catalog, top, slot / group_size, block.slot / group_size)
  } else {
    entries_are_apart(catalog, top, slot, block.slot)
  }
}

proof fn group_has_no_links(catalog: Catalog, top: Int, block: Block) {
  require catalog.is_consistent(top), catalog.has_block(block), block.is_run
  require catalog.groups.get(block.slot / group_size) is some(group)
    and every entry in group.entries(catalog.members) { entry.link_count == 0 }

  claim catalog.has_no_links_in(block)

  prove every slot: Size {
    if catalog.holds(slot) and block.covers(catalog.entry(slot)) {
      catalog.entry(slot).link_count == 0
    }
  } by {
    block_splits_no_entry(catalog, top, block, slot)
  }
}

// The slot of the array that has `n` others before it in a whole group.
pub spec fn Catalog.slot_in(self, block: Block, n: Int) -> Int {
  @slot_at(block.slot / group_size, n)
}

pub proof fn group_is_a_run(catalog: Catalog, top: Int, block: Block, n: Int) {
  require catalog.is_consistent(top), catalog.has_block(block), block.is_run, 0 <= n < block.count

  spec entry = catalog.entry(catalog.slot_in(block, n))
  claim catalog.holds(catalog.slot_in(block, n)) and entry.space() <= max_member_footprint
  claim entry.address
    == if n == 0 { block.address } else { catalog.entry(catalog.slot_in(block, n - 1)).end() }
  claim block.address <= entry.address and if n == block.count - 1 { entry.end() == block.end() }

  index = block.slot / group_size
  group = catalog.groups[index]
  group_is_inside(catalog, top, index)
  prove have_no_gaps(group.entries(catalog.members), block.address, block.end())
  entry_has_slot(catalog, top, index, n)
}

proof fn only_the_last_passes_top(catalog: Catalog, top: Int, block: Block, address: Int) {
  require catalog.is_consistent(top), catalog.can_move(block, address)
  claim top_after(top, block.end(), address + block.size) == max(top, address + block.size)

  block_is_inside(catalog, top, block)
  last_entry_ends_at_top(catalog, top)
  block_splits_no_entry(catalog, top, block, catalog.last_slot())
}

proof fn moved_object_fits(before: Catalog, after: Catalog, top: Int, block: Block, address: Int) {
  require before.is_consistent(top), before.has_block(block), not block.is_run
  require has_set(before, after, block.slot, Entry { ..before.entry(block.slot), address })
  claim has_moved_block(before, after, block, address)

  prove every slot: Size {
    if before.holds(slot) {
      after.entry(slot) == block.carried(before.entry(slot), address)
    }
  } by {
    block_splits_no_entry(before, top, block, slot)
  }
}

proof fn moved_members_are_sound(was: Members, now: Members, count: Int, all: [Member]) {
  require was.is_sound(was.entries(count, all)), was.first + count <= all.size, not was.is_padded
  require now == Members { ..was, address: now.address }, now.address % word_size == 0

  spec (entries, moved) = (was.entries(count, all), now.entries(count, all))
  claim every n, entry in moved {
    entry == Entry { ..entries[n], address: entries[n].address - was.address + now.address }
  }

  claim now.is_sound(moved)

  prove are_laid_out(moved, now.address, now.address + now.extent)
}

proof fn moved_group_fits(
  before: Catalog,
  after: Catalog,
  top: Int,
  block: Block,
  address: ByteCount,
) {
  spec index = block.slot / group_size

  require before.is_consistent(top), before.can_move(block, address), block.is_run
  require has_changed_one_group(before, after, index)

  spec (was, group) = (before.groups[index], after.groups[index])

  require was.contents is :small(members)
    and group.contents == :small(Members { ..members, address })

  claim after.is_consistent(top_after(top, block.end(), address + block.size))
  claim has_moved_block(before, after, block, address)

  group_is_inside(before, top, index)
  :small(earlier) = was.contents else never
  moved_members_are_sound(earlier, Members { ..earlier, address }, was.count(), before.members)
  changed_group_fits(before, after, top, index)
  handles_are_kept(before, after, index)
  prove every slot: Size {
    if before.holds(slot) {
      after.entry(slot) == block.carried(before.entry(slot), address)
    }
  } by {
    block_splits_no_entry(before, top, block, slot)
  }
}

proof fn lower_blocks_are_kept(
  before: Catalog,
  after: Catalog,
  top: Int,
  block: Block,
  address: Int,
) {
  require before.is_consistent(top), before.has_block(block)
  require has_moved_block(before, after, block, address)
  require has_kept_other_groups(before, after, block.slot / group_size)
  claim has_blocks_below(before, after, block.address)

  prove before.groups[block.slot / group_size].end() > block.address by {
    block_is_inside(before, top, block)
    if not block.is_run { entry_is_in_group(before, top, block.slot) }
  }
}
