// Why a block's arrays move as one.

part of catalog

pub proof fn block_is_inside(catalog: Catalog, top: Int, block: Block) {
  require catalog.is_consistent(top), catalog.has_block(block)
  claim block.size > 0
    and block.end() <= top <= memory.max_capacity
    and 0 < block.count <= block.size * group_size
  claim block.address % word_size == 0 and block.size % word_size == 0
  claim block.is_run or block.count == 1

  if block.is_run {
    group_is_inside(catalog, top, block.slot / group_size)
    group_is_inside(catalog, top, block.last_group)
  } else {
    entry_is_inside(catalog, top, block.slot)
  }
}

// A block covers all of each of its own arrays, and nothing of any other.
pub proof fn block_splits_no_entry(catalog: Catalog, top: Int, block: Block, slot: Int) {
  require catalog.is_consistent(top), catalog.has_block(block), catalog.holds(slot)

  spec entry = catalog.entry(slot)
  claim block.covers(entry)
    == if block.is_run { catalog.is_in_run(block, slot / group_size) } else { slot == block.slot }

  claim if entry.address < block.address { entry.end() <= block.address }
  claim if entry.address < block.end() { entry.end() <= block.end() }

  if block.is_run {
    entry_is_in_group(catalog, top, slot)
    run_splits_no_group(catalog, top, block, slot / group_size)
  } else {
    entries_are_apart(catalog, top, slot, block.slot)
  }
}

proof fn only_the_last_passes_top(catalog: Catalog, top: Int, block: Block, address: Int) {
  require catalog.is_consistent(top), catalog.can_move(block, address)
  claim top_after(top, block.end(), address + block.size) == max(top, address + block.size)

  block_is_inside(catalog, top, block)
  last_entry_ends_at_top(catalog, top)
  block_splits_no_entry(catalog, top, block, catalog.last_slot())
}

proof fn moved_object_fits(before: Catalog, after: Catalog, top: Int, block: Block, address: Int) {
  require before.is_consistent(top), before.has_block(block), not block.is_run
  require has_set(before, after, block.slot, Entry { ..before.entry(block.slot), address })
  require has_kept_other_groups(before, after, block.slot / group_size)
  claim has_moved_block(before, after, block, address)
    and has_groups_below(before, after, block.address)

  entry_is_in_group(before, top, block.slot)
  prove every slot: Size {
    if before.holds(slot) {
      after.entry(slot) == block.carried(before.entry(slot), address)
    }
  } by {
    block_splits_no_entry(before, top, block, slot)
  }
}

// The groups that end by `limit` are where they were.
spec fn has_groups_below(before: Catalog, after: Catalog, limit: Int) -> Bool {
  after.groups.size == before.groups.size and every index, group in before.groups {
    if group.live != 0 and group.end() <= limit { after.groups[index].lies_as(group) }
  }
}

proof fn lower_blocks_are_kept(
  before: Catalog,
  after: Catalog,
  top: Int,
  block: Block,
  address: Int,
) {
  require before.is_consistent(top), before.has_block(block)
  require has_moved_block(before, after, block, address)
  require has_groups_below(before, after, block.address)
  claim has_blocks_below(before, after, block.address)

  prove every lower: Block {
    if before.has_block(lower) and lower.end() <= block.address { after.has_block(lower) }
  } by {
    if lower.is_run {
      groups_are_apart(before, top, lower.slot / group_size, lower.last_group)
    }
  }
}
