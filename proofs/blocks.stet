// Why a block's arrays move as one.

part of catalog

pub proof fn block_is_inside(catalog: Catalog, top: Int, block: Block) {
  require catalog.is_consistent(top), catalog.has_block(block)
  claim block.size > 0
    and block.end() <= top <= memory.max_capacity
    and 0 < block.count() <= block.size
  claim block.address % word_size == 0 and block.size % word_size == 0

  match block.kind {
    :array(slot) => entry_is_inside(catalog, top, slot)
    :run(run) => {
      group_is_inside(catalog, top, run.first_group)
      group_is_inside(catalog, top, run.last_group)
    }
  }
}

// A block covers all of each of its own arrays, and nothing of any other.
pub proof fn block_splits_no_entry(catalog: Catalog, top: Int, block: Block, slot: Int) {
  require catalog.is_consistent(top), catalog.has_block(block), catalog.holds(slot)

  spec entry = catalog.entry(slot)
  claim block.covers(entry) == match block.kind {
    :array(only) => slot == only
    :run(run) => catalog.is_in_run(run, slot / group_size)
  }

  claim if entry.address < block.address { entry.end() <= block.address }
  claim if entry.address < block.end() { entry.end() <= block.end() }

  match block.kind {
    :array(only) => entries_are_apart(catalog, top, slot, only)
    :run(_) => {
      entry_is_in_group(catalog, top, slot)
      run_splits_no_group(catalog, top, block, slot / group_size)
    }
  }
}

proof fn only_the_last_passes_top(catalog: Catalog, top: Int, block: Block, address: Int) {
  require catalog.is_consistent(top), catalog.can_move(block, address)
  claim top_after(top, block.end(), address + block.size) == max(top, address + block.size)

  block_is_inside(catalog, top, block)
  last_entry_ends_at_top(catalog, top)
  block_splits_no_entry(catalog, top, block, catalog.last_slot())
}

proof fn moved_object_fits(
  before: Catalog,
  after: Catalog,
  top: Int,
  block: Block,
  slot: Size,
  address: Int,
) {
  require before.is_consistent(top), before.has_block(block), block.kind == :array(slot)
  require has_set(before, after, slot, Entry { ..before.entry(slot), address })
  require other_groups_have_same_bounds(before, after, slot / group_size)
  claim has_moved_block(before, after, block, address)
    and has_groups_below(before, after, block.address)

  entry_is_in_group(before, top, slot)
  prove every other: Size {
    if before.holds(other) {
      after.entry(other) == block.carried(before.entry(other), address)
    }
  } by {
    block_splits_no_entry(before, top, block, other)
  }
}

// The groups that end by `limit` are where they were.
spec fn has_groups_below(before: Catalog, after: Catalog, limit: Int) -> Bool {
  after.groups.size == before.groups.size and every index, group in before.groups {
    if group.live != 0 and group.end() <= limit { after.groups[index].has_same_bounds(group) }
  }
}

proof fn lower_blocks_are_kept(
  before: Catalog,
  after: Catalog,
  top: Int,
  block: Block,
  address: Int,
) {
  require before.is_consistent(top), before.has_block(block)
  require has_moved_block(before, after, block, address)
  require has_groups_below(before, after, block.address)
  claim has_blocks_below(before, after, block.address)

  prove every lower: Block {
    if before.has_block(lower) and lower.end() <= block.address { after.has_block(lower) }
  } by {
    if lower.kind is :run(run) {
      groups_are_apart(before, top, run.first_group, run.last_group)
    }
  }
}
