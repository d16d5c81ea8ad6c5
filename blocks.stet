// Walks upward from an array in order of address, and moves what it finds.
//
// A slot's turn in that walk is its group's position in `order` times 64, plus that of its bit.

part of catalog

// What moves as one: either the array in `slot`, or a run of `count` arrays. A run has the whole of
// each group from that slot's to `last_group`.
pub data Block {
  slot: Size,
  address: ByteCount,
  size: ByteCount,
  count: Size = 1,
  is_run: Bool = false,
  last_group: Size = 0,
}

// The turn of a slot that's in use.
pub fn Catalog.find_turn(self, slot: Size, top: ProofOnly<Int>) -> Size {
  proved require @is_consistent(top) and @holds(slot)
  claim result < @order.end() * group_size and @divides(result + 1, @entry(slot).end())

  proof entry_divides(self, top, slot)
  @order.position_of(group_of(slot)) * group_size + slot % group_size
}

// Returns the first array from `turn` on, and moves `turn` past it. The walk has got as far as the
// address `reached`.
pub fn Catalog.next_block(
  self,
  edit turn: Size,
  reached: ProofOnly<Int>,
  top: ProofOnly<Int>,
) -> Block? {
  proved require @is_consistent(top) and @divides(turn, reached)
  claim if result is some(block) {
    @comes_next(reached, block) and @divides(turn, block.end()) and not block.is_run
  } else {
    @is_clear(reached, memory.max_capacity)
  }

  while @order.first_from(turn / group_size) is some((index, position)) {
    decreases @order.end() * group_size - turn

    proof holes_are_skipped(self, top, turn, position, reached)
    turn = max(turn, position * group_size)
    next = bit_sets.first_from(@groups[index].live, turn % group_size)
    proof empty_slots_are_skipped(self, top, turn, index, next, reached)
    turn = position * group_size + next
    if next < group_size {
      slot = index * group_size + next
      proof entry_comes_next(self, top, turn, slot, reached)
      turn += 1
      object = @object(slot)
      return Block { slot, address: object.address, size: object.footprint() }
    }
  }

  proof walk_ends(self, top, turn, reached)
  none
}

// Like `next_block`, but a group of small arrays is one block if none of them has links.
pub fn Catalog.next_block_by_links(
  self,
  edit turn: Size,
  reached: ProofOnly<Int>,
  top: ProofOnly<Int>,
) -> Block? {
  proved require @is_consistent(top) and @divides(turn, reached)
  claim if result is some(block) {
    @comes_next(reached, block)
      and @divides(turn, block.end())
      and (not block.is_run or @has_no_links_in(block))
  } else {
    @is_clear(reached, memory.max_capacity)
  }

  block = try @next_block(edit turn, reached, top)
  index = group_of(block.slot)
  proof group_is_listed(self, top, index)
  proof group_is_inside(self, top, index)
  :small(members) = @groups[index].contents else return block
  count = count_of(@groups[index].live)
  if members.address != block.address
      or @members[members.first..members.first + count].any(member => member.link_count > 0) {
    return block
  }

  proof group_divides(self, top, index)
  turn = (@order.position_of(index) + 1) * group_size
  run = Block { ..block, size: members.extent, count, is_run: true, last_group: index }
  proof group_has_no_links(self, top, run)
  run
}

// Gives a block a higher address. It mustn't reach the next array.
pub fn Catalog.move_block(edit self, block: Block, address: ByteCount, top: ProofOnly<Int>) {
  proved require @is_consistent(top) and @can_move(block, address)
  claim @is_consistent(max(top, address + block.size))
  claim has_moved_block(old self, self, block, address)
  claim has_blocks_below(old self, self, block.address)

  if block.is_run {
    @move_run(block, address, top)
    proof moved_run_fits(old self, self, top, block, address)
  } else {
    proof entry_is_inside(self, top, block.slot)
    @set_object(block.slot, Object { ..@object(block.slot), address }, top)
    proof moved_object_fits(old self, self, top, block, address)
  }

  proof only_the_last_passes_top(old self, top, block, address)
  proof lower_blocks_are_kept(old self, self, top, block, address)
}

// The claims are written in terms of these definitions, which are never compiled.

pub spec fn Block.end(self) -> Int { @address + @size }

pub spec fn Block.covers(self, entry: Entry) -> Bool { @address <= entry.address < @end() }

// Where an array is, once this block has moved to `address`.
pub spec fn Block.carried(self, entry: Entry, address: Int) -> Entry {
  if @covers(entry) {
    Entry { ..entry, address: entry.address - @address + address }
  } else {
    entry
  }
}

pub spec fn Catalog.has_block(self, block: Block) -> Bool {
  opaque
  if not block.is_run {
    entry = @entry(block.slot)
    return @holds(block.slot)
      and entry.address == block.address
      and entry.space() == block.size
      and block.count == 1
  }

  @is_used(block.slot / group_size)
    and @is_used(block.last_group)
    and @groups[block.slot / group_size].start() == block.address
    and @groups[block.last_group].end() == block.end()
    and 0 < block.count <= block.size * group_size
}

pub spec fn Catalog.has_no_links_in(self, block: Block) -> Bool {
  every slot: Size {
    if @holds(slot) and block.covers(@entry(slot)) { @entry(slot).link_count == 0 }
  }
}

// The arrays whose turns are before this one lie below the address, and the rest lie above it.
pub spec fn Catalog.divides(self, turn: Int, address: Int) -> Bool {
  opaque
  every slot: Size {
    if @holds(slot) { @is_on_its_side(slot, turn, address) }
  }
}

// It's the first block from the address `reached` on.
pub spec fn Catalog.comes_next(self, reached: Int, block: Block) -> Bool {
  @has_block(block) and reached <= block.address and @is_clear(reached, block.address)
}

pub spec fn Catalog.can_move(self, block: Block, address: Int) -> Bool {
  @has_block(block)
    and block.address <= address <= memory.max_capacity - block.size
    and address % word_size == 0
    and @is_clear(block.end(), address + block.size)
}

pub spec fn has_moved_block(before: Catalog, after: Catalog, block: Block, address: Int) -> Bool {
  has_same_handles(before, after) and every slot: Size {
    if before.holds(slot) {
      after.entry(slot) == block.carried(before.entry(slot), address)
    }
  }
}

// The blocks that end by `limit` are still blocks.
pub spec fn has_blocks_below(before: Catalog, after: Catalog, limit: Int) -> Bool {
  every block: Block {
    if before.has_block(block) and block.end() <= limit { after.has_block(block) }
  }
}
