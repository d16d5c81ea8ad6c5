// What a push moves at one time, and how the catalog records that move.

part of catalog

// What moves as one: either the array in `slot`, or a run of `count` arrays. A run has the whole of
// each group from that slot's to `last_group`.
pub data Block {
  slot: Size,
  address: ByteCount,
  size: ByteCount,
  count: Size = 1,
  is_run: Bool = false,
  last_group: Size = 0,
}

pub fn Catalog.block_of(self, slot: Size) -> Block {
  proved require @holds(slot) and @can_look_up(slot)
  claim @has_block(result) and not result.is_run
  claim result.address == @entry(slot).address and result.end() == @entry(slot).end()

  object = @object(slot)
  Block { slot, address: object.address, size: object.footprint() }
}

// Gives a block a higher address. It mustn't reach the next array.
pub fn Catalog.move_block(edit self, block: Block, address: ByteCount, top: ProofOnly<Int>) {
  proved require @is_consistent(top) and @can_move(block, address)
  claim @is_consistent(max(top, address + block.size))
  claim has_moved_block(old self, self, block, address)
  claim has_blocks_below(old self, self, block.address)

  if block.is_run {
    @move_run(block, address, top)
    proof moved_run_fits(old self, self, top, block, address)
  } else {
    proof entry_is_inside(self, top, block.slot)
    @set_object(block.slot, Object { ..@object(block.slot), address }, top)
    proof moved_object_fits(old self, self, top, block, address)
  }

  proof only_the_last_passes_top(old self, top, block, address)
  proof lower_blocks_are_kept(old self, self, top, block, address)
}

// The claims are written in terms of these definitions, which are never compiled.

pub spec fn Block.end(self) -> Int { @address + @size }

pub spec fn Block.covers(self, entry: Entry) -> Bool { @address <= entry.address < @end() }

// Where an array is, once this block has moved to `address`.
pub spec fn Block.carried(self, entry: Entry, address: Int) -> Entry {
  if @covers(entry) {
    Entry { ..entry, address: entry.address - @address + address }
  } else {
    entry
  }
}

pub spec fn Catalog.has_block(self, block: Block) -> Bool {
  opaque
  if not block.is_run {
    entry = @entry(block.slot)
    return @holds(block.slot)
      and entry.address == block.address
      and entry.space() == block.size
      and block.count == 1
  }

  @is_used(block.slot / group_size)
    and @is_used(block.last_group)
    and @groups[block.slot / group_size].start() == block.address
    and @groups[block.last_group].end() == block.end()
    and 0 < block.count <= block.size * group_size
}

pub spec fn Catalog.can_move(self, block: Block, address: Int) -> Bool {
  @has_block(block)
    and block.address <= address <= memory.max_capacity - block.size
    and address % word_size == 0
    and @is_clear(block.end(), address + block.size)
}

pub spec fn has_moved_block(before: Catalog, after: Catalog, block: Block, address: Int) -> Bool {
  has_same_handles(before, after) and every slot: Size {
    if before.holds(slot) {
      after.entry(slot) == block.carried(before.entry(slot), address)
    }
  }
}

// The blocks that end by `limit` are still blocks.
pub spec fn has_blocks_below(before: Catalog, after: Catalog, limit: Int) -> Bool {
  every block: Block {
    if before.has_block(block) and block.end() <= limit { after.has_block(block) }
  }
}
