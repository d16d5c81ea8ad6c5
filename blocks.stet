// What a push moves at one time, and how the catalog records that move.

part of catalog

// The `size` bytes at `address`, which a push moves as one. Its arrays fill them, with no gaps.
pub data Block { address: ByteCount, size: ByteCount, kind: BlockKind }

// A block is either the array in one slot, or a run.
pub type BlockKind = array(Size) | run(Run)

// The whole of each group from the first to the last, which is `count` small arrays.
pub data Run { first_group: Size, last_group: Size, count: Size }

pub fn Block.is_run(self) -> Bool { @kind is :run(_) }

// How many arrays it has.
pub fn Block.count(self) -> Size {
  match @kind {
    :array(_) => 1
    :run(run) => run.count
  }
}

pub fn Catalog.block_of(self, slot: Size) -> Block {
  proved require @holds(slot) and @can_look_up(slot)
  claim @has_block(result) and result.kind == :array(slot)
  claim result.address == @entry(slot).address and result.end() == @entry(slot).end()

  object = @object(slot)
  Block { address: object.address, size: object.footprint(), kind: :array(slot) }
}

// Gives a block a higher address. It mustn't reach the next array.
pub fn Catalog.move_block(edit self, block: Block, address: ByteCount, top: ProofOnly<Int>) {
  proved require @is_consistent(top) and @can_move(block, address)
  claim @is_consistent(max(top, address + block.size))
  claim has_moved_block(old self, self, block, address)
  claim has_blocks_below(old self, self, block.address)

  match block.kind {
    :array(slot) => {
      proof entry_is_inside(self, top, slot)
      @set_object(slot, Object { ..@object(slot), address }, top)
      proof moved_object_fits(old self, self, top, block, slot, address)
    }
    :run(run) => {
      proof run_can_shift(self, top, block, address)
      @shift_run(run, address - block.address, top)
      proof moved_run_fits(old self, self, top, block, address)
    }
  }

  proof only_the_last_passes_top(old self, top, block, address)
  proof lower_blocks_are_kept(old self, self, top, block, address)
}

// The claims are written in terms of these definitions, which are never compiled.

pub spec fn Block.end(self) -> Int { @address + @size }

pub spec fn Block.covers(self, entry: Entry) -> Bool { @address <= entry.address < @end() }

// Where an array is, once this block has moved to `address`.
pub spec fn Block.carried(self, entry: Entry, address: Int) -> Entry {
  if @covers(entry) {
    Entry { ..entry, address: entry.address - @address + address }
  } else {
    entry
  }
}

pub spec fn Catalog.has_block(self, block: Block) -> Bool {
  opaque
  match block.kind {
    :array(slot) =>
      @holds(slot) and @entry(slot).address == block.address and @entry(slot).space() == block.size
    :run(run) => @is_used(run.first_group)
      and @is_used(run.last_group)
      and @groups[run.first_group].start() == block.address
      and @groups[run.last_group].end() == block.end()
      // Each array takes some space. That's why a report's count of arrays can't overflow.
      and 0 < run.count <= block.size
  }
}

pub spec fn Catalog.can_move(self, block: Block, address: Int) -> Bool {
  @has_block(block)
    and block.address <= address <= memory.max_capacity - block.size
    and address % word_size == 0
    and @is_clear(block.end(), address + block.size)
}

pub spec fn has_moved_block(before: Catalog, after: Catalog, block: Block, address: Int) -> Bool {
  has_same_handles(before, after) and every slot: Size {
    if before.holds(slot) {
      after.entry(slot) == block.carried(before.entry(slot), address)
    }
  }
}

// The blocks that end by `limit` are still blocks.
pub spec fn has_blocks_below(before: Catalog, after: Catalog, limit: Int) -> Bool {
  every block: Block {
    if before.has_block(block) and block.end() <= limit { after.has_block(block) }
  }
}
