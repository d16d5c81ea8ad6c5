// Pushes many groups of small arrays as one block.
//
// After resizes and frees, each record may have a group to itself. Planning and copying those one
// by one would take far longer than copying their bytes does: about 25 ns each, and 64 bytes while
// the push runs. A run takes about 3 ns for each group, and 2 ns for each array in a wide one. So
// records of 16 bytes that have a group each are still up to 30 times slower than ones that share.
//
// An array is pushed by itself if it's large, or shares its group with a gap, a large array or the
// one that's growing. So is every array, if pages are so small that any may be worth remapping.

part of catalog

// The walk has just passed the array in `slot`, which is at `address`. If that starts one or more
// whole groups of small arrays with no gaps, this returns them all, and moves `turn` past them.
pub fn Catalog.run_from(
  self,
  slot: Size,
  address: ByteCount,
  edit turn: Size,
  top: ProofOnly<Int>,
) -> Block? {
  proved require @is_consistent(top) and @holds(slot)
  claim if result is some(block) {
    @has_block(block)
      and block.address == address
      and @divides(turn, block.end())
      and @run_end(address, block.count()) == block.end()
  } else {
    turn == old turn
  }

  first_group = group_of(slot)
  proof group_is_listed(self, top, first_group)
  var start: Int = @order.position_of(first_group)
  var end: Int = address, count = 0, last_group = 0
  while @order.first_from(start) is some((index, position)) {
    invariant 0 <= count and @run_end(address, count) == end and end <= memory.max_capacity
    invariant if count == 0 {
      start == @order.position(first_group)
    } else {
      @groups[first_group].start() == address
        and @is_used(last_group)
        and @groups[last_group].end() == end
        and start == @order.position(last_group) + 1
    }

    decreases @order.end() - start

    proof group_is_listed(self, top, index)
    group = @groups[index]
    end = group.end_of_run(end) else break
    proof group_extends_run(self, top, address, count, index)
    count += count_of(group.live)
    last_group = index
    start = position + 1
  }

  if count == 0 { return none }
  proof group_divides(self, top, last_group)
  turn = start * group_size
  Block { address, size: end - address, kind: :run(Run { first_group, last_group, count }) }
}

// Where the group ends, if its arrays are all small, and lie side by side from `start` on.
inline fn Group.end_of_run(self, start: Int) -> Int? {
  proved require @start() < @end()
  claim if result is some(end) { @can_join_run() and start == @start() and end == @end() }

  match @contents {
    :narrow(range) => if range.address == start and not range.has_gaps {
      start + range.extent
    } else {
      none
    }
    :single(object) => object.end_of_run(start)
    :wide(objects) => {
      var end = start
      spec entries = entries_of(objects)
      for n, object in objects {
        invariant are_small(entries[..n]) and are_adjacent(entries, 0, n)
        invariant (n == 0 or start == @start()) and end == end_of(entries, n, start)

        end = try object.end_of_run(end)
      }

      end
    }
  }
}

inline fn Object.end_of_run(self, start: Int) -> Int? {
  if @address == start and @footprint() <= max_member_footprint { @end() } else { none }
}

fn Catalog.shift_run(edit self, run: Run, distance: ByteCount, top: ProofOnly<Int>) {
  proved require @is_consistent(top) and @can_shift(run, distance)
  claim has_shifted_to(old self, self, run, distance, (old @order).position(run.last_group) + 1)

  proof groups_are_apart(self, top, run.first_group, run.last_group)
  last = @order.position_of(run.last_group)
  var start: Int = @order.position_of(run.first_group)
  while start <= last {
    invariant has_shifted_to(old self, self, run, distance, start)
    decreases last - start

    (index, position) = @order.first_from(start) else never
    proof group_is_listed(old self, top, index)
    @groups[index].shift(distance)
    start = position + 1
  }
}

inline fn Group.shift(edit self, distance: ByteCount) {
  proved require @starts_by(memory.max_capacity - distance)
  claim @is_shifted(old self, distance)

  match edit @contents {
    :narrow(range) => range.address += distance
    :single(object) => object.address += distance
    :wide(objects) => {
      for edit object in objects { object.address += distance }
    }
  }
}

// The claims are written in terms of this definition, which is never compiled.

// Where `count` small arrays end, if that many lie side by side from `start` on.
pub spec fn Catalog.run_end(self, start: Int, count: Int) -> Int? {
  decreases count
  claim if result is some(end) { end >= start + max(count, 0) }

  if count <= 0 { return start }
  address = try @run_end(start, count - 1)
  space = @space_at(address)
  if 0 < space <= max_member_footprint { address + space } else { none }
}
