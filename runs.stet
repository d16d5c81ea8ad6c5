// Pushes many groups of small arrays as one block.
//
// After resizes and frees, each record may have a group to itself. Planning and copying those one
// by one would take far longer than copying their bytes does.

part of catalog

// If `block` starts one or more whole groups of small arrays with no gaps, this returns all of
// them, and moves `turn` past them. Otherwise it returns `block`.
pub fn Catalog.run_from(self, block: Block, edit turn: Size, top: ProofOnly<Int>) -> Block {
  var start: Int = @order.position_of(group_of(block.slot))
  var end: Int = block.address, count = 0, last_group = 0
  while @order.first_from(start) is some((index, position)) {
    group = @groups[index]
    end = group.end_of_run(end) else break
    count += count_of(group.live)
    last_group = index
    start = position + 1
  }

  if count == 0 { return block }
  turn = start * group_size
  Block { ..block, size: end - block.address, count, is_run: true, last_group }
}

// Where the group ends, if its arrays are all small, and lie side by side from `start` on.
inline fn Group.end_of_run(self, start: Int) -> Int? {
  match @contents {
    :small(members) => if members.address == start and not members.is_padded {
      start + members.extent
    } else {
      none
    }
    :large(object) => object.end_of_run(start)
    :wide(objects) => {
      var end = start
      for object in objects { end = try object.end_of_run(end) }
      end
    }
  }
}

inline fn Object.end_of_run(self, start: Int) -> Int? {
  if @address == start and @footprint() <= max_member_footprint { @end() } else { none }
}

fn Catalog.move_run(edit self, run: Block, distance: ByteCount, top: ProofOnly<Int>) {
  var start: Int = @order.position_of(group_of(run.slot))
  last = @order.position_of(run.last_group)
  while start <= last {
    (index, position) = @order.first_from(start) else never
    @groups[index].shift(distance)
    start = position + 1
  }
}

inline fn Group.shift(edit self, distance: ByteCount) {
  match edit @contents {
    :small(members) => members.address += distance
    :large(object) => object.address += distance
    :wide(objects) => {
      for edit object in objects { object.address += distance }
    }
  }
}
