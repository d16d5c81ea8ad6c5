// Walks upward from an array in order of address, and moves what it finds.
//
// A slot's turn in that walk is its group's position in `order` times 64, plus that of its bit.

part of catalog

// What moves as one: either the array in `slot`, or all `count` arrays of that slot's group.
pub data Block {
  slot: Size,
  address: ByteCount,
  size: ByteCount,
  count: Size = 1,
  is_whole_group: Bool = false,
}

// The turn of a slot that's in use. Searching for it saves storing each group's position.
pub fn Catalog.find_turn(self, slot: Size) -> Size {
  address = @groups[group_of(slot)].address()
  position = @order.partition_point(index => @groups[index].address() < address)
  position * group_size + slot % group_size
}

fn Group.address(self) -> ByteCount {
  proved require if @contents is :wide(objects) { objects.size > 0 }

  match @contents {
    :large(object) => object.address
    :small(members) => members.address
    :wide(objects) => objects[0].address
  }
}

// Returns the first block from `turn` on, and moves `turn` past it. With `joins_small`, a group of
// small arrays that has no gaps is one block.
pub fn Catalog.next_block(self, edit turn: Size, joins_small: Bool) -> Block? {
  while turn < @order.size * group_size {
    (index, passed) = (@order[turn / group_size], turn % group_size)
    group = @groups[index]
    if joins_small and passed == 0 and group.contents is :small(members) and not members.is_padded {
      turn += group_size
      return Block {
        slot: index * group_size,
        address: members.address,
        size: members.extent,
        count: count_of(group.live),
        is_whole_group: true,
      }
    }

    next = bit_sets.first_from(group.live, passed)
    turn += next - passed
    if next < group_size {
      turn += 1
      slot = index * group_size + next
      object = @object(slot)
      return Block { slot, address: object.address, size: object.footprint() }
    }
  }

  none
}

// Gives a block a higher address. It mustn't reach the next array.
pub fn Catalog.move_block(edit self, block: Block, address: ByteCount, top: ProofOnly<Int>) {
  if block.is_whole_group {
    :small(members) = edit @groups[group_of(block.slot)].contents else never
    members.address = address
  } else {
    @set_object(block.slot, Object { ..@object(block.slot), address }, top)
  }
}
