const sample_top = 132 * 16 + 8000

// 130 arrays of 16 bytes, which take three groups, then a large one, and then two more small ones.
fn sample_catalog() -> (Catalog, List<Size>) {
  var arrays = Catalog {}, slots = List<Size>(), top = 0
  for size in List.filled(130, 16) + [8000, 16, 16] {
    slots.push(arrays.add(top, 0, size))
    top += size
  }

  (arrays, slots)
}

fn Catalog.blocks_above(self, slot: Size, joins_small: Bool) -> List<Block> {
  var turn: Size = @find_turn(slot, proof_only(sample_top)) + 1, blocks = List<Block>()
  var reached = @object(slot).address + @object(slot).footprint()
  while @next_slot(edit turn, proof_only(reached), proof_only(sample_top)) is some(next) {
    run = if joins_small {
      @run_from(next, @object(next).address, edit turn, proof_only(sample_top))
    } else {
      none
    }

    block = run else @block_of(next)
    expect block.address == reached
    reached += block.size
    blocks.push(block)
  }

  blocks
}

test "a walk from any array finds those above it, in order" {
  (arrays, slots) = sample_catalog()
  for i, slot in slots {
    kinds = arrays.blocks_above(slot, joins_small: false).map(block => block.kind)
    expect kinds == slots[i + 1..].map(above => BlockKind.array(above))
  }
}

test "a walk can take groups of small arrays as one block, but not one that it starts inside" {
  (arrays, slots) = sample_catalog()
  blocks = arrays.blocks_above(slots[61], joins_small: true)
  expect blocks.map(block => block.count()) == [1, 1, 66, 1, 2]
  expect blocks.map(block => block.size) == [16, 16, 1056, 8000, 32]
  expect blocks.map(block => block.address) == [992, 1008, 1024, 2080, 10_080]
}

test "moving a whole group leaves it narrow, and more arrays may still join it" {
  (original, slots) = sample_catalog()
  var arrays = original, top = sample_top
  for block in reverse arrays.blocks_above(slots[61], joins_small: true) {
    arrays.move_block(block, block.address + 40, proof_only(top))
    top = sample_top + 40
  }

  for i in 0..=130 {
    expect arrays.object(slots[i]).address == 16 * i + if i > 61 { 40 } else { 0 }
  }

  expect not arrays.groups.any(group => group.contents is :wide(_))

  slot = arrays.add(sample_top + 40, 0, 16)
  expect slot == slots[132] + 1 and arrays.object(slot).address == sample_top + 40
}

test "removing arrays leaves the others where they are, and the last of them at the end" {
  (original, all) = sample_catalog()
  var arrays = copy original, slots = copy all

  // These take them from the bottom up, from the top down, and scattered.
  stride = each(1, 132, 40)
  for n in 1..=133 {
    gone = all[n * stride % 133]
    arrays.remove(gone, retires: n % 2 == 0, top: proof_only(arrays.end()))
    slots.retain(slot => slot != gone)

    expect not arrays.has(gone, original.groups[group_of(gone)].serial)
    expect slots.all(slot => arrays.object(slot) == original.object(slot))
    expect arrays.end() == (slots.last().map(slot => original.object(slot).end()) else 0)
    var order = copy arrays.order
    expect order.take_all() == Set.of(slots.map(slot => group_of(slot))).keys()
  }
}

test "a removed array's slot isn't given to a later one while its group is retired" {
  var (arrays, slots) = sample_catalog()
  for slot in reverse slots[each(0, 130, 131, 132)..] {
    arrays.remove(slot, retires: true, top: proof_only(arrays.end()))
  }

  for size in [16, 16, 8000] { expect not slots.has(arrays.add(arrays.end(), 0, size)) }
}

test "a group says just when it has a gap, and stays narrow until an offset is too large" {
  var (arrays, slots) = sample_catalog()
  (lower, upper) = (slots[131], slots[132])
  distance = each(8, 65_533 * 8, 65_534 * 8)
  for slot in [upper, lower] {
    moved = Object { ..arrays.object(slot), address: arrays.object(slot).address + distance }
    arrays.set_object(slot, moved, proof_only(arrays.end()))
    expect arrays.object(slot) == moved and arrays.end() == sample_top + distance

    contents = arrays.groups[group_of(slot)].contents
    if distance == 65_534 * 8 {
      expect contents is :wide(_)
    } else {
      expect contents is :narrow(range) and range.has_gaps == (slot == upper)
    }
  }
}
