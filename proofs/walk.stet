// Why a walk by turns meets the arrays in order of address.

part of catalog

spec fn Catalog.turn_of(self, slot: Int) -> Int {
  opaque
  @order.position(slot / group_size) * group_size + slot % group_size
}

spec fn Catalog.is_on_its_side(self, slot: Int, turn: Int, address: Int) -> Bool {
  if @turn_of(slot) < turn {
    @entry(slot).end() <= address
  } else {
    address <= @entry(slot).address
  }
}

proof fn turns_are_in_order(catalog: Catalog, top: Int, a: Int, b: Int) {
  require catalog.is_consistent(top), catalog.holds(a), catalog.holds(b)
  require catalog.turn_of(a) <= catalog.turn_of(b)
  claim if catalog.turn_of(a) == catalog.turn_of(b) {
    a == b
  } else {
    catalog.entry(a).end() <= catalog.entry(b).address
  }

  entry_is_in_group(catalog, top, a)
  entry_is_in_group(catalog, top, b)
  groups_are_apart(catalog, top, a / group_size, b / group_size)
  if a / group_size == b / group_size {
    group_is_inside(catalog, top, a / group_size)
    bit_sets.count_grows(catalog.groups[a / group_size].live, a % group_size, b % group_size)
  }
}

proof fn entry_divides(catalog: Catalog, top: Int, slot: Int) {
  require catalog.is_consistent(top), catalog.holds(slot)

  spec (turn, entry) = (catalog.turn_of(slot), catalog.entry(slot))
  claim catalog.divides(turn, entry.address) and catalog.divides(turn + 1, entry.end())

  prove every other: Size {
    if catalog.holds(other) {
      catalog.is_on_its_side(other, turn, entry.address)
        and catalog.is_on_its_side(other, turn + 1, entry.end())
    }
  } by {
    if catalog.turn_of(other) < turn {
      turns_are_in_order(catalog, top, other, slot)
    } else {
      turns_are_in_order(catalog, top, slot, other)
    }
  }
}

pub proof fn walk_starts(catalog: Catalog, top: Int) {
  require catalog.is_consistent(top)
  claim catalog.divides(0, 0)

  prove every slot: Size {
    if catalog.holds(slot) { catalog.is_on_its_side(slot, 0, 0) }
  } by {
    entry_is_inside(catalog, top, slot)
  }
}

proof fn entry_comes_next(catalog: Catalog, top: Int, turn: Size, slot: Size, reached: Int) {
  require catalog.is_consistent(top), catalog.divides(turn, reached)
  require turn == catalog.order.position(slot / group_size) * group_size + slot % group_size
  require catalog.groups.get(slot / group_size) is some(group)
    and has_bit(group.live, slot % group_size)

  spec entry = catalog.entry(slot)
  claim catalog.holds(slot) and catalog.can_look_up(slot) and catalog.divides(turn + 1, entry.end())
  claim reached <= entry.address and catalog.is_clear(reached, entry.address)

  entry_is_inside(catalog, top, slot)

  entry_divides(catalog, top, slot)
}

proof fn group_divides(catalog: Catalog, top: Int, index: Int) {
  require catalog.is_consistent(top), catalog.is_used(index)

  spec turn = (catalog.order.position(index) + 1) * group_size
  claim catalog.divides(turn, catalog.groups[index].end())
    and turn <= catalog.order.end() * group_size

  prove every slot: Size {
    if catalog.holds(slot) {
      catalog.is_on_its_side(slot, turn, catalog.groups[index].end())
    }
  } by {
    entry_is_in_group(catalog, top, slot)
    groups_are_apart(catalog, top, slot / group_size, index)
  }
}

proof fn holes_are_skipped(catalog: Catalog, top: Int, turn: Size, position: Int, reached: Int) {
  require catalog.is_consistent(top), catalog.divides(turn, reached)
  require catalog.order.has_none_in(turn / group_size, position)

  spec later = max(turn, position * group_size)
  claim catalog.divides(later, reached)
}

proof fn walk_ends(catalog: Catalog, top: Int, turn: Size, reached: Int) {
  require catalog.is_consistent(top), catalog.divides(turn, reached)
  require catalog.order.has_none_in(turn / group_size, catalog.order.end())
  claim catalog.is_clear(reached, memory.max_capacity)
}

proof fn empty_slots_are_skipped(
  catalog: Catalog,
  top: Int,
  turn: Size,
  index: Int,
  next: Int,
  reached: Int,
) {
  require catalog.is_consistent(top),
    catalog.divides(turn, reached),
    turn % group_size <= next <= group_size
  require catalog.is_used(index), catalog.order.position(index) == turn / group_size
  require every k in turn % group_size..next { not has_bit(catalog.groups[index].live, k) }

  spec later = turn + next - turn % group_size
  claim catalog.divides(later, reached)

  prove every slot: Size {
    if catalog.holds(slot) { catalog.is_on_its_side(slot, later, reached) }
  }
}

proof fn group_has_no_links(catalog: Catalog, top: Int, index: Int) {
  require catalog.is_consistent(top), catalog.is_used(index)

  spec group = catalog.groups[index]

  require every entry in group.entries(catalog.members) { entry.link_count == 0 }

  claim catalog.has_no_links_in(group.start(), group.end())

  prove every slot: Size {
    if catalog.holds(slot) and group.start() <= catalog.entry(slot).address < group.end() {
      catalog.entry(slot).link_count == 0
    }
  } by {
    entry_is_in_group(catalog, top, slot)
    groups_are_apart(catalog, top, slot / group_size, index)
  }
}
