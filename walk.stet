// Walks upward from an array in order of address, and moves what it finds.
//
// A slot's turn in that walk is its group's position in `order` times 64, plus the number of its
// bit.

part of catalog

// The turn of a slot that's in use.
pub fn Catalog.find_turn(self, slot: Size, top: ProofOnly<Int>) -> Size {
  proved require @is_consistent(top) and @holds(slot)
  claim result < @order.end() * group_size and @divides(result + 1, @entry(slot).end())

  proof entry_divides(self, top, slot)
  @order.position_of(group_of(slot)) * group_size + slot % group_size
}

// Returns the slot of the first array from `turn` on, and moves `turn` past it. The walk has got as
// far as the address `reached`.
pub fn Catalog.next_slot(
  self,
  edit turn: Size,
  reached: ProofOnly<Int>,
  top: ProofOnly<Int>,
) -> Size? {
  proved require @is_consistent(top) and @divides(turn, reached)
  claim if result is some(slot) {
    @holds(slot)
      and @can_look_up(slot)
      and @comes_next(reached, @entry(slot).address)
      and @divides(turn, @entry(slot).end())
  } else {
    @is_clear(reached, memory.max_capacity)
  }

  while @order.first_from(turn / group_size) is some((index, position)) {
    decreases @order.end() * group_size - turn

    proof holes_are_skipped(self, top, turn, position, reached)
    turn = max(turn, position * group_size)
    next = bit_sets.first_from(@groups[index].live, turn % group_size)
    proof empty_slots_are_skipped(self, top, turn, index, next, reached)
    turn = position * group_size + next
    if next < group_size {
      slot = index * group_size + next
      proof entry_comes_next(self, top, turn, slot, reached)
      turn += 1
      return slot
    }
  }

  proof walk_ends(self, top, turn, reached)
  none
}

// The walk has just passed the array in `slot`. If that starts a narrow group in which none has
// links, this moves `turn` and `reached` past them all.
pub fn Catalog.skip_group_without_links(
  self,
  slot: Size,
  edit turn: Size,
  edit reached: ProofOnly<Int>,
  top: ProofOnly<Int>,
) {
  proved require @is_consistent(top) and @holds(slot)
  proved require reached == @entry(slot).end() and @divides(turn, reached)
  claim old reached <= reached <= top and @divides(turn, reached)
  claim @has_no_links_in(old reached, reached)

  index = group_of(slot)
  proof entry_is_in_group(self, top, slot)
  proof group_is_listed(self, top, index)
  proof group_is_inside(self, top, index)
  group = @groups[index]
  :narrow(range) = group.contents else return
  if bit_sets.first_from(group.live, 0) != slot % group_size { return }
  limit = range.first + count_of(group.live)
  if @members[range.first..limit].any(member => member.link_count > 0) { return }

  proof group_divides(self, top, index)
  proof group_has_no_links(self, top, index)
  turn = (@order.position_of(index) + 1) * group_size
  reached = proof_only(group.end())
}

// The claims are written in terms of these definitions, which are never compiled.

// The arrays whose turns are before this one lie below the address, and the rest lie above it.
pub spec fn Catalog.divides(self, turn: Int, address: Int) -> Bool {
  opaque
  every slot: Size {
    if @holds(slot) { @is_on_its_side(slot, turn, address) }
  }
}

// A walk from `reached` meets no array before this address.
pub spec fn Catalog.comes_next(self, reached: Int, address: Int) -> Bool {
  reached <= address and @is_clear(reached, address)
}

// No array that starts in this range has links.
pub spec fn Catalog.has_no_links_in(self, start: Int, end: Int) -> Bool {
  every slot: Size {
    if @holds(slot) and start <= @entry(slot).address < end { @entry(slot).link_count == 0 }
  }
}
