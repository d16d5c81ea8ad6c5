// Why the catalog stays consistent when a group becomes wide, grows or moves up.

part of catalog

// Only the contents of the group at `index` have changed, and whether arrays may still join it.
spec fn has_changed_one_group(before: Catalog, after: Catalog, index: Int) -> Bool {
  0 <= index < before.groups.size
    and after.groups.size == before.groups.size
    and after == Catalog { ..before, groups: after.groups }
    and after.groups[index].serial == before.groups[index].serial
    and after.groups[index].live == before.groups[index].live
    and every other, group in after.groups { other == index or group == before.groups[other] }
}

// The same, but that members which no group has may have been dropped.
spec fn has_kept_other_groups(before: Catalog, after: Catalog, index: Int) -> Bool {
  has_changed_one_group(before, Catalog { ..after, members: before.members }, index)
}

proof fn handles_are_kept(before: Catalog, after: Catalog, index: Int) {
  require has_changed_one_group(before, after, index)
  require if before.groups[index].contents is :wide(_) { after.groups[index].contents is :wide(_) }
  claim has_same_handles(before, after)
  claim every slot: Size {
    slot / group_size == index or is_same_slot(before, after, slot)
  }
}

proof fn clear_is_kept(before: Catalog, after: Catalog, start: Int, end: Int) {
  require before.is_clear(start, end), every slot: Size { is_same_slot(before, after, slot) }
  claim after.is_clear(start, end)
}

pub proof fn clear_has_no_entry(catalog: Catalog, start: Int, end: Int, slot: Int) {
  require catalog.is_clear(start, end), catalog.holds(slot)
  claim not start <= catalog.entry(slot).address < end
}

// The converse of `order_is_transitive`.
proof fn pairs_give_order(groups: [Group], order: [Size], count: Int, member_count: Int, top: Int) {
  require 0 <= count <= order.size, 0 <= member_count, 0 <= top
  require every i in 0..count {
    order[i] < groups.size
      and groups[order[i]].end() <= top
      and groups[order[i]].has_members_in(0, member_count)
  }

  require every j in 0..count {
    every i in 0..j { groups[order[i]].is_before(groups[order[j]]) }
  }

  decreases count
  claim are_in_order(groups, order, count, member_count, top)

  if count > 0 {
    last = groups[order[count - 1]]
    pairs_give_order(groups, order, count - 1, last.members_before(member_count), last.start())
  }
}

proof fn position_is_used(catalog: Catalog, top: Int, i: Int) {
  require catalog.is_consistent(top), 0 <= i < catalog.order.size
  claim catalog.order.indexes[i] < catalog.groups.size

  spec group = catalog.groups[catalog.order.indexes[i]]
  claim group.live != 0 and group.has_members_in(0, catalog.members.size)
  claim 0 <= group.start() < group.end() <= top

  group_is_inside(catalog, top, catalog.order.indexes[i])
}

proof fn positions_are_in_order(catalog: Catalog, top: Int, i: Int, j: Int) {
  require catalog.is_consistent(top), 0 <= i < j < catalog.order.size

  spec order = catalog.order.indexes
  claim order[i] != order[j] and max(order[i], order[j]) < catalog.groups.size
  claim catalog.groups[order[i]].is_before(catalog.groups[order[j]])

  order_is_transitive(catalog.groups, order, order.size, catalog.members.size, top)
}

// The group starts no lower, and doesn't reach the next. If it's still small, it has only moved.
spec fn keeps_its_place(before: Catalog, after: Catalog, index: Int) -> Bool {
  if not has_changed_one_group(before, after, index) { return false }
  (was, group) = (before.groups[index], after.groups[index])
  was.live != 0
    and was.start() <= group.start() <= group.end()
    and before.is_clear(was.end(), group.end())
    and if group.contents is :small(members) {
      was.contents is :small(earlier) and members == Members { ..earlier, address: members.address }
    }
}

proof fn changed_pair_is_in_order(
  before: Catalog,
  after: Catalog,
  top: Int,
  index: Int,
  i: Int,
  j: Int,
) {
  require before.is_consistent(top), keeps_its_place(before, after, index)
  require 0 <= i < j < before.order.size

  spec order = before.order.indexes
  claim order[i] != order[j] and max(order[i], order[j]) < after.groups.size
  claim after.groups[order[i]].is_before(after.groups[order[j]])

  positions_are_in_order(before, top, i, j)
  if order[i] == index {
    position_is_used(before, top, j)
    prove after.groups[index].end() <= before.groups[order[j]].start() by {
      entry_has_slot(before, top, order[j], 0)
    }
  }
}

proof fn changed_group_is_in_order(before: Catalog, after: Catalog, top: Int, index: Int) {
  require before.is_consistent(top), keeps_its_place(before, after, index)

  spec groups = after.groups
  spec order = before.order.indexes
  spec new_top = top_after(top, before.groups[index].end(), groups[index].end())
  claim end_of_groups(groups, order, order.size) == new_top and groups[index].end() <= new_top
  claim are_in_order(groups, order, order.size, before.members.size, new_top)

  (own, last) = (order.find(index) else never, order.size - 1)
  position_is_used(before, top, last)
  prove groups[order[last]].end() == new_top by {
    if own < last { positions_are_in_order(before, top, own, last) }
  }

  prove every i in 0..order.size {
    order[i] < groups.size
      and groups[order[i]].end() <= new_top
      and groups[order[i]].has_members_in(0, before.members.size)
  } by {
    position_is_used(before, top, i)
    if i < last { changed_pair_is_in_order(before, after, top, index, i, last) }
  }

  prove every j in 0..order.size {
    every i in 0..j { groups[order[i]].is_before(groups[order[j]]) }
  } by {
    changed_pair_is_in_order(before, after, top, index, i, j)
  }

  pairs_give_order(groups, order, order.size, before.members.size, new_top)
}

proof fn changed_group_fits(before: Catalog, after: Catalog, top: Int, index: Int) {
  require before.is_consistent(top), keeps_its_place(before, after, index)

  spec group = after.groups[index]

  require group.is_sound(group.entries(after.members)), group.end() <= memory.max_capacity

  spec new_top = top_after(top, before.groups[index].end(), group.end())
  claim after.is_consistent(new_top) and group.end() <= new_top

  changed_group_is_in_order(before, after, top, index)
  lists_are_kept(before, after)
  prove group.start() % word_size == 0 and group.end() % word_size == 0
  unfold before.is_consistent(top)
}

proof fn new_object_fits(before: Catalog, after: Catalog, top: Int, slot: Size, object: Object) {
  spec index = slot / group_size
  spec now = object.entry()

  require before.is_consistent(top), before.can_set(slot, now)
  require has_changed_one_group(before, after, index)

  spec was = before.groups[index]
  spec group = after.groups[index]
  spec n = count_below(was.live, slot % group_size)

  require match was.contents {
    :large(_) => group.contents == :large(object)
    :small(_) => false
    :wide(objects) => n < objects.size
      and group.contents is :wide(changed)
      and changed == objects.with_item_at(n, object)
  }

  claim after.is_consistent(top_after(top, before.entry(slot).end(), now.end()))
  claim has_set(before, after, slot, now)

  entry_is_in_group(before, top, slot)
  group_is_inside(before, top, index)
  entries = was.entries(before.members)
  prove every later in n + 1..entries.size { now.end() <= entries[later].address } by {
    entry_has_slot(before, top, index, later)
  }

  new_entries = group.entries(after.members)
  prove new_entries == entries.with_item_at(n, now)
  entry_stays_in_order(entries, was.start(), was.end(), n, now, group.start(), group.end())
  changed_group_fits(before, after, top, index)

  handles_are_kept(before, after, index)
  prove every other: Size {
    if before.holds(other) and other / group_size == index {
      after.entry(other) == if other == slot { now } else { before.entry(other) }
    }
  } by {
    ranks_differ(before, slot, other)
  }
}

proof fn entry_stays_in_order(
  entries: [Entry],
  start: Int,
  end: Int,
  n: Int,
  now: Entry,
  new_start: Int,
  new_end: Int,
) {
  require are_laid_out(entries, start, end), reach_both_ends(entries, start, end)
  require 0 <= n < entries.size, now.is_within(entries[n].address, now.end())
  require every later in n + 1..entries.size { now.end() <= entries[later].address }
  require reach_both_ends(entries.with_item_at(n, now), new_start, new_end)
  claim are_laid_out(entries.with_item_at(n, now), new_start, new_end)
  claim start <= new_start and new_end == top_after(end, entries[n].end(), now.end())
}
