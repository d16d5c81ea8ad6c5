// Why the catalog stays consistent when one group becomes wide, or its arrays change or move up.

part of catalog

spec fn has_same_lists(before: Catalog, after: Catalog) -> Bool {
  after.groups.size == before.groups.size
    and identical(after.order, before.order)
    and after.vacant_groups == before.vacant_groups
    and after.retired_groups == before.retired_groups
    and after.last_serial == before.last_serial
}

// Only the group at `index` has changed, and perhaps the members.
spec fn has_changed_one_group(before: Catalog, after: Catalog, index: Int) -> Bool {
  0 <= index < before.groups.size
    and has_same_lists(before, after)
    and after.groups[index].serial == before.groups[index].serial
    and every other, group in after.groups { other == index or group == before.groups[other] }
}

spec fn other_groups_have_same_bounds(before: Catalog, after: Catalog, index: Int) -> Bool {
  after.groups.size == before.groups.size and every other, group in after.groups {
    other == index or group.has_same_bounds(before.groups[other])
  }
}

proof fn serials_are_kept(before: Catalog, after: Catalog, index: Int) {
  require has_changed_one_group(before, after, index)

  spec (was, group) = (before.groups[index], after.groups[index])

  require group.room() <= was.room(), bit_sets.is_subset(group.live, was.live)

  claim reopens_nothing(before, after) and keeps_dead_slots(before, after)
  claim every slot: Size {
    after.serial_of(slot) == before.serial_of(slot)
      and if after.is_open(slot) { before.is_open(slot) }
  }

  claim if group.live == was.live { has_same_handles(before, after) }
}

proof fn clear_is_kept(before: Catalog, after: Catalog, start: Int, end: Int) {
  require before.is_clear(start, end), every slot: Size { is_same_slot(before, after, slot) }
  claim after.is_clear(start, end)
}

pub proof fn clear_has_no_entry(catalog: Catalog, start: Int, end: Int, slot: Int) {
  require catalog.is_clear(start, end), catalog.holds(slot)
  claim not start <= catalog.entry(slot).address < end
}

proof fn clear_has_no_group(catalog: Catalog, top: Int, start: Int, end: Int, index: Int) {
  require catalog.is_consistent(top), catalog.is_clear(start, end), catalog.is_used(index)
  claim not start <= catalog.groups[index].start() < end

  entry_has_slot(catalog, top, index, 0)
}

// The group has no more members and no more room than it had, and has changed no other members.
spec fn keeps_to_its_members(was: Group, had: [Member], group: Group, all: [Member]) -> Bool {
  group.room() <= was.room()
    and if group.contents is :narrow(range) {
      was.contents is :narrow(earlier)
        and range.first == earlier.first
        and group.count() <= was.count()
        and is_same_outside(had, all, earlier.first, was.count())
    } else {
      all == had
    }
}

// The group starts no lower, and doesn't reach the next.
spec fn keeps_its_place(before: Catalog, after: Catalog, index: Int) -> Bool {
  if not has_changed_one_group(before, after, index) { return false }
  (was, group) = (before.groups[index], after.groups[index])
  was.live != 0
    and group.live != 0
    and was.start() <= group.start()
    and before.is_clear(was.end(), group.end())
    and keeps_to_its_members(was, before.members, group, after.members)
}

proof fn other_group_is_kept(before: Catalog, after: Catalog, top: Int, index: Int, other: Int) {
  require before.is_consistent(top), keeps_its_place(before, after, index)
  require before.is_used(other), other != index

  spec group = before.groups[other]
  claim after.has_in_order(index, other) and after.has_in_order(other, index)
  claim group.entries(after.members) == group.entries(before.members)

  groups_are_apart(before, top, index, other)
  clear_has_no_group(before, top, before.groups[index].end(), after.groups[index].end(), other)
}

proof fn changed_group_fits(before: Catalog, after: Catalog, top: Int, index: Int) {
  require before.is_consistent(top), keeps_its_place(before, after, index)

  spec group = after.groups[index]

  require group.is_sound(group.entries(after.members)), group.end() <= memory.max_capacity

  spec new_top = top_after(top, before.groups[index].end(), group.end())
  claim after.is_consistent(new_top)
  claim every slot: Size {
    slot / group_size == index or is_same_slot(before, after, slot)
  }

  consistent_is_sorted(before, top)
  prove every other, each in before.groups {
    if other != index and each.live != 0 {
      each.entries(after.members) == each.entries(before.members)
    }
  } by {
    other_group_is_kept(before, after, top, index, other)
  }

  prove every a in 0..after.groups.size {
    every b in 0..after.groups.size { after.has_in_order(a, b) }
  } by {
    if a != b and before.is_used(a) and before.is_used(b) { groups_are_apart(before, top, a, b) }
  }

  lists_are_kept(before, after)
  sorted_is_consistent(after)
  prove after.top() == new_top by {
    last = before.order.last() else never
    group_is_listed(before, top, last)
    groups_are_apart(before, top, index, last)
  }
}

proof fn object_has_room(catalog: Catalog, top: Int, slot: Size, now: Entry) {
  require catalog.is_consistent(top), catalog.can_set(slot, now)

  spec group = catalog.groups[slot / group_size]
  spec entries = group.entries(catalog.members)
  spec n = count_below(group.live, slot % group_size)
  claim catalog.has_sound_group(slot / group_size)
    and n < entries.size
    and entries.size == group.count()
  claim are_laid_out(entries.with_item_at(n, now), group.start(), memory.max_capacity)

  entry_is_in_group(catalog, top, slot)
  group_is_inside(catalog, top, slot / group_size)
  prove every later in n + 1..entries.size { now.end() <= entries[later].address } by {
    entry_has_slot(catalog, top, slot / group_size, later)
  }
}

proof fn new_object_fits(before: Catalog, after: Catalog, top: Int, slot: Size, object: Object) {
  spec index = slot / group_size
  spec now = object.entry()

  require before.is_consistent(top), before.can_set(slot, now)
  require has_changed_one_group(before, after, index)

  spec (was, group) = (before.groups[index], after.groups[index])
  spec entries = was.entries(before.members)
  spec n = count_below(was.live, slot % group_size)

  require group.live == was.live, n < entries.size
  require keeps_to_its_members(was, before.members, group, after.members)
  require match was.contents {
    :single(_) => group.contents == :single(object)
    :narrow(earlier) => group.contents is :narrow(range)
      and range.is_refitted(earlier, after.members, entries.with_item_at(n, now))
    :wide(objects) =>
      group.contents is :wide(changed) and changed == objects.with_item_at(n, object)
  }

  claim after.is_consistent(top_after(top, before.entry(slot).end(), now.end()))
  claim has_set(before, after, slot, now)

  entry_is_in_group(before, top, slot)
  group_is_inside(before, top, index)
  object_has_room(before, top, slot, now)

  changed = entries.with_item_at(n, now)
  prove group.entries(after.members) == changed

  entry_stays_in_order(entries, was.start(), was.end(), n, now, group.start(), group.end())
  changed_group_fits(before, after, top, index)

  serials_are_kept(before, after, index)
  prove every other: Size {
    if before.holds(other) and other / group_size == index {
      after.entry(other) == if other == slot { now } else { before.entry(other) }
    }
  } by {
    ranks_differ(before, slot, other)
  }
}

proof fn entry_stays_in_order(
  entries: [Entry],
  start: Int,
  end: Int,
  n: Int,
  now: Entry,
  new_start: Int,
  new_end: Int,
) {
  require are_laid_out(entries, start, end), reach_both_ends(entries, start, end)
  require 0 <= n < entries.size, now.is_within(entries[n].address, now.end())
  require every later in n + 1..entries.size { now.end() <= entries[later].address }
  require reach_both_ends(entries.with_item_at(n, now), new_start, new_end)
  claim are_laid_out(entries.with_item_at(n, now), new_start, new_end)
  claim start <= new_start and new_end == top_after(end, entries[n].end(), now.end())
}
