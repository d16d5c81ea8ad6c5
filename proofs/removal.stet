// Why the catalog stays consistent when an array is taken out.

part of catalog

spec fn has_emptied_group(before: Catalog, after: Catalog, index: Size, retires: Bool) -> Bool {
  before.is_used(index)
    and after.groups.size == before.groups.size
    and after.members == before.members
    and after.last_serial == before.last_serial
    and after.groups[index].serial == before.groups[index].serial
    and after.groups[index].live == 0
    and (every other, group in after.groups { other == index or group == before.groups[other] })
    and after.order.has_lost(before.order, index)
    and if retires {
      after.vacant_groups == before.vacant_groups
        and after.retired_groups == before.retired_groups + [index]
    } else {
      after.vacant_groups == before.vacant_groups + [index]
        and after.retired_groups == before.retired_groups
    }
}

proof fn shorter_order_is_listed(before: Catalog, after: Catalog, index: Size, retires: Bool) {
  require before.lists_each_group_once(), has_emptied_group(before, after, index, retires)
  claim after.lists_each_group_once() and not before.vacant_groups.has(index)
}

proof fn emptied_group_fits(before: Catalog, after: Catalog, top: Int, slot: Size, retires: Bool) {
  spec index = slot / group_size

  require before.is_consistent(top), has_emptied_group(before, after, index, retires)
  require before.groups[index].live == mask_of(slot)

  claim after.is_consistent(after.top()) and after.top() <= top
  claim has_removed(before, after, slot, retires)

  shorter_order_is_listed(before, after, index, retires)
  prove after.is_consistent(after.top()) by {
    consistent_is_sorted(before, top)
    sorted_is_consistent(after)
  }

  prove after.top() <= top

  prove every other: Size {
    if other / group_size == index {
      not after.holds(other) and before.holds(other) == (other == slot)
    }
  }
}

spec fn all_but(entries: [Entry], n: Int) -> [Entry] {
  opaque

  claim if 0 <= n < entries.size {
    result.size == entries.size - 1 and every i, entry in result {
      entry == entries[if i < n { i } else { i + 1 }]
    }
  }

  if 0 <= n < entries.size { entries[..n] + entries[n + 1..] } else { entries }
}

proof fn rest_are_laid_out(entries: [Entry], n: Int, start: Int, end: Int) {
  require are_laid_out(entries, start, end), 0 <= n < entries.size, entries.size > 1

  spec rest = all_but(entries, n)
  claim are_laid_out(rest, rest[0].address, rest[rest.size - 1].end())
  claim start <= rest[0].address and rest[rest.size - 1].end() <= end
}

// The group has lost just the array at `bit`, and changed no other group's members.
spec fn has_shrunk(was: Group, had: [Member], group: Group, all: [Member], bit: BitIndex) -> Bool {
  entries = all_but(was.entries(had), count_below(was.live, bit))
  group.serial == was.serial
    and group.live == was.live & ~mask_of(bit)
    and group.live != 0
    and group.entries(all) == entries
    and group.is_sound(entries)
    and was.start() <= group.start()
    and group.end() <= was.end()
    and keeps_to_its_members(was, had, group, all)
}

proof fn smaller_group_fits(before: Catalog, after: Catalog, top: Int, slot: Size) {
  spec index = slot / group_size

  require before.is_consistent(top), before.holds(slot), has_changed_one_group(before, after, index)

  spec (was, group) = (before.groups[index], after.groups[index])

  require has_shrunk(was, before.members, group, after.members, slot % group_size)

  claim after.is_consistent(after.top()) and after.top() <= top
  claim has_removed(before, after, slot, true)

  group_is_inside(before, top, index)
  changed_group_fits(before, after, top, index)
  serials_are_kept(before, after, index)
  bit_sets.count_without(was.live, group.live, slot % group_size, group_size)
  prove every other: Size {
    if other / group_size == index and other != slot { is_same_slot(before, after, other) }
  } by {
    bit_sets.count_grows(was.live, min(slot, other) % group_size, max(slot, other) % group_size)
  }
}
