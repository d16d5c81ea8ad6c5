// Why the catalog stays consistent when an array is taken out, or unused members are dropped.

part of catalog

// Only the group at `index` has changed, and which lists it's in. It wasn't small, and is now wide.
spec fn has_shrunk_one_group(before: Catalog, after: Catalog, index: Int) -> Bool {
  0 <= index < before.groups.size
    and after.groups.size == before.groups.size
    and after.members == before.members
    and after.last_serial == before.last_serial
    and after.groups[index].serial == before.groups[index].serial
    and before.groups[index].contents is not :small(_)
    and after.groups[index].contents is :wide(_)
    and every other, group in after.groups { other == index or group == before.groups[other] }
}

proof fn shrunk_group_fits(before: Catalog, after: Catalog, top: Int, index: Int) {
  require before.is_consistent(top), has_shrunk_one_group(before, after, index)
  require after.lists_each_group_once(), after.top() <= top
  require are_in_order(
    after.groups,
    after.order.indexes,
    after.order.size,
    after.members.size,
    after.top(),
  )
  require before.order.indexes.last() == index
    or after.order.indexes.last() == before.order.indexes.last()

  spec group = after.groups[index]

  require group.live == 0 or group.is_sound(group.entries(after.members))

  claim after.is_consistent(after.top())

  prove after.top() % word_size == 0 by {
    if after.order.indexes.last() is some(last) {
      if last != index { group_is_inside(before, top, last) }
    }
  }
}

// Groups that lie one after another are in order, up to the end of the last.
proof fn pairs_end_at_top(catalog: Catalog, top: Int) {
  spec (groups, order) = (catalog.groups, catalog.order.indexes)

  require 0 <= top,
    every i in 0..order.size {
      order[i] < groups.size
        and groups[order[i]].end() <= top
        and groups[order[i]].has_members_in(0, catalog.members.size)
    }

  require every j in 0..order.size {
    every i in 0..j { groups[order[i]].is_before(groups[order[j]]) }
  }

  claim catalog.top() <= top
  claim are_in_order(groups, order, order.size, catalog.members.size, catalog.top())

  pairs_give_order(groups, order, order.size, catalog.members.size, top)
}

proof fn shorter_order_is_listed(before: Catalog, after: Catalog, index: Size, position: Int) {
  require before.lists_each_group_once(), has_shrunk_one_group(before, after, index)
  require before.order.indexes.get(position) == index, after.groups[index].live == 0
  require has_left_out(before.order.indexes, after.order.indexes, position)
  require after.vacant_groups == before.vacant_groups
    or after.vacant_groups == before.vacant_groups + [index]

  claim after.lists_each_group_once() and not before.vacant_groups.has(index)
  claim every other in after.order.indexes { other != index }
}

spec fn has_left_out(before: [Size], after: [Size], position: Int) -> Bool {
  after.size == before.size - 1 and every i, index in after {
    index == before[if i < position { i } else { i + 1 }]
  }
}

proof fn emptied_group_fits(
  before: Catalog,
  after: Catalog,
  top: Int,
  slot: Size,
  position: Int,
  retires: Bool,
) {
  spec index = slot / group_size

  require before.is_consistent(top), has_shrunk_one_group(before, after, index)
  require before.groups[index].live == bit_of(slot), after.groups[index].live == 0
  require before.order.indexes.get(position) == index,
    has_left_out(before.order.indexes, after.order.indexes, position)
  require after.vacant_groups
    == if retires { before.vacant_groups } else { before.vacant_groups + [index] }

  claim after.is_consistent(after.top()) and after.top() <= top
  claim has_removed(before, after, slot, retires)

  shorter_order_is_listed(before, after, index, position)
  prove after.is_consistent(after.top()) and after.top() <= top by {
    order_is_transitive(
      before.groups, before.order.indexes, before.order.size, before.members.size, top,
    )
    pairs_end_at_top(after, top)
    shrunk_group_fits(before, after, top, index)
  }

  prove every other: Size {
    if other / group_size == index {
      not after.holds(other) and before.holds(other) == (other == slot)
    }
  }
}

proof fn rest_are_laid_out(entries: [Entry], rest: [Entry], n: Int, start: Int, end: Int) {
  require are_laid_out(entries, start, end), 0 <= n < entries.size, rest.size == entries.size - 1
  require rest.size > 0,
    every i, entry in rest {
      entry == entries[if i < n { i } else { i + 1 }]
    }

  claim are_laid_out(rest, rest[0].address, rest[rest.size - 1].end())
  claim start <= rest[0].address and rest[rest.size - 1].end() <= end
}

proof fn smaller_group_fits(before: Catalog, after: Catalog, top: Int, slot: Size) {
  spec index = slot / group_size

  require before.is_consistent(top), before.holds(slot), has_shrunk_one_group(before, after, index)
  require after.order == before.order, after.vacant_groups == before.vacant_groups

  spec (was, group) = (before.groups[index], after.groups[index])
  spec n = count_below(was.live, slot % group_size)

  require was.live != bit_of(slot), group.live == was.live & ~bit_of(slot)
  require was.contents is :wide(objects)
    and group.contents is :wide(rest)
    and rest.size == objects.size - 1
    and every i, object in rest {
      object == objects[if i < n { i } else { i + 1 }]
    }

  claim after.is_consistent(after.top()) and after.top() <= top
  claim has_removed(before, after, slot, true)

  group_is_inside(before, top, index)
  bit_sets.count_without(was.live, group.live, slot % group_size, group_size)
  prove group.live != 0
  prove group.count() > 0

  (entries, left) = (was.entries(before.members), group.entries(after.members))
  rest_are_laid_out(entries, left, n, was.start(), was.end())
  prove group.is_sound(left) and was.start() <= group.start() and group.end() <= was.end()
  lists_are_kept(before, after)
  prove after.is_consistent(after.top()) and after.top() <= top by {
    order_is_transitive(
      before.groups, before.order.indexes, before.order.size, before.members.size, top,
    )
    pairs_end_at_top(after, top)
    shrunk_group_fits(before, after, top, index)
  }

  other_slots_are_kept(before, after, index)
  prove after.is_dead(slot)
  prove every other: Size {
    if other / group_size == index and other != slot { is_same_slot(before, after, other) }
  } by {
    bit_sets.count_grows(was.live, min(slot, other) % group_size, max(slot, other) % group_size)
  }
}
