// What makes a catalog consistent, and why its arrays then can't overlap.

part of catalog

pub spec fn Group.count(self) -> Int { count_below(@live, group_size) }

pub spec fn Group.room(self) -> Int {
  if @live != 0 and @contents is :small(members) { members.room } else { 0 }
}

pub spec fn Group.start(self) -> Int {
  match @contents {
    :large(object) => object.address
    :small(members) => members.address
    :wide(objects) => objects.first()?.address else 0
  }
}

pub spec fn Group.end(self) -> Int {
  match @contents {
    :large(object) => object.entry().end()
    :small(members) => members.address + members.extent
    :wide(objects) => if objects.last() is some(last) {
      max(@start(), last.entry().end())
    } else {
      0
    }
  }
}

// Any members that it has are in this range of `Catalog.members`.
pub spec fn Group.has_members_in(self, start: Int, end: Int) -> Bool {
  if @contents is :small(members) { start <= members.first and members.first + @count() <= end }
}

// The group's arrays, in order.
pub spec fn Group.entries(self, all: [Member]) -> [Entry] {
  match @contents {
    :large(object) => [object.entry()]
    :small(members) => members.entries(@count(), all)
    :wide(objects) => entries_of(objects)
  }
}

pub spec fn entries_of(objects: [Object]) -> [Entry] {
  opaque

  claim result.size == objects.size
  claim every n, entry in result { entry == objects[n].entry() }

  objects.map(object => object.entry())
}

pub spec fn Members.entries(self, count: Int, all: [Member]) -> [Entry] {
  opaque

  claim result.size == max(count, 0)
  claim every n, entry in result {
    @first + n >= all.size or entry == all[@first + n].entry(@address)
  }

  range_list(0, count)
    .map(n => if all.get(@first + n) is some(member) { member.entry(@address) } else { no_entry() })
}

// The arrays lie one after another between `start` and `end`.
pub spec fn are_laid_out(entries: [Entry], start: Int, end: Int) -> Bool {
  start <= end
    and (every entry in entries { entry.is_within(start, end) })
    and every j in 0..entries.size {
      every i in 0..j { entries[i].end() <= entries[j].address }
    }
}

// Where the first `count` arrays end.
pub spec fn end_of(entries: [Entry], count: Int, start: Int) -> Int {
  if 0 < count <= entries.size { entries[count - 1].end() } else { start }
}

pub spec fn have_no_gaps(entries: [Entry], start: Int, end: Int) -> Bool {
  opaque
  end == end_of(entries, entries.size, start)
    and every n, entry in entries { entry.address == end_of(entries, n, start) }
}

// The arrays from `first` up to `limit` have no gaps between them.
pub spec fn are_adjacent(entries: [Entry], first: Int, limit: Int) -> Bool {
  decreases limit - first

  limit <= first + 1
    or (2 <= limit <= entries.size
      and entries[limit - 1].address == entries[limit - 2].end()
      and are_adjacent(entries, first, limit - 1))
}

pub proof fn adjacent_have_no_gaps(entries: [Entry], first: Int, limit: Int) {
  require 0 <= first < limit <= entries.size
  decreases limit
  claim are_adjacent(entries, first, limit)
    == every n in first + 1..limit { entries[n].address == entries[n - 1].end() }

  if limit > first + 1 { adjacent_have_no_gaps(entries, first, limit - 1) }
}

pub spec fn are_small(entries: [Entry]) -> Bool {
  every entry in entries { entry.space() <= max_member_footprint }
}

// The first array starts at `start`, and the last ends at `end`.
pub spec fn reach_both_ends(entries: [Entry], start: Int, end: Int) -> Bool {
  entries.size > 0 and entries[0].address == start and entries[entries.size - 1].end() == end
}

pub spec fn Members.is_sound(self, entries: [Entry]) -> Bool {
  are_laid_out(entries, @address, @address + @extent)
    and reach_both_ends(entries, @address, @address + @extent)
    and are_small(entries)
    and (@is_padded or have_no_gaps(entries, @address, @address + @extent))
}

pub spec fn Group.is_sound(self, entries: [Entry]) -> Bool {
  opaque
  match @contents {
    :large(_) => @live == 1 and are_laid_out(entries, @start(), @end())
    :small(members) => members.is_sound(entries)
    :wide(objects) => objects.size == @count() and are_laid_out(entries, @start(), @end())
  }
}

pub spec fn has_no_repeats(indexes: [Size]) -> Bool {
  every j in 0..indexes.size {
    every i in 0..j { indexes[i] != indexes[j] }
  }
}

// A group is in `order` if it has any arrays, and otherwise in `vacant_groups` unless it's retired.
pub spec fn Catalog.lists_each_group_once(self) -> Bool {
  opaque
  lists_each_once(@groups, @order.indexes, @vacant_groups)
}

pub spec fn lists_each_once(groups: [Group], order: [Size], vacant: [Size]) -> Bool {
  has_no_repeats(order)
    and has_no_repeats(vacant)
    and (every index in order { index < groups.size and groups[index].live != 0 })
    and (every index in vacant { index < groups.size and groups[index].live == 0 })
    and every index, group in groups {
      if group.live != 0 { order.has(index) }
    }
}

// The first `count` groups in `order` lie one after another below `top`, and so do their members
// below `member_count`.
pub spec fn are_in_order(
  groups: [Group],
  order: [Size],
  count: Int,
  member_count: Int,
  top: Int,
) -> Bool {
  decreases count
  claim if result { member_count >= 0 and top >= 0 }

  if count <= 0 { return member_count >= 0 and top >= 0 }
  if count > order.size or order[count - 1] >= groups.size { return false }
  last = groups[order[count - 1]]
  earlier = last.members_before(member_count)
  last.end() <= top
    and last.has_members_in(earlier, member_count)
    and are_in_order(groups, order, count - 1, earlier, last.start())
}

// Where the first `count` groups in `order` end.
pub spec fn end_of_groups(groups: [Group], order: [Size], count: Int) -> Int {
  if order.get(count - 1) is some(index) and groups.get(index) is some(last) {
    last.end()
  } else {
    0
  }
}

pub spec fn Group.members_before(self, members_through: Int) -> Int {
  if @contents is :small(members) { members.first } else { members_through }
}

spec fn has_new_group(before: Catalog, after: Catalog, index: Size) -> Bool {
  (index == before.groups.size or (index < before.groups.size and before.groups[index].live == 0))
    and after.groups.size == max(before.groups.size, index + 1)
    and after.groups[index].live == 1
    and after.groups[index].serial == after.last_serial
    and after.last_serial == before.last_serial + 1
    and after.order.indexes == before.order.indexes + [index]
    and (index == before.groups.size or before.vacant_groups.has(index))
    and after.vacant_groups.is_prefix_of(before.vacant_groups)
    and every other, group in before.groups { other == index or after.groups[other] == group }
}

// They take the same part of memory, and the same members.
pub spec fn Group.is_placed_as(self, other: Group) -> Bool {
  @start() == other.start() and @end() == other.end() and match @contents {
    :large(_) => other.contents is :large(_)
    :small(members) =>
      other.contents is :small(others) and others.first == members.first and other.live == @live
    :wide(_) => other.contents is :wide(_)
  }
}

pub proof fn order_is_kept(
  groups: [Group],
  order: [Size],
  new_groups: [Group],
  new_order: [Size],
  count: Int,
  member_count: Int,
  top: Int,
) {
  require 0 <= count <= min(order.size, new_order.size), groups.size <= new_groups.size
  require are_in_order(groups, order, count, member_count, top)
  require every i in 0..count {
    new_order[i] == order[i]
      and order[i] < groups.size
      and new_groups[order[i]].is_placed_as(groups[order[i]])
  }

  decreases count
  claim are_in_order(new_groups, new_order, count, member_count, top)

  if count > 0 {
    last = groups[order[count - 1]]
    order_is_kept(
      groups,
      order,
      new_groups,
      new_order,
      count - 1,
      last.members_before(member_count),
      last.start(),
    )
  }
}

pub spec fn Group.is_before(self, later: Group) -> Bool {
  @end() <= later.start()
    and if later.contents is :small(members) { @has_members_in(0, members.first) }
}

pub proof fn order_is_transitive(
  groups: [Group],
  order: [Size],
  count: Int,
  member_count: Int,
  top: Int,
) {
  require 0 <= count <= order.size, are_in_order(groups, order, count, member_count, top)
  decreases count
  claim every i in 0..count {
    order[i] < groups.size
      and groups[order[i]].end() <= top
      and groups[order[i]].has_members_in(0, member_count)
  }

  claim every j in 0..count {
    every i in 0..j { groups[order[i]].is_before(groups[order[j]]) }
  }

  if count > 0 {
    last = groups[order[count - 1]]
    order_is_transitive(groups, order, count - 1, last.members_before(member_count), last.start())
  }
}

pub proof fn entries_are_kept(
  group: Group,
  before: [Member],
  after: [Member],
  start: Int,
  end: Int,
) {
  require group.has_members_in(start, end), 0 <= start, end <= min(before.size, after.size)
  require every m in start..end { after[m] == before[m] }
  claim group.entries(after) == group.entries(before)
}

pub proof fn group_is_inside(catalog: Catalog, top: Int, index: Int) {
  require catalog.is_consistent(top), 0 <= index < catalog.groups.size

  spec group = catalog.groups[index]

  require group.live != 0

  spec entries = group.entries(catalog.members)
  claim group.end() <= top <= memory.max_capacity and group.has_members_in(0, catalog.members.size)
  claim group.is_sound(entries) and entries.size == group.count()
  claim are_laid_out(entries, group.start(), group.end())
  claim reach_both_ends(entries, group.start(), group.end())

  order_is_transitive(
    catalog.groups, catalog.order.indexes, catalog.order.size, catalog.members.size, top,
  )
}

proof fn groups_are_apart(catalog: Catalog, top: Int, a: Int, b: Int) {
  spec groups = catalog.groups

  require catalog.is_consistent(top), 0 <= a < groups.size, 0 <= b < groups.size
  require groups[a].live != 0, groups[b].live != 0

  claim a == b or groups[a].is_before(groups[b]) or groups[b].is_before(groups[a])

  order_is_transitive(groups, catalog.order.indexes, catalog.order.size, catalog.members.size, top)
}

pub spec fn Catalog.can_look_up(self, slot: Int) -> Bool {
  @groups.get(slot / group_size) is some(group)
    and group.live != 0
    and group.has_members_in(0, @members.size)
    and count_below(group.live, slot % group_size) < group.entries(@members).size
    and @entry(slot).end() <= memory.max_capacity
}

pub proof fn entry_is_inside(catalog: Catalog, top: Int, slot: Int) {
  require catalog.is_consistent(top), catalog.holds(slot)
  claim catalog.can_look_up(slot) and catalog.entry(slot).is_within(0, top)
  claim 0 <= slot and not catalog.is_unused(slot, catalog.serial_of(slot))

  group_is_inside(catalog, top, slot / group_size)
  bit_sets.count_grows(catalog.groups[slot / group_size].live, slot % group_size, group_size)
}

proof fn entry_is_in_group(catalog: Catalog, top: Int, slot: Int) {
  require catalog.is_consistent(top), catalog.holds(slot)

  spec group = catalog.groups[slot / group_size]
  spec entries = group.entries(catalog.members)
  spec n = count_below(group.live, slot % group_size)
  claim group.live != 0 and n < entries.size and catalog.entry(slot) == entries[n]
  claim catalog.entry(slot).is_within(group.start(), group.end())

  entry_is_inside(catalog, top, slot)
}

// The slot of a group's array that has `n` others before it.
spec fn Catalog.slot_at(self, index: Int, n: Int) -> Int {
  opaque
  index * group_size + bit_sets.position_at(@groups.get(index)?.live else 0, n, group_size)
}

proof fn entry_has_slot(catalog: Catalog, top: Int, index: Int, n: Int) {
  require catalog.is_consistent(top), 0 <= index < catalog.groups.size

  spec group = catalog.groups[index]

  require group.live != 0, 0 <= n < group.count()

  spec slot = catalog.slot_at(index, n)
  claim catalog.holds(slot) and slot / group_size == index
  claim group.entries(catalog.members).get(n) == catalog.entry(slot)
}

// The slot of the last array, if there's any.
pub spec fn Catalog.last_slot(self) -> Int {
  opaque
  index = @order.indexes.last() else return 0
  @slot_at(index, (@groups.get(index)?.count() else 0) - 1)
}

pub proof fn last_entry_ends_at_top(catalog: Catalog, top: Int) {
  require catalog.is_consistent(top), top != 0
  claim catalog.holds(catalog.last_slot()) and catalog.entry(catalog.last_slot()).end() == top

  index = catalog.order.indexes[catalog.order.size - 1]
  group_is_inside(catalog, top, index)
}

pub proof fn entries_are_apart(catalog: Catalog, top: Int, a: Int, b: Int) {
  require catalog.is_consistent(top), catalog.holds(a), catalog.holds(b)
  claim a == b
    or catalog.entry(a).end() <= catalog.entry(b).address
    or catalog.entry(b).end() <= catalog.entry(a).address

  entry_is_inside(catalog, top, a)
  entry_is_inside(catalog, top, b)
  group_is_inside(catalog, top, a / group_size)
  group_is_inside(catalog, top, b / group_size)
  if a / group_size == b / group_size {
    ranks_differ(catalog, a, b)
  } else {
    groups_are_apart(catalog, top, a / group_size, b / group_size)
  }
}

pub proof fn entry_has_space(catalog: Catalog, top: Int, slot: Int) {
  require catalog.is_consistent(top), catalog.holds(slot)

  spec entry = catalog.entry(slot)
  claim catalog.space_at(entry.address) == entry.space()
  claim catalog.is_clear(entry.address + 1, entry.end())

  prove every other: Size {
    if catalog.holds(other) and other != slot {
      not entry.address <= catalog.entry(other).address < entry.end()
    }
  } by {
    entries_are_apart(catalog, top, slot, other)
  }
}

proof fn ranks_differ(catalog: Catalog, a: Int, b: Int) {
  require catalog.holds(a), catalog.holds(b), a / group_size == b / group_size

  spec live = catalog.groups[a / group_size].live
  claim a == b or count_below(live, a % group_size) != count_below(live, b % group_size)

  bit_sets.count_grows(live, min(a, b) % group_size, max(a, b) % group_size)
}

// Only the group at `index` has changed.
spec fn has_other_groups(before: Catalog, after: Catalog, index: Int) -> Bool {
  after.groups.size == max(before.groups.size, index + 1) and every other, group in before.groups {
    other == index
      or (after.groups[other] == group
        and (group.live == 0 or group.entries(after.members) == group.entries(before.members)))
  }
}

proof fn other_slots_are_kept(before: Catalog, after: Catalog, index: Int) {
  require has_other_groups(before, after, index), index <= before.groups.size
  claim every slot: Size {
    slot / group_size == index or is_same_slot(before, after, slot)
  }
}

proof fn more_members_keep_entries(catalog: Catalog, top: Int, members: [Member]) {
  require catalog.is_consistent(top), catalog.members.is_prefix_of(members)
  claim every index, group in catalog.groups {
    if group.live != 0 { group.entries(members) == group.entries(catalog.members) }
  } by {
    group_is_inside(catalog, top, index)
  }
}

proof fn new_group_fits(before: Catalog, after: Catalog, index: Size, added: Entry) {
  require before.is_consistent(added.address),
    added.end() <= memory.max_capacity,
    added.written == 0
  require has_new_group(before, after, index), after.lists_each_group_once()

  spec group = after.groups[index]

  require before.members.is_prefix_of(after.members)
  require match group.contents {
    :large(object) => object.entry() == added and after.members == before.members
    :small(members) => after.members.size == before.members.size + 1
      and members.first == before.members.size
      and after.members[members.first].entry(members.address) == added
      and members.address == added.address
      and members.extent == added.space()
      and members.extent <= max_member_footprint
      and not members.is_padded
      and members.room == group_size - 1
    :wide(_) => false
  }

  claim after.is_consistent(added.end()) and has_added(before, after, index * group_size, added)

  bit_sets.count_of_first(1, 1, group_size)
  prove group.is_sound([added])
  more_members_keep_entries(before, added.address, after.members)

  order_is_kept(
    before.groups, before.order.indexes, after.groups, after.order.indexes, before.order.size,
    before.members.size, added.address,
  )
}

proof fn new_member_fits(before: Catalog, after: Catalog, index: Size, added: Entry) {
  require before.is_consistent(added.address),
    added.end() <= memory.max_capacity,
    added.written == 0
  require added.space() <= max_member_footprint
  require before.order.indexes.last() == index,
    index < before.groups.size,
    index < after.groups.size
  require after.order == before.order, after.vacant_groups == before.vacant_groups
  require after.last_serial == before.last_serial

  spec was = before.groups[index]
  spec group = after.groups[index]
  spec count = group_size - was.room()

  require after.groups == before.groups.with_item_at(index, group), group.serial == was.serial
  require group.live == was.live | (u64(1) <<% count)
  require before.members.is_prefix_of(after.members), after.members.size == before.members.size + 1
  require was.contents is :small(earlier)
    and group.contents is :small(members)
    and members == Members { ..earlier, extent: members.extent }
    and group.end() == added.end()
    and after.members[before.members.size].entry(members.address) == added

  claim after.is_consistent(added.end())
  claim has_added(before, after, index * group_size + count, added)

  unfold before.is_consistent(added.address)

  bit_sets.count_of_first(was.live, count, group_size)
  bit_sets.count_of_first(group.live, count + 1, group_size)
  prove was.count() == count and group.count() == count + 1 and group.live != 0
  first = before.members.size - count
  entries = was.entries(before.members)
  prove group.entries(after.members) == entries + [added]
  prove group.is_sound(entries + [added]) by {
    unfold was.is_sound(entries)
    prove have_no_gaps(entries + [added], group.start(), group.end())
  }

  more_members_keep_entries(before, added.address, after.members)
  other_slots_are_kept(before, after, index)
  lists_are_kept(before, after)
  prove every i in 0..before.order.size - 1 {
    before.order.indexes[i] < before.groups.size and before.order.indexes[i] != index
  }

  order_is_kept(
    before.groups,
    before.order.indexes,
    after.groups,
    after.order.indexes,
    before.order.size - 1,
    first,
    was.start(),
  )
  prove every slot: Size {
    if slot / group_size == index and slot % group_size != count {
      is_same_slot(before, after, slot)
    }
  }
}

proof fn lists_are_kept(before: Catalog, after: Catalog) {
  require before.lists_each_group_once(), after.groups.size == before.groups.size
  require after.order == before.order, after.vacant_groups == before.vacant_groups
  require every index, group in after.groups {
    (group.live == 0) == (before.groups[index].live == 0)
  }

  claim after.lists_each_group_once()
}

proof fn writing_changes_one_entry(
  before: Catalog,
  after: Catalog,
  top: Int,
  slot: Size,
  written: ByteCount,
) {
  require before.is_consistent(top), before.holds(slot), written <= before.entry(slot).size

  spec index = slot / group_size

  require index < before.groups.size, index < after.groups.size

  spec was = before.groups[index]
  spec group = after.groups[index]
  spec n = count_below(was.live, slot % group_size)

  require after == Catalog { ..before, groups: after.groups, members: after.members }
  require after.groups == before.groups.with_item_at(index, group)
  require group.serial == was.serial, group.live == was.live
  require match was.contents {
    :large(object) =>
      group.contents == :large(Object { ..object, written }) and after.members == before.members
    :small(members) => group == was
      and before.members.get(members.first + n) is some(member)
      and written <= member.size
      and after.members == before.members.with_item_at(members.first + n, Member {
        ..member,
        written: u16(written),
      })
    :wide(objects) => objects.get(n) is some(object)
      and group.contents is :wide(changed)
      and changed == objects.with_item_at(n, Object { ..object, written })
      and after.members == before.members
  }

  claim after.is_consistent(top)
  claim has_written(before, after, slot, written)

  entry_is_inside(before, top, slot)
  group_is_inside(before, top, index)
  entries = was.entries(before.members)
  prove before.entry(slot) == entries[n]
  changed = entries.with_item_at(n, Entry { ..entries[n], written })
  prove group.entries(after.members) == changed
  prove group.is_sound(changed) by { prove are_laid_out(changed, was.start(), was.end()) }

  prove every i, other in before.groups {
    if i != index and other.live != 0 {
      other.entries(after.members) == other.entries(before.members)
    }
  } by {
    groups_are_apart(before, top, i, index)
  }

  other_slots_are_kept(before, after, index)
  prove after.is_consistent(top) by {
    lists_are_kept(before, after)

    order_is_kept(
      before.groups, before.order.indexes, after.groups, after.order.indexes, before.order.size,
      before.members.size, top,
    )
  }

  prove every other: Size {
    if other / group_size == index and other != slot { is_same_slot(before, after, other) }
  } by {
    if before.holds(other) { ranks_differ(before, slot, other) }
  }
}
