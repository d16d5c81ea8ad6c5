// What makes a catalog consistent, and why its arrays then can't overlap.

part of catalog

pub spec fn Group.count(self) -> Int { count_below(@live, group_size) }

pub spec fn Group.room(self) -> Int {
  if @live != 0 and @contents is :narrow(range) { range.room } else { 0 }
}

pub spec fn Group.start(self) -> Int {
  match @contents {
    :single(object) => object.address
    :narrow(range) => range.address
    :wide(objects) => objects.first()?.address else 0
  }
}

pub spec fn Group.end(self) -> Int {
  match @contents {
    :single(object) => object.entry().end()
    :narrow(range) => range.address + range.extent
    :wide(objects) => if objects.last() is some(last) {
      max(@start(), last.entry().end())
    } else {
      0
    }
  }
}

// Any members that it has are in this range of `Catalog.members`.
pub spec fn Group.has_members_in(self, start: Int, end: Int) -> Bool {
  if @contents is :narrow(range) { start <= range.first and range.first + @count() <= end }
}

// The group's arrays, in order.
pub spec fn Group.entries(self, all: [Member]) -> [Entry] {
  match @contents {
    :single(object) => [object.entry()]
    :narrow(range) => range.entries(@count(), all)
    :wide(objects) => entries_of(objects)
  }
}

pub spec fn entries_of(objects: [Object]) -> [Entry] {
  opaque

  claim result.size == objects.size
  claim every n, entry in result { entry == objects[n].entry() }

  objects.map(object => object.entry())
}

pub spec fn MemberRange.entries(self, count: Int, all: [Member]) -> [Entry] {
  opaque

  claim result.size == max(count, 0)
  claim every n, entry in result {
    @first + n >= all.size or entry == all[@first + n].entry(@address)
  }

  range_list(0, count)
    .map(n => if all.get(@first + n) is some(member) { member.entry(@address) } else { no_entry() })
}

// The arrays lie one after another between `start` and `end`.
pub spec fn are_laid_out(entries: [Entry], start: Int, end: Int) -> Bool {
  start <= end
    and (every entry in entries { entry.is_within(start, end) })
    and every j in 0..entries.size {
      every i in 0..j { entries[i].end() <= entries[j].address }
    }
}

// Where the first `count` arrays end.
pub spec fn end_of(entries: [Entry], count: Int, start: Int) -> Int {
  if 0 < count <= entries.size { entries[count - 1].end() } else { start }
}

// The arrays from `first` up to `limit` have no gaps between them.
pub spec fn are_adjacent(entries: [Entry], first: Int, limit: Int) -> Bool {
  opaque
  0 <= first
    and limit <= entries.size
    and every n in first + 1..limit { entries[n].address == entries[n - 1].end() }
}

pub spec fn are_small(entries: [Entry]) -> Bool {
  every entry in entries { entry.space() <= max_member_footprint }
}

// The first array starts at `start`, and the last ends at `end`.
pub spec fn reach_both_ends(entries: [Entry], start: Int, end: Int) -> Bool {
  entries.size > 0 and entries[0].address == start and entries[entries.size - 1].end() == end
}

pub spec fn MemberRange.is_sound(self, entries: [Entry]) -> Bool {
  are_laid_out(entries, @address, @address + @extent)
    and reach_both_ends(entries, @address, @address + @extent)
    and are_small(entries)
    and (@has_gaps or are_adjacent(entries, 0, entries.size))
}

pub spec fn Group.is_sound(self, entries: [Entry]) -> Bool {
  opaque
  match @contents {
    :single(_) => @live == 1 and are_laid_out(entries, @start(), @end())
    :narrow(range) => range.is_sound(entries)
      and every k in group_size - range.room..group_size { not has_bit(@live, k) }
    :wide(objects) => objects.size == @count() and are_laid_out(entries, @start(), @end())
  }
}

pub spec fn has_no_repeats(indexes: [Size]) -> Bool {
  every j in 0..indexes.size {
    every i in 0..j { indexes[i] != indexes[j] }
  }
}

// A group is in `order` if it has any arrays, and otherwise at most once in the other two lists.
pub spec fn Catalog.lists_each_group_once(self) -> Bool {
  opaque
  lists_each_once(@groups, @order.indexes, @vacant_groups, @retired_groups)
}

pub spec fn lists_each_once(
  groups: [Group],
  order: [Size],
  vacant: [Size],
  retired: [Size],
) -> Bool {
  has_no_repeats(order)
    and has_no_repeats(vacant)
    and has_no_repeats(retired)
    and (every index in retired {
      index < groups.size and groups[index].live == 0 and not vacant.has(index)
    })
    and (every index in order { index < groups.size and groups[index].live != 0 })
    and (every index in vacant { index < groups.size and groups[index].live == 0 })
    and every index, group in groups {
      if group.live != 0 { order.has(index) }
    }
}

// The first `count` groups in `order` lie one after another below `top`, and so do their members
// below `member_count`.
pub spec fn are_in_order(
  groups: [Group],
  order: [Size],
  count: Int,
  member_count: Int,
  top: Int,
) -> Bool {
  decreases count
  claim if result { member_count >= 0 and top >= 0 }

  if count <= 0 { return member_count >= 0 and top >= 0 }
  if count > order.size or order[count - 1] >= groups.size { return false }
  last = groups[order[count - 1]]
  earlier = last.members_before(member_count)
  last.end() <= top
    and last.has_members_in(earlier, member_count)
    and are_in_order(groups, order, count - 1, earlier, last.start())
}

// Where the first `count` groups in `order` end.
pub spec fn end_of_groups(groups: [Group], order: [Size], count: Int) -> Int {
  if order.get(count - 1) is some(index) and groups.get(index) is some(last) {
    last.end()
  } else {
    0
  }
}

pub spec fn Group.members_before(self, members_through: Int) -> Int {
  if @contents is :narrow(range) { range.first } else { members_through }
}

spec fn has_new_group(before: Catalog, after: Catalog, index: Size) -> Bool {
  (index == before.groups.size or (index < before.groups.size and before.groups[index].live == 0))
    and after.groups.size == max(before.groups.size, index + 1)
    and after.groups[index].live == 1
    and after.groups[index].serial == after.last_serial
    and after.last_serial == before.last_serial + 1
    and after.order.indexes == before.order.indexes + [index]
    and (index == before.groups.size or before.vacant_groups.has(index))
    and after.vacant_groups.is_prefix_of(before.vacant_groups)
    and every other, group in before.groups { other == index or after.groups[other] == group }
}

// They have the same slots in use, and start and end at the same addresses.
pub spec fn Group.has_same_bounds(self, other: Group) -> Bool {
  @live == other.live and @start() == other.start() and @end() == other.end()
}

// Where its part of `Catalog.members` starts, if it has one.
pub spec fn Group.first_member(self) -> Int? {
  if @contents is :narrow(range) { range.first } else { none }
}

pub proof fn order_is_kept(
  groups: [Group],
  order: [Size],
  new_groups: [Group],
  new_order: [Size],
  count: Int,
  member_count: Int,
  top: Int,
) {
  require 0 <= count <= min(order.size, new_order.size), groups.size <= new_groups.size
  require are_in_order(groups, order, count, member_count, top)
  require every i in 0..count {
    new_order[i] == order[i]
      and order[i] < groups.size
      and new_groups[order[i]].has_same_bounds(groups[order[i]])
      and new_groups[order[i]].first_member() == groups[order[i]].first_member()
  }

  decreases count
  claim are_in_order(new_groups, new_order, count, member_count, top)

  if count > 0 {
    last = groups[order[count - 1]]
    order_is_kept(
      groups,
      order,
      new_groups,
      new_order,
      count - 1,
      last.members_before(member_count),
      last.start(),
    )
  }
}

pub spec fn Group.is_before(self, later: Group) -> Bool {
  @end() <= later.start()
    and if later.contents is :narrow(range) { @has_members_in(0, range.first) }
}

pub proof fn order_is_transitive(
  groups: [Group],
  order: [Size],
  count: Int,
  member_count: Int,
  top: Int,
) {
  require 0 <= count <= order.size, are_in_order(groups, order, count, member_count, top)
  decreases count
  claim every i in 0..count {
    order[i] < groups.size
      and groups[order[i]].end() <= top
      and groups[order[i]].has_members_in(0, member_count)
  }

  claim every j in 0..count {
    every i in 0..j { groups[order[i]].is_before(groups[order[j]]) }
  }

  if count > 0 {
    last = groups[order[count - 1]]
    order_is_transitive(groups, order, count - 1, last.members_before(member_count), last.start())
  }
}

pub proof fn entries_are_kept(
  group: Group,
  before: [Member],
  after: [Member],
  start: Int,
  end: Int,
) {
  require group.has_members_in(start, end), 0 <= start, end <= min(before.size, after.size)
  require every m in start..end { after[m] == before[m] }
  claim group.entries(after) == group.entries(before)
}

pub proof fn group_is_inside(catalog: Catalog, top: Int, index: Int) {
  require catalog.is_consistent(top), 0 <= index < catalog.groups.size

  spec group = catalog.groups[index]

  require group.live != 0

  spec entries = group.entries(catalog.members)
  claim group.end() <= top <= memory.max_capacity and group.has_members_in(0, catalog.members.size)
  claim group.is_sound(entries) and entries.size == group.count()
  claim are_laid_out(entries, group.start(), group.end())
  claim reach_both_ends(entries, group.start(), group.end())

  order_is_transitive(
    catalog.groups, catalog.order.indexes, catalog.order.size, catalog.members.size, top,
  )
}

pub spec fn Catalog.is_used(self, index: Int) -> Bool {
  0 <= index < @groups.size and @groups[index].live != 0
}

spec fn Catalog.precedes(self, a: Int, b: Int) -> Bool { @order.position(a) < @order.position(b) }

// It's the first group from the position `start` on.
spec fn Catalog.is_next(self, start: Int, index: Int) -> Bool {
  @is_used(index)
    and start <= @order.position(index)
    and @order.has_none_in(start, @order.position(index))
}

pub proof fn group_is_listed(catalog: Catalog, top: Int, index: Size) {
  require catalog.is_consistent(top), catalog.is_used(index) or catalog.order.indexes.has(index)

  spec position = catalog.order.position(index)
  claim catalog.is_used(index) and catalog.order.has_at(position, index)
  claim 0
    <= catalog.groups[index].start()
    < catalog.groups[index].end()
    <= top
    <= memory.max_capacity
  claim every other, group in catalog.groups {
    if group.live != 0 {
      catalog.order.indexes.has(other)
        and (other == index or catalog.order.position(other) != position)
    }
  }

  group_is_inside(catalog, top, index)
}

proof fn groups_are_apart(catalog: Catalog, top: Int, a: Int, b: Int) {
  spec groups = catalog.groups

  require catalog.is_consistent(top), catalog.is_used(a), catalog.is_used(b)

  claim a == b or catalog.precedes(a, b) or catalog.precedes(b, a)
  claim catalog.has_in_order(a, b) and catalog.has_in_order(b, a)

  order_is_transitive(groups, catalog.order.indexes, catalog.order.size, catalog.members.size, top)
}

spec fn Catalog.has_in_order(self, a: Int, b: Int) -> Bool {
  if @is_used(a) and @is_used(b) and @precedes(a, b) { @groups[a].is_before(@groups[b]) }
}

spec fn Catalog.is_sorted(self) -> Bool {
  opaque
  every a in 0..@groups.size {
    every b in 0..@groups.size { @has_in_order(a, b) }
  }
}

spec fn Catalog.has_sound_group(self, index: Int) -> Bool {
  @groups.get(index) is some(group)
    and group.is_sound(group.entries(@members))
    and group.end() <= memory.max_capacity
    and group.has_members_in(0, @members.size)
}

spec fn Catalog.has_sound_groups(self) -> Bool {
  every index, group in @groups {
    0 < group.serial <= @last_serial and (group.live == 0 or @has_sound_group(index))
  }
}

// These two lemmas let a proof about a change go one group, or one pair of groups, at a time.
proof fn consistent_is_sorted(catalog: Catalog, top: Int) {
  require catalog.is_consistent(top)
  claim catalog.has_sound_groups() and catalog.is_sorted()

  prove every index, group in catalog.groups {
    if group.live != 0 { catalog.has_sound_group(index) }
  } by {
    group_is_inside(catalog, top, index)
  }

  prove every a in 0..catalog.groups.size {
    every b in 0..catalog.groups.size { catalog.has_in_order(a, b) }
  } by {
    if catalog.is_used(a) and catalog.is_used(b) { groups_are_apart(catalog, top, a, b) }
  }
}

proof fn sorted_is_consistent(catalog: Catalog) {
  require catalog.lists_each_group_once(), catalog.has_sound_groups(), catalog.is_sorted()
  claim catalog.is_consistent(catalog.top())

  (groups, indexes) = (catalog.groups, catalog.order.indexes)
  unfold catalog.lists_each_group_once()

  // Positions rise along the list, so groups that are sorted by position are in its order too.
  prove every j in 0..indexes.size {
    every i in 0..j { groups[indexes[i]].is_before(groups[indexes[j]]) }
  } by {
    positions_rise(catalog.order)
    prove catalog.has_in_order(indexes[i], indexes[j])
  }

  pairs_give_order(groups, indexes, indexes.size, catalog.members.size, memory.max_capacity)
  prove catalog.top() % word_size == 0 by {
    if indexes.last() is some(last) {
      entries = groups[last].entries(catalog.members)
      unfold groups[last].is_sound(entries)
    }
  }
}

// The converse of `order_is_transitive`.
proof fn pairs_give_order(groups: [Group], order: [Size], count: Int, member_count: Int, top: Int) {
  require 0 <= count <= order.size, 0 <= member_count, 0 <= top
  require every i in 0..count {
    order[i] < groups.size
      and groups[order[i]].end() <= top
      and groups[order[i]].has_members_in(0, member_count)
  }

  require every j in 0..count {
    every i in 0..j { groups[order[i]].is_before(groups[order[j]]) }
  }

  decreases count
  claim are_in_order(groups, order, count, member_count, top)

  if count > 0 {
    last = groups[order[count - 1]]
    pairs_give_order(groups, order, count - 1, last.members_before(member_count), last.start())
  }
}

pub spec fn Catalog.can_look_up(self, slot: Int) -> Bool {
  @groups.get(slot / group_size) is some(group)
    and group.live != 0
    and group.has_members_in(0, @members.size)
    and count_below(group.live, slot % group_size) < group.entries(@members).size
    and @entry(slot).end() <= memory.max_capacity
}

pub proof fn entry_is_inside(catalog: Catalog, top: Int, slot: Int) {
  require catalog.is_consistent(top), catalog.holds(slot)
  claim catalog.can_look_up(slot) and catalog.entry(slot).is_within(0, top)
  claim 0 <= slot and not catalog.is_unused(slot, catalog.serial_of(slot))
  claim not catalog.is_open(slot)

  group_is_inside(catalog, top, slot / group_size)
  bit_sets.count_grows(catalog.groups[slot / group_size].live, slot % group_size, group_size)
}

proof fn entry_is_in_group(catalog: Catalog, top: Int, slot: Int) {
  require catalog.is_consistent(top), catalog.holds(slot)

  spec group = catalog.groups[slot / group_size]
  spec entries = group.entries(catalog.members)
  spec n = count_below(group.live, slot % group_size)
  claim group.live != 0 and n < entries.size and catalog.entry(slot) == entries[n]
  claim catalog.entry(slot).is_within(group.start(), group.end())

  entry_is_inside(catalog, top, slot)
}

// The slot of a group's array that has `n` others before it.
spec fn Catalog.slot_at(self, index: Int, n: Int) -> Int {
  opaque
  index * group_size + bit_sets.nth_bit(@groups.get(index)?.live else 0, n, group_size)
}

proof fn entry_has_slot(catalog: Catalog, top: Int, index: Int, n: Int) {
  require catalog.is_consistent(top), 0 <= index < catalog.groups.size

  spec group = catalog.groups[index]

  require group.live != 0, 0 <= n < group.count()

  spec slot = catalog.slot_at(index, n)
  claim catalog.holds(slot) and slot / group_size == index
  claim group.entries(catalog.members).get(n) == catalog.entry(slot)
}

// The slot of the last array, if there's any.
pub spec fn Catalog.last_slot(self) -> Int {
  opaque
  index = @order.indexes.last() else return 0
  @slot_at(index, (@groups.get(index)?.count() else 0) - 1)
}

pub proof fn last_entry_ends_at_top(catalog: Catalog, top: Int) {
  require catalog.is_consistent(top), top != 0
  claim catalog.holds(catalog.last_slot()) and catalog.entry(catalog.last_slot()).end() == top

  index = catalog.order.indexes[catalog.order.size - 1]
  group_is_inside(catalog, top, index)
}

pub proof fn entries_are_apart(catalog: Catalog, top: Int, a: Int, b: Int) {
  require catalog.is_consistent(top), catalog.holds(a), catalog.holds(b)
  claim a == b
    or catalog.entry(a).end() <= catalog.entry(b).address
    or catalog.entry(b).end() <= catalog.entry(a).address

  entry_is_inside(catalog, top, a)
  entry_is_inside(catalog, top, b)
  group_is_inside(catalog, top, a / group_size)
  group_is_inside(catalog, top, b / group_size)
  if a / group_size == b / group_size {
    ranks_differ(catalog, a, b)
  } else {
    groups_are_apart(catalog, top, a / group_size, b / group_size)
  }
}

pub proof fn entry_has_space(catalog: Catalog, top: Int, slot: Int) {
  require catalog.is_consistent(top), catalog.holds(slot)

  spec entry = catalog.entry(slot)
  claim catalog.space_at(entry.address) == entry.space()
  claim catalog.is_clear(entry.address + 1, entry.end())

  prove every other: Size {
    if catalog.holds(other) and other != slot {
      not entry.address <= catalog.entry(other).address < entry.end()
    }
  } by {
    entries_are_apart(catalog, top, slot, other)
  }
}

// The slot of the array that starts at an address, if one does.
pub spec fn Catalog.slot_of(self, address: Int) -> Int {
  opaque
  @slot_starting_at(address, @groups.size * group_size) else 0
}

pub proof fn space_has_entry(catalog: Catalog, address: Int) {
  require catalog.space_at(address) > 0

  spec entry = catalog.entry(catalog.slot_of(address))
  claim catalog.holds(catalog.slot_of(address))
  claim entry.address == address and entry.space() == catalog.space_at(address)
}

proof fn ranks_differ(catalog: Catalog, a: Int, b: Int) {
  require catalog.holds(a), catalog.holds(b), a / group_size == b / group_size

  spec live = catalog.groups[a / group_size].live
  claim a == b or count_below(live, a % group_size) != count_below(live, b % group_size)

  bit_sets.count_grows(live, min(a, b) % group_size, max(a, b) % group_size)
}

proof fn other_slots_are_kept(before: Catalog, after: Catalog, index: Int) {
  require has_changed_one_group(before, after, index)
  require every other, group in before.groups {
    if other != index and group.live != 0 {
      group.entries(after.members) == group.entries(before.members)
    }
  }

  claim every slot: Size {
    slot / group_size == index or is_same_slot(before, after, slot)
  }
}

proof fn more_members_keep_entries(catalog: Catalog, top: Int, members: [Member]) {
  require catalog.is_consistent(top), catalog.members.is_prefix_of(members)
  claim every index, group in catalog.groups {
    if group.live != 0 { group.entries(members) == group.entries(catalog.members) }
  } by {
    group_is_inside(catalog, top, index)
  }
}

proof fn new_group_fits(before: Catalog, after: Catalog, index: Size, added: Entry) {
  require before.is_consistent(added.address),
    added.end() <= memory.max_capacity,
    added.written == 0
  require has_new_group(before, after, index), after.lists_each_group_once()

  spec group = after.groups[index]

  require before.members.is_prefix_of(after.members)
  require match group.contents {
    :single(object) => object.entry() == added and after.members == before.members
    :narrow(range) => after.members.size == before.members.size + 1
      and range.first == before.members.size
      and after.members[range.first].entry(range.address) == added
      and range.address == added.address
      and range.extent == added.space()
      and range.extent <= max_member_footprint
      and not range.has_gaps
      and range.room == group_size - 1
    :wide(_) => false
  }

  claim after.is_consistent(added.end()) and has_added(before, after, index * group_size, added)

  bit_sets.count_of_first(1, 1, group_size)
  prove group.is_sound([added])
  more_members_keep_entries(before, added.address, after.members)

  order_is_kept(
    before.groups, before.order.indexes, after.groups, after.order.indexes, before.order.size,
    before.members.size, added.address,
  )
}

proof fn new_member_fits(before: Catalog, after: Catalog, index: Size, added: Entry) {
  require before.is_consistent(added.address),
    added.end() <= memory.max_capacity,
    added.written == 0
  require added.space() <= max_member_footprint, before.order.last() == index
  require has_changed_one_group(before, after, index)

  spec (was, group) = (before.groups[index], after.groups[index])
  spec used = group_size - was.room()

  require used < group_size, group.live == was.live | (u64(1) <<% used)
  require was.contents is :narrow(earlier)
    and group.contents is :narrow(range)
    and range == MemberRange { ..earlier, extent: range.extent, room: range.room }
    and range.room == earlier.room - 1
    and group.end() == added.end()
    and after.members.size == range.first + was.count() + 1
    and after.members[after.members.size - 1].entry(range.address) == added
    and after.members[..after.members.size - 1].is_prefix_of(before.members)

  claim after.is_consistent(added.end())
  claim has_added(before, after, index * group_size + used, added)

  top = added.address
  group_is_inside(before, top, index)
  entries = was.entries(before.members)
  unfold was.is_sound(entries)

  bit_sets.count_without(group.live, was.live, used, group_size)
  bit_sets.count_skips_gap(was.live, used, group_size)
  prove group.entries(after.members) == entries + [added]
  prove group.is_sound(entries + [added]) by {
    prove if are_adjacent(entries, 0, entries.size) {
      are_adjacent(entries + [added], 0, entries.size + 1)
    }
  }

  longer_group_fits(before, after, top, index)
  prove every slot: Size {
    if slot / group_size == index and slot % group_size != used {
      is_same_slot(before, after, slot)
    }
  } by {
    if before.holds(slot) { entry_is_in_group(before, top, slot) }
  }

  prove before.is_open(index * group_size + used)
  prove every slot: Size {
    after.serial_of(slot) == before.serial_of(slot)
      and if after.is_open(slot) { before.is_open(slot) }
  }
}

// The last group may take more space and more members, since no other has any above it.
proof fn longer_group_fits(before: Catalog, after: Catalog, top: Int, index: Size) {
  require before.is_consistent(top), before.order.last() == index
  require has_changed_one_group(before, after, index),
    after.is_used(index),
    after.has_sound_group(index)
  require before.groups[index].contents is :narrow(earlier)
    and after.groups[index].contents is :narrow(range)
    and range.first == earlier.first
    and range.address == earlier.address
    and every m in 0..range.first { after.members.get(m) == before.members.get(m) }

  claim after.is_consistent(after.groups[index].end())
  claim every slot: Size {
    slot / group_size == index or is_same_slot(before, after, slot)
  }

  consistent_is_sorted(before, top)
  :narrow(range) = after.groups[index].contents else never
  prove every other, group in before.groups {
    if other != index and group.live != 0 {
      before.precedes(other, index)
        and group.entries(after.members) == group.entries(before.members)
        and after.has_sound_group(other)
    }
  } by {
    group_is_listed(before, top, other)
    groups_are_apart(before, top, other, index)
    entries_are_kept(group, before.members, after.members, 0, range.first)
  }

  prove after.is_sorted() by { unfold before.is_sorted() }
  sorted_is_consistent(after)
}

proof fn lists_are_kept(before: Catalog, after: Catalog) {
  require before.lists_each_group_once(), has_same_lists(before, after)
  require every index, group in after.groups {
    (group.live == 0) == (before.groups[index].live == 0)
  }

  claim after.lists_each_group_once()
}

proof fn writing_changes_one_entry(
  before: Catalog,
  after: Catalog,
  top: Int,
  slot: Size,
  written: ByteCount,
) {
  require before.is_consistent(top), before.holds(slot), written <= before.entry(slot).size

  spec index = slot / group_size

  require index < before.groups.size, index < after.groups.size

  spec was = before.groups[index]
  spec group = after.groups[index]
  spec n = count_below(was.live, slot % group_size)

  require after == Catalog { ..before, groups: after.groups, members: after.members }
  require after.groups == before.groups.with_item_at(index, group)
  require group.serial == was.serial, group.live == was.live
  require match was.contents {
    :single(object) =>
      group.contents == :single(Object { ..object, written }) and after.members == before.members
    :narrow(range) => group == was
      and before.members.get(range.first + n) is some(member)
      and written <= member.size
      and after.members
        == before.members.with_item_at(range.first + n, Member { ..member, written: u16(written) })
    :wide(objects) => objects.get(n) is some(object)
      and group.contents is :wide(changed)
      and changed == objects.with_item_at(n, Object { ..object, written })
      and after.members == before.members
  }

  claim after.is_consistent(top)
  claim has_written(before, after, slot, written)

  entry_is_inside(before, top, slot)
  group_is_inside(before, top, index)
  entries = was.entries(before.members)
  prove before.entry(slot) == entries[n]
  changed = entries.with_item_at(n, Entry { ..entries[n], written })
  prove group.entries(after.members) == changed
  prove group.is_sound(changed) by { prove are_laid_out(changed, was.start(), was.end()) }

  prove every i, other in before.groups {
    if i != index and other.live != 0 {
      other.entries(after.members) == other.entries(before.members)
    }
  } by {
    groups_are_apart(before, top, i, index)
  }

  other_slots_are_kept(before, after, index)
  prove after.is_consistent(top) by {
    lists_are_kept(before, after)

    order_is_kept(
      before.groups, before.order.indexes, after.groups, after.order.indexes, before.order.size,
      before.members.size, top,
    )
  }

  prove every other: Size {
    if other / group_size == index and other != slot { is_same_slot(before, after, other) }
  } by {
    if before.holds(other) { ranks_differ(before, slot, other) }
  }
}
