// Why the catalog is consistent again after a collection, and lists just the survivors.

part of remapheap

spec fn are_subsets(marks: [u64], arrays: Catalog) -> Bool {
  opaque

  claim if result { marks.size == arrays.groups.size }

  marks.size == arrays.groups.size
    and every index, group in arrays.groups { bit_sets.is_subset(marks[index], group.live) }
}

proof fn marks_are_subsets(heap: SampleHeap, roots: [Handle], marks: [u64]) {
  require heap.are_sound_marks(roots, marks)
  claim are_subsets(marks, heap.arrays)
}

proof fn survivors_are_laid_out(
  arrays: Catalog,
  top: Int,
  marks: [u64],
  count: Int,
  member_count: Int,
  limit: Int,
) {
  require arrays.is_consistent(top), are_subsets(marks, arrays), 0 <= count <= arrays.order.size
  require catalog.are_in_order(arrays.groups, arrays.order.indexes, count, member_count, limit)
  decreases count
  claim catalog.are_laid_out(survivors_in(arrays, marks, count), 0, limit)

  if count > 0 {
    index = arrays.order.indexes[count - 1]
    group = arrays.groups[index]
    prove group.live != 0 by { unfold arrays.lists_each_group_once() }
    catalog.group_is_inside(arrays, top, index)
    survivors_are_laid_out(
      arrays,
      top,
      marks,
      count - 1,
      group.members_before(member_count),
      group.start(),
    )
    entries = group.entries(arrays.members)
    picked_are_laid_out(entries, group.live, marks[index], group_size, group.start(), group.end())
  }
}

spec fn is_plan_of(goal: Plan, arrays: Catalog, top: Int, marks: [u64]) -> Bool {
  arrays.is_consistent(top)
    and are_subsets(marks, arrays)
    and goal.survivors == survivors_in(arrays, marks, arrays.order.size)
}

proof fn plan_is_laid_out(arrays: Catalog, top: Int, marks: [u64], goal: Plan) {
  require is_plan_of(goal, arrays, top, marks)
  claim goal.starts_below(top)

  survivors_are_laid_out(arrays, top, marks, arrays.order.size, arrays.members.size, top)
}

proof fn survivors_grow(arrays: Catalog, marks: [u64], count: Int, more: Int) {
  require arrays.lists_each_group_once(), 0 <= count <= more <= arrays.order.size
  decreases more
  claim survivors_in(arrays, marks, count).is_prefix_of(survivors_in(arrays, marks, more))

  if count < more { survivors_grow(arrays, marks, count, more - 1) }
}

// The survivors from `base` on are the `kept` arrays of this group.
spec fn is_next_group(
  group: Group,
  all: [Member],
  kept: u64,
  goal: Plan,
  base: Int,
  members_kept: Int,
) -> Bool {
  bit_sets.is_subset(kept, group.live)
    and (kept == 0 or match group.contents {
      :single(object) => kept == 1
        and count_below(kept, group_size) == 1
        and goal.survivors.get(base) == object.entry()
      :narrow(range) => members_kept <= range.first
        and come_from(goal.survivors, base, all, range, group.live, kept)
      :wide(objects) => are_picked_from(goal.survivors, base, objects, group.live, kept)
    })
}

// The group holds the survivors from `base` on, at their new addresses.
spec fn holds_placed(group: Group, all: [Member], goal: Plan, base: Int) -> Bool {
  0 <= base <= goal.survivors.size - group.count()
    and group.entries(all) == goal.placed()[base..base + group.count()]
    and group.is_sound(group.entries(all))
    and group.room() == 0
}

// A group that's kept takes the next space in memory, and the members from `first` up to `limit`.
spec fn has_slid(
  was: Group,
  group: Group,
  all: [Member],
  goal: Plan,
  base: Int,
  first: Int,
  limit: Int,
) -> Bool {
  if group.live == 0 { return first == limit }
  (group.contents is :narrow(_)) == (was.contents is :narrow(_))
    and holds_placed(group, all, goal, base)
    and goal.tally(base).top <= group.start()
    and group.end() == goal.tally(base + group.count()).top
    and group.has_members_in(first, limit)
    and limit == first + if group.contents is :narrow(_) { group.count() } else { 0 }
}

// The first `seen` groups have been swept, and those that are left have `member_count` members.
spec fn is_swept_to(
  before: Catalog,
  marks: [u64],
  goal: Plan,
  now: Catalog,
  seen: Int,
  member_count: Int,
) -> Bool {
  opaque
  top = goal.tally(survivors_in(before, marks, seen).size).top
  has_same_shape(before, now)
    and 0 <= seen <= before.order.size
    and 0 <= member_count <= now.members.size
    and is_untouched_from(before, now, seen, member_count)
    and is_placed_up_to(before, marks, goal, now, seen, member_count)
    and is_listed_so_far(before, now, seen)
    and catalog.are_in_order(now.groups, now.order.indexes, now.order.size, member_count, top)
    and catalog.end_of_groups(now.groups, now.order.indexes, now.order.size) == top
}

spec fn has_same_shape(before: Catalog, now: Catalog) -> Bool {
  now.groups.size == before.groups.size
    and now.members.size == before.members.size
    and now.last_serial == before.last_serial
    and every index, group in now.groups {
      group.serial == before.groups[index].serial
        and (before.groups[index].live != 0 or group.live == 0)
    }
}

spec fn is_untouched_from(before: Catalog, now: Catalog, seen: Int, member_count: Int) -> Bool {
  opaque
  (every i, index in before.order.indexes {
    i < seen
      or (before.groups.get(index) is some(group)
        and now.groups.get(index) == group
        and group.has_members_in(member_count, before.members.size))
  }) and every m, member in now.members { m < member_count or before.members.get(m) == member }
}

spec fn is_placed_up_to(
  before: Catalog,
  marks: [u64],
  goal: Plan,
  now: Catalog,
  seen: Int,
  member_count: Int,
) -> Bool {
  opaque
  every i in 0..seen { is_group_placed(before, marks, goal, now, i, member_count) }
}

spec fn is_group_placed(
  before: Catalog,
  marks: [u64],
  goal: Plan,
  now: Catalog,
  i: Int,
  member_count: Int,
) -> Bool {
  opaque
  before.order.indexes.get(i) is some(index)
    and now.groups.get(index) is some(group)
    and marks.get(index) == group.live
    and (group.live == 0
      or (group.has_members_in(0, member_count)
        and holds_placed(group, now.members, goal, survivors_in(before, marks, i).size)))
}

// The groups in use are those in the new order, and those from `seen` on in the old one.
spec fn is_listed_so_far(before: Catalog, now: Catalog, seen: Int) -> Bool {
  opaque
  0 <= seen <= before.order.size
    and catalog.lists_each_once(
      now.groups,
      now.order.indexes + before.order.indexes[seen..],
      now.vacant_groups,
      now.retired_groups,
    )
}

proof fn sweeping_starts(arrays: Catalog, top: Int, marks: [u64], goal: Plan, now: Catalog) {
  require arrays.is_consistent(top),
    now == Catalog { ..arrays, order: now.order },
    now.order.size == 0
  claim is_swept_to(arrays, marks, goal, now, 0, 0)

  prove is_untouched_from(arrays, now, 0, 0) by {
    catalog.order_is_transitive(
      arrays.groups, arrays.order.indexes, arrays.order.size, arrays.members.size, top,
    )
  }
}

proof fn next_group(
  before: Catalog,
  top: Int,
  marks: [u64],
  goal: Plan,
  now: Catalog,
  seen: Int,
  member_count: Int,
) {
  require is_plan_of(goal, before, top, marks), 0 <= seen < before.order.size
  require is_swept_to(before, marks, goal, now, seen, member_count)

  spec index = before.order.indexes[seen]
  spec base = survivors_in(before, marks, seen).size
  claim not now.order.indexes.has(index)
    and index < now.groups.size
    and now.groups.size == marks.size
  claim now.groups[index] == before.groups[index] and before.groups[index].live != 0
  claim survivors_in(before, marks, seen + 1).size == base + count_below(marks[index], group_size)
  claim is_next_group(now.groups[index], now.members, marks[index], goal, base, member_count)

  (group, mark) = (before.groups[index], marks[index])
  catalog.group_is_inside(before, top, index)
  catalog.entries_are_kept(group, before.members, now.members, member_count, before.members.size)
  survivors_grow(before, marks, seen + 1, before.order.size)
  entries = group.entries(before.members)
  if group.contents is :single(_) {
    bit_sets.small_subsets(mark, 1)
    all_are_picked(entries, 1, group_size)
  }
}

// One pass of the loop has swept the group at `index`, and listed it as kept or as vacant.
spec fn has_relisted(earlier: Catalog, now: Catalog, index: Size) -> Bool {
  index < earlier.groups.size
    and now.groups.get(index) is some(group)
    and now.groups == earlier.groups.with_item_at(index, group)
    and now.retired_groups == earlier.retired_groups
    and if group.live == 0 {
      now.order.indexes == earlier.order.indexes
        and now.vacant_groups == earlier.vacant_groups + [index]
    } else {
      now.order.indexes == earlier.order.indexes + [index]
        and now.vacant_groups == earlier.vacant_groups
    }
}

proof fn listing_advances(before: Catalog, earlier: Catalog, now: Catalog, seen: Int) {
  require is_listed_so_far(before, earlier, seen), 0 <= seen < before.order.size
  require has_relisted(earlier, now, before.order.indexes[seen])
  claim is_listed_so_far(before, now, seen + 1)
  claim every index in earlier.order.indexes { index < earlier.groups.size }
}

proof fn group_is_swept(
  before: Catalog,
  top: Int,
  marks: [u64],
  goal: Plan,
  earlier: Catalog,
  now: Catalog,
  seen: Int,
  first: Int,
  limit: Int,
) {
  require is_plan_of(goal, before, top, marks), 0 <= seen < before.order.size
  require is_swept_to(before, marks, goal, earlier, seen, first)
  require has_relisted(earlier, now, before.order.indexes[seen]),
    now.last_serial == earlier.last_serial

  spec index = before.order.indexes[seen]
  spec was = earlier.groups[index]
  spec group = now.groups[index]
  spec base = survivors_in(before, marks, seen).size

  require marks.get(index) == group.live, group.serial == was.serial
  require is_same_outside(earlier.members, now.members, first, limit - first)
  require has_slid(was, group, now.members, goal, base, first, limit)

  claim is_swept_to(before, marks, goal, now, seen + 1, limit)

  next_group(before, top, marks, goal, earlier, seen, first)
  bit_sets.count_of_rest(was.live, group.live, group_size)
  prove first <= limit <= now.members.size and is_untouched_from(before, now, seen + 1, limit) by {
    catalog.order_is_transitive(
      before.groups, before.order.indexes, before.order.size, before.members.size, top,
    )
  }

  prove every i in 0..seen { is_group_placed(before, marks, goal, now, i, limit) } by {
    other = earlier.groups[before.order.indexes[i]]
    if other.live != 0 {
      catalog.entries_are_kept(other, earlier.members, now.members, 0, first)
    }
  }

  listing_advances(before, earlier, now, seen)
  start = if group.live == 0 { goal.tally(base).top } else { group.start() }
  catalog.order_is_kept(
    earlier.groups, earlier.order.indexes, now.groups, now.order.indexes, earlier.order.size, first,
    start,
  )
}

// The same handles find the marked arrays, and no others find anything.
spec fn holds_just_marked(before: Catalog, marks: [u64], after: Catalog) -> Bool {
  after.last_serial == before.last_serial
    and catalog.reopens_nothing(before, after)
    and every slot: Size {
      after.holds(slot) == is_marked(marks, slot)
        and after.serial_of(slot) == before.serial_of(slot)
    }
}

proof fn sweeping_ends(
  before: Catalog,
  top: Int,
  marks: [u64],
  goal: Plan,
  swept: Catalog,
  after: Catalog,
  member_count: Int,
) {
  spec seen = before.order.size

  require is_plan_of(goal, before, top, marks), 0 <= member_count
  require is_swept_to(before, marks, goal, swept, seen, member_count)
  require after == Catalog { ..swept, members: after.members, dropped_members: 0 }
  require after.members == swept.members[..min(member_count, swept.members.size)]

  spec end = goal.tally(goal.survivors.size).top
  claim after.is_consistent(end) and live_sets(after) == marks
  claim holds_just_marked(before, marks, after) and are_at_planned_places(before, after, goal)

  prove every index, group in after.groups {
    group.live == marks[index]
      and group.room() == 0
      and (group.live == 0 or group.is_sound(group.entries(after.members)))
  } by {
    group_has_been_swept(before, top, marks, goal, swept, after.members, index)
  }

  prove after.is_consistent(end) by {
    plan_is_laid_out(before, top, marks, goal)
    planner.plan_ends_below(goal, top)
  }

  prove every slot: Size {
    if after.holds(slot) {
      any n, was in goal.survivors {
        was == before.entry(slot) and goal.placed()[n] == after.entry(slot)
      }
    }
  } by {
    group_has_been_swept(before, top, marks, goal, swept, after.members, slot / group_size)
    slot_is_placed(before, top, marks, goal, after, rank_in_order(before, slot / group_size), slot)
  }
}

// How many groups come before this one. Unlike its position in `order`, that leaves out the holes.
spec fn rank_in_order(arrays: Catalog, index: Int) -> Int {
  arrays.order.indexes.find_where(each => each == index) else -1
}

proof fn group_has_been_swept(
  before: Catalog,
  top: Int,
  marks: [u64],
  goal: Plan,
  swept: Catalog,
  members: [Member],
  index: Int,
) {
  require is_plan_of(goal, before, top, marks), has_same_shape(before, swept)
  require is_placed_up_to(before, marks, goal, swept, before.order.size, members.size)
  require members.is_prefix_of(swept.members), 0 <= index < swept.groups.size

  spec group = swept.groups[index]
  spec i = rank_in_order(before, index)
  claim group.live == marks[index]
  claim if group.live != 0 {
    before.order.indexes.get(i) == index
      and holds_placed(group, members, goal, survivors_in(before, marks, i).size)
  }

  if before.groups[index].live == 0 {} else {
    unfold is_group_placed(before, marks, goal, swept, i, members.size)
  }
}

proof fn slot_is_placed(
  before: Catalog,
  top: Int,
  marks: [u64],
  goal: Plan,
  after: Catalog,
  i: Int,
  slot: Size,
) {
  spec index = slot / group_size
  spec base = survivors_in(before, marks, i).size

  require is_plan_of(goal, before, top, marks),
    before.order.indexes.get(i) == index,
    after.holds(slot)
  require marks.get(index) == after.groups[index].live
  require holds_placed(after.groups[index], after.members, goal, base)

  spec n = base + count_below(marks[index], slot % group_size)
  claim n < goal.survivors.size
    and goal.survivors[n] == before.entry(slot)
    and goal.placed()[n] == after.entry(slot)

  (group, k) = (before.groups[index], slot % group_size)
  catalog.group_is_inside(before, top, index)
  bit_sets.count_grows(group.live, k, group_size)
  picked_are_in_place(group.entries(before.members), group.live, marks[index], group_size, k)
  survivors_grow(before, marks, i + 1, before.order.size)
}

spec fn has_kept_marked(
  before: Catalog,
  had: Memory,
  marks: [u64],
  after: Catalog,
  pages: Memory,
) -> Bool {
  opaque

  claim if result {
    after.last_serial == before.last_serial and catalog.reopens_nothing(before, after)
  }

  holds_just_marked(before, marks, after) and every slot: Size {
    if after.holds(slot) {
      has_same_contents(had, before.entry(slot), pages, after.entry(slot))
    }
  }
}

proof fn marked_are_kept(
  before: Catalog,
  had: Memory,
  marks: [u64],
  goal: Plan,
  after: Catalog,
  pages: Memory,
) {
  require holds_just_marked(before, marks, after), are_at_planned_places(before, after, goal)
  require have_same_contents(goal, had, pages)
  claim has_kept_marked(before, had, marks, after, pages)
}

proof fn survivors_keep_sound_links(
  heap: SampleHeap,
  roots: [Handle],
  marks: [u64],
  arrays: Catalog,
  pages: Memory,
) {
  require heap.are_sound_marks(roots, marks), heap.is_closed(roots, marks)
  require not heap.targets.may_be_freed
  require has_kept_marked(heap.arrays, heap.memory, marks, arrays, pages)
  claim has_sound_links(arrays, pages, heap.targets)

  unfold has_sound_links(heap.arrays, heap.memory, heap.targets)
}

proof fn survivors_read_the_same(
  before: SampleHeap,
  roots: [Handle],
  marks: [u64],
  after: SampleHeap,
) {
  require before.are_sound_marks(roots, marks), before.is_closed(roots, marks)
  require has_kept_marked(before.arrays, before.memory, marks, after.arrays, after.memory)
  require after.id == before.id, not before.targets.may_be_freed
  claim every array: Handle {
    after.has(array) == (before.has(array) and before.is_reachable(roots, array.slot))
  }

  claim every array: Handle {
    if before.has(array) and not after.has(array) { after.has_freed(array) }
  } by {
    catalog.entry_is_inside(before.arrays, before.memory.top, array.slot)
  }

  claim every array: Handle {
    if after.has(array) {
      reads_the_same(before, after, array) and after.has_all(before.links(array))
    }
  } by {
    links_read_the_same(before, after, array)
    prove after.has_all(after.links(array))
  }
}
