// Why moving a narrow group's arrays in runs does what the plan would do to each.

part of remapheap

// The survivors from `base` on are the `kept` arrays of this group.
spec fn come_from(
  survivors: [Entry],
  base: Int,
  all: [Member],
  was: MemberRange,
  live: u64,
  kept: u64,
) -> Bool {
  opaque
  entries = was.entries(count_below(live, group_size), all)
  limit = base + count_below(kept, group_size)
  kept != 0
    and bit_sets.is_subset(kept, live)
    and was.first + entries.size <= all.size
    and was.is_sound(entries)
    and 0 <= base
    and limit <= survivors.size
    and survivors[base..limit] == picked(entries, live, kept, group_size)
}

// The same, for a wide group.
spec fn are_picked_from(
  survivors: [Entry],
  base: Int,
  objects: [Object],
  live: u64,
  kept: u64,
) -> Bool {
  opaque
  limit = base + count_below(kept, group_size)
  kept != 0
    and bit_sets.is_subset(kept, live)
    and objects.size == count_below(live, group_size)
    and 0 <= base
    and limit <= survivors.size
    and survivors[base..limit] == picked(catalog.entries_of(objects), live, kept, group_size)
}

// The `count` members from `first` on say where the survivors from `base` on have been placed.
spec fn are_placed(
  all: [Member],
  first: Int,
  address: Int,
  goal: Plan,
  base: Int,
  count: Int,
) -> Bool {
  0 <= first <= all.size - count
    and 0 <= base <= goal.survivors.size - count
    and every m in first..first + count { all[m].entry(address) == goal.placed()[base + m - first] }
}

// These objects say where the survivors from `base` on have been placed.
spec fn have_places(objects: [Object], goal: Plan, base: Int) -> Bool {
  0 <= base <= goal.survivors.size - objects.size
    and every n, object in objects { object.entry() == goal.placed()[base + n] }
}

// A sound group holds those survivors, in the space that the plan gives them.
spec fn describes(now: MemberRange, all: [Member], goal: Plan, base: Int, count: Int) -> Bool {
  opaque
  0 <= base <= base + count <= goal.survivors.size
    and now.entries(count, all) == goal.placed()[base..base + count]
    and now.is_sound(now.entries(count, all))
    and now.room == 0
    and goal.tally(base).top <= now.address
    and now.address + now.extent == goal.tally(base + count).top
}

proof fn picked_are_in_place(entries: [Entry], live: u64, kept: u64, limit: Int, k: Int) {
  require 0 <= k < limit, has_bit(kept, k), count_below(live, k) < entries.size
  decreases limit
  claim count_below(kept, k) < count_below(kept, limit)
    and picked(entries, live, kept, limit)[count_below(kept, k)] == entries[count_below(live, k)]

  if k < limit - 1 { picked_are_in_place(entries, live, kept, limit - 1, k) }
}

proof fn picked_are_laid_out(
  entries: [Entry],
  live: u64,
  kept: u64,
  limit: Int,
  start: Int,
  end: Int,
) {
  require bit_sets.is_subset(kept, live), entries.size == count_below(live, group_size)
  require catalog.are_laid_out(entries, start, end), 0 <= limit <= group_size
  decreases limit

  spec some_entries = picked(entries, live, kept, limit)
  claim catalog.are_laid_out(
    some_entries,
    start,
    catalog.end_of(entries, count_below(live, limit), start),
  )
  claim if catalog.are_small(entries) { catalog.are_small(some_entries) }

  if limit > 0 {
    picked_are_laid_out(entries, live, kept, limit - 1, start, end)
  }
}

proof fn all_are_picked(entries: [Entry], live: u64, limit: Int) {
  require count_below(live, limit) <= entries.size
  decreases limit
  claim picked(entries, live, live, limit) == entries[..count_below(live, limit)]

  if limit > 0 { all_are_picked(entries, live, limit - 1) }
}

proof fn group_comes_next(
  survivors: [Entry],
  base: Int,
  all: [Member],
  was: MemberRange,
  live: u64,
  kept: u64,
) {
  require come_from(survivors, base, all, was, live, kept)

  spec count = count_below(kept, group_size)
  claim 0 < count <= count_below(live, group_size) <= all.size - was.first
  claim 0 <= base and base + count <= survivors.size
  claim every n in base..base + count { survivors[n].space() <= catalog.max_member_footprint }

  bit_sets.all_is_left(kept)
  entries = was.entries(count_below(live, group_size), all)
  picked_are_laid_out(entries, live, kept, group_size, was.address, was.address + was.extent)
}

proof fn next_member(
  survivors: [Entry],
  base: Int,
  all: [Member],
  was: MemberRange,
  live: u64,
  kept: u64,
  left: u64,
  done: Int,
) {
  require come_from(survivors, base, all, was, live, kept),
    bit_sets.is_left(kept, left, done),
    left != 0

  spec k = masks.first_set_bit(left)
  spec m = was.first + count_below(live, k)
  claim 0 <= done < count_below(kept, group_size) and 0 <= base < survivors.size - done
  claim was.first + done <= m < all.size
  claim all[m].entry(was.address) == survivors[base + done]
  claim bit_sets.is_left(kept, masks.clear_first_set_bit(left), done + 1)

  unfold come_from(survivors, base, all, was, live, kept)
  bit_sets.take_first(kept, left, done)
  bit_sets.count_of_rest(live, kept, k)
  bit_sets.count_grows(live, k, group_size)
  picked_are_in_place(was.entries(count_below(live, group_size), all), live, kept, group_size, k)
}

proof fn next_object(
  survivors: [Entry],
  base: Int,
  objects: [Object],
  live: u64,
  kept: u64,
  left: u64,
  done: Int,
) {
  require are_picked_from(survivors, base, objects, live, kept)
  require bit_sets.is_left(kept, left, done), 0 <= done < count_below(kept, group_size)

  spec k = masks.first_set_bit(left)
  spec n = count_below(live, k)
  claim left != 0 and 0 <= base < survivors.size - done and n < objects.size
  claim objects[n].entry() == survivors[base + done]
  claim bit_sets.is_left(kept, masks.clear_first_set_bit(left), done + 1)

  unfold are_picked_from(survivors, base, objects, live, kept)
  bit_sets.take_first(kept, left, done)
  bit_sets.count_grows(live, k, group_size)
  picked_are_in_place(catalog.entries_of(objects), live, kept, group_size, k)
}

proof fn wide_group_is_placed(group: Group, all: [Member], goal: Plan, top: Int, base: Int) {
  spec count = group.count()

  require goal.starts_below(top), count > 0
  require group.contents is :wide(objects)
    and objects.size == count
    and have_places(objects, goal, base)

  claim holds_placed(group, all, goal, base)
  claim goal.tally(base).top <= group.start() and group.end() == goal.tally(base + count).top

  prove group.entries(all) == goal.placed()[base..base + count]
  planner.survivor_is_placed(goal, top, base + count - 1)
  planner.placed_are_laid_out(goal, top, base, base + count)
  prove catalog.are_laid_out(group.entries(all), group.start(), group.end())
}

proof fn whole_group_is_a_run(
  goal: Plan,
  top: Int,
  base: Int,
  all: [Member],
  was: MemberRange,
  live: u64,
) {
  spec count = count_below(live, group_size)
  spec survivors = goal.survivors

  require goal.starts_below(top), goal.must_copy(base, base + count), count > 0
  require come_from(survivors, base, all, was, live, live), not was.has_gaps

  claim survivors[base].address == was.address
    and survivors[base + count - 1].end() == was.address + was.extent
  claim catalog.are_adjacent(survivors, base, base + count)
  claim are_placed(all, was.first, goal.tally(base).top, goal, base, count)

  entries = was.entries(count, all)
  all_are_picked(entries, live, group_size)
  prove every n in base..base + count { survivors[n] == entries[n - base] }
  planner.run_is_packed(goal, top, base, base + count)
}

proof fn group_is_described(
  now: MemberRange,
  all: [Member],
  goal: Plan,
  top: Int,
  base: Int,
  count: Int,
) {
  require goal.starts_below(top),
    count > 0,
    are_placed(all, now.first, now.address, goal, base, count)
  require now.address == goal.placed()[base].address, now.room == 0
  require now.address + now.extent == goal.tally(base + count).top
  require now.has_gaps or catalog.are_adjacent(goal.placed(), base, base + count)
  require every n in base..base + count {
    goal.survivors[n].space() <= catalog.max_member_footprint
  }

  claim describes(now, all, goal, base, count)

  entries = now.entries(count, all)
  prove entries == goal.placed()[base..base + count]
  planner.survivor_is_placed(goal, top, base + count - 1)
  prove catalog.are_laid_out(entries, now.address, now.address + now.extent) by {
    planner.placed_are_laid_out(goal, top, base, base + count)
  }

  prove every n, entry in entries { entry.space() <= catalog.max_member_footprint } by {
    planner.survivor_is_placed(goal, top, base + n)
  }
}

spec fn RunStart.is_planned(self, goal: Plan, base: Int) -> Bool {
  goal.tally(base + @rank).top == goal.tally(base).top + @to * word_size
}

// The group's survivors from this one up to `limit` lie side by side.
spec fn RunStart.begins_run(self, goal: Plan, base: Int, address: Int, limit: Int) -> Bool {
  @rank < limit
    and goal.survivors.get(base + @rank)?.address == address + @from * word_size
    and @is_planned(goal, base)
    and catalog.are_adjacent(goal.survivors, base + @rank, base + limit)
}

// The first `runs` runs hold the group's first `done` survivors.
spec fn are_runs(
  starts: [RunStart],
  runs: Int,
  goal: Plan,
  base: Int,
  address: Int,
  done: Int,
) -> Bool {
  opaque
  0 <= runs < starts.size
    and (if runs == 0 { done == 0 } else { starts[0].rank == 0 })
    and every run in 0..runs {
      limit = if run + 1 < runs { Int(starts[run + 1].rank) } else { done }
      limit <= done and starts[run].begins_run(goal, base, address, limit)
    }
}

proof fn runs_grow(
  had: [RunStart],
  starts: [RunStart],
  runs: Int,
  goal: Plan,
  base: Int,
  address: Int,
  done: Int,
  is_new: Bool,
) {
  require are_runs(had, runs, goal, base, address, done), 0 <= runs < starts.size - 1
  require had.size == starts.size, every run in 0..runs { starts[run] == had[run] }
  require 0 <= base, 0 <= done, base + done < goal.survivors.size
  require starts[runs].rank == done, starts[runs].begins_run(goal, base, address, done + 1)
  require is_new
    or (done > 0 and goal.survivors[base + done].address == goal.survivors[base + done - 1].end())
  claim are_runs(starts, runs + Int(is_new), goal, base, address, done + 1)
}

proof fn runs_end(
  had: [RunStart],
  starts: [RunStart],
  runs: Int,
  goal: Plan,
  base: Int,
  address: Int,
  done: Int,
) {
  require are_runs(had, runs, goal, base, address, done), 0 <= runs < starts.size
  require had.size == starts.size, every run in 0..runs { starts[run] == had[run] }
  require starts[runs].rank == done, starts[runs].is_planned(goal, base)
  claim starts[0].rank == 0
  claim every run in 0..runs {
    next = starts[run + 1]
    starts[run].begins_run(goal, base, address, next.rank)
      and next.is_planned(goal, base)
      and next.rank <= done
  }
}
