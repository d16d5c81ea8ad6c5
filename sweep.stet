// Slides the survivors toward address 0, one group at a time.

part of remapheap

// How far a collection has got.
type Sweep {
  plan: Planner,
  queue: CopyQueue = CopyQueue(),
  report: Report = Report {},
  members_kept: Size = 0,
  // What it has to do, and memory as it was at the start.
  goal: ProofOnly<Plan>,
  before: ProofOnly<Memory>,
}

fn Sweep.new(pages: Memory, policy: Policy, goal: ProofOnly<Plan>) -> Sweep {
  proved require goal.starts_below(pages.top)
    and goal.page_size == pages.page_size
    and goal.policy == policy
  claim result.is_on_course(pages)
    and identical(result.goal, goal)
    and identical(result.before, pages)
  claim result.report == Report {} and result.members_kept == 0

  sweep = Sweep { plan: Planner(pages.page_size, policy), goal, before: proof_only(pages) }

  // No copy is waiting yet, so the first move can go anywhere.
  proof memory.empty_queue_is_settled(pages, sweep.queue)
  sweep
}

// Carries out the last copies, and frees the pages above the last survivor.
fn Sweep.finish(edit self, edit pages: Memory) -> Report {
  spec goal = old @goal
  spec before = old @before
  proved require @is_on_course(pages) and @done() == goal.survivors.size
  claim have_same_contents(goal, before, pages)
  claim pages.top <= before.top
    and pages.page_size == before.page_size
    and pages.capacity() == before.capacity()
  claim result.tally(pages.top, result.padding_bytes) == goal.tally(goal.survivors.size)
  claim result.padding_fits(pages.top, goal.policy)
    and result.arrays_freed == old @report.arrays_freed
  claim result.pages_remapped == pages.remapped.pages - before.remapped.pages
  claim result.pages_freed == before.mapped_pages() - pages.mapped_pages()

  proof planner.plan_ends_below(@goal, pages.top)
  spec bytes = pages.after(@queue)
  pages.finish_moves(edit @queue)

  pages_freed = pages.set_top(@plan.top)
  proof contents_arrive(@goal, @before, bytes, pages)
  Report { ..@report, pages_freed, padding_bytes: @plan.padding }
}

// Frees a group's arrays that aren't `kept`, and moves the rest.
inline fn Sweep.slide_group(
  edit self,
  edit pages: Memory,
  edit all: [Member],
  edit group: Group,
  kept: u64,
) {
  spec count = count_below(kept, group_size)
  proved require @is_on_course(pages)
    and is_next_group(group, all, kept, @goal, @done(), @members_kept)
  claim @is_on_course(pages) and @done() == (old self).done() + count
  claim identical(@goal, old @goal) and identical(@before, old @before)
  claim @report.arrays_freed == old @report.arrays_freed + (old group).count() - count
  claim group.live == kept and group.serial == (old group).serial
  claim is_same_outside(old all, all, old @members_kept, @members_kept - old @members_kept)
  claim has_slid(old group, group, all, @goal, (old self).done(), old @members_kept, @members_kept)

  live = group.live
  proof bit_sets.count_of_rest(live, kept, group_size)
  proof bit_sets.count_of_first(0, 0, group_size)
  @report.arrays_freed += count_of(live & ~kept)
  group.set_live(kept)
  if kept == 0 { return }

  match edit group.contents {
    :single(object) => {
      proof planner.survivor_is_placed(@goal, pages.top, @done())
      object.address = @slide(edit pages, object.address, footprint(object.link_count, object.size))
    }
    :narrow(range) => {
      range = @slide_members(edit pages, edit all, range, live, kept)
      proof unfold describes(range, all, @goal, (old self).done(), count)
    }
    :wide(objects) => {
      objects = @slide_objects(edit pages, objects, live, kept)
      proof wide_group_is_placed(group, all, @goal, pages.top, (old self).done())
    }
  }
}

// Moves a survivor to the place that the plan gives it, and returns that address.
fn Sweep.slide(edit self, edit pages: Memory, from: ByteCount, size: ByteCount) -> ByteCount {
  proved require @is_on_course(pages) and @comes_next(from, size, 1)
  claim @has_advanced(old self, pages, 1) and @members_kept == old @members_kept
  claim result == @goal.placed()[(old self).done()].address

  proof sweep_is_ready(self, pages)
  placement = @plan.place(from, size)
  match placement.method {
    :stay => @report.arrays_unmoved += 1
    :copy_bytes => {
      pages.copy_down(edit @queue, from, placement.address, size)
      @report.count_copy(size, 1)
    }
    :remap => {
      remapped = pages.remap_down(edit @queue, from, placement.address, size)
      @report.count_remap(size, remapped, pages.page_size)
    }
  }

  prove @tally() == @goal.step((old self).tally(), from, size)

  proof sweep_advances(old self, old pages, self, pages, from, placement.address, size, 1)
  placement.address
}

// Moves `count` survivors that lie side by side, none of which is worth remapping.
inline fn Sweep.slide_run(
  edit self,
  edit pages: Memory,
  from: ByteCount,
  size: ByteCount,
  count: Size,
) {
  proved require @is_on_course(pages) and @comes_next(from, size, count)
  proved require @goal.must_copy(@done(), @done() + count)
  claim @has_advanced(old self, pages, count) and @members_kept == old @members_kept

  proof sweep_is_ready(self, pages)
  proof planner.run_is_packed(@goal, pages.top, @done(), @done() + count)
  proof planner.tally_is_bounded(@goal, pages.top, @done() + count)
  to = @plan.place_unpadded(from, size)
  if to == from {
    @report.arrays_unmoved += count
  } else {
    pages.copy_down(edit @queue, from, to, size)
    @report.count_copy(size, count)
  }

  proof sweep_advances(old self, old pages, self, pages, from, to, size, count)
}

// Moves the `kept` ones of a wide group's `live` arrays, and returns them.
fn Sweep.slide_objects(
  edit self,
  edit pages: Memory,
  objects: [Object],
  live: u64,
  kept: u64,
) -> List<Object> {
  spec count = count_below(kept, group_size)
  proved require @is_on_course(pages)
  proved require are_picked_from(@goal.survivors, @done(), objects, live, kept)
  claim @has_advanced(old self, pages, count) and @members_kept == old @members_kept
  claim count > 0 and result.size == count and have_places(result, @goal, (old self).done())

  var survivors = List<Object>(), left = kept
  survivors.reserve_exact(count_of(kept))
  spec (goal, base) = (@goal, @done())
  proof bit_sets.all_is_left(kept)
  for done in 0..count_of(kept) {
    invariant @has_advanced(old self, pages, done) and @members_kept == old @members_kept
    invariant survivors.size == done and have_places(survivors, goal, base)

    proof next_object(goal.survivors, base, objects, live, kept, left, done)
    proof planner.survivor_is_placed(goal, pages.top, base + done)
    object = objects[rank(live, masks.first_set_bit(left))]
    address = @slide(edit pages, object.address, object.footprint())
    survivors.push(Object { ..object, address })
    left = masks.clear_first_set_bit(left)
  }

  survivors
}

// Moves the `kept` ones of a group's `live` arrays, and their entries in `all`. Returns where they
// are now.
fn Sweep.slide_members(
  edit self,
  edit pages: Memory,
  edit all: [Member],
  was: MemberRange,
  live: u64,
  kept: u64,
) -> MemberRange {
  spec start = (old self).done()
  spec kept_count = count_below(kept, group_size)
  proved require @is_on_course(pages) and @members_kept <= was.first
  proved require come_from(@goal.survivors, @done(), all, was, live, kept)
  claim @has_advanced(old self, pages, kept_count)
  claim result.first == old @members_kept and @members_kept == result.first + kept_count
  claim is_same_outside(old all, all, result.first, kept_count)
  claim describes(result, all, @goal, start, kept_count)

  proof group_comes_next(@goal.survivors, @done(), all, was, live, kept)
  (first, count) = (@members_kept, count_of(kept))
  @members_kept += count
  for ahead in 0..group_size by 8 { all.prefetch(was.first + 4 * group_size + ahead) }
  if was.has_gaps or @plan.may_remap(catalog.max_member_footprint) {
    return @slide_singly(edit pages, edit all, was, live, kept, first)
  }

  proof planner.small_survivors_are_adjacent(@goal, pages.top, @done(), @done() + count)
  address = @plan.top
  if kept == live {
    proof whole_group_is_a_run(@goal, pages.top, @done(), all, was, live)
    all.copy_items(was.first, first, count)
    @slide_run(edit pages, was.address, was.extent, count)
  } else {
    @slide_runs(edit pages, edit all, was, live, kept, first)
  }

  now = MemberRange { first, address, extent: @plan.top - address }
  proof group_is_described(now, all, @goal, pages.top, (old self).done(), count)
  now
}

// Where a run of survivors starts: its offset in words before and after the move, and how many of
// the group's survivors come before it.
data RunStart { from: u16 = 0, to: u16 = 0, rank: u16 = 0 }

// Finds the runs of survivors between the garbage, and then moves each as one.
inline fn Sweep.slide_runs(
  edit self,
  edit pages: Memory,
  edit all: [Member],
  was: MemberRange,
  live: u64,
  kept: u64,
  first: Size,
) {
  spec count = count_below(kept, group_size)
  proved require @is_on_course(pages) and first <= was.first
  proved require come_from(@goal.survivors, @done(), all, was, live, kept)
  proved require @goal.must_copy(@done(), @done() + count)
  claim @has_advanced(old self, pages, count) and @members_kept == old @members_kept
  claim is_same_outside(old all, all, first, count)
  claim are_placed(all, first, old @plan.top, @goal, (old self).done(), count)

  var starts = [RunStart {}; group_size + 1], runs = 0, words = 0, done = 0, last_gap = -1
  var left = kept
  spec (goal, base) = (@goal, @done())
  proof bit_sets.all_is_left(kept)
  while left != 0 {
    invariant bit_sets.is_left(kept, left, done) and 0 <= runs <= done <= count
    invariant is_same_outside(old all, all, first, done)
    invariant are_placed(all, first, @plan.top, goal, base, done)
    invariant 0 <= words * word_size <= done * catalog.max_member_footprint
    invariant goal.tally(base + done).top == @plan.top + words * word_size
    invariant are_runs(starts, runs, goal, base, was.address, done)
    invariant done > 0 or last_gap == -1
    invariant done == 0
      or goal.survivors[base + done - 1].end() == was.address + (last_gap + words) * word_size

    proof next_member(goal.survivors, base, old all, was, live, kept, left, done)
    proof planner.small_survivor_is_packed(goal, pages.top, base + done)
    member = all[was.first + rank(live, masks.first_set_bit(left))]
    prove member.entry(was.address) == goal.survivors[base + done]
    all[first + done] = Member { ..member, offset: u16(words) }

    // Garbage is scattered at random, so this doesn't branch on it.
    gap = Int(member.offset) - words
    spec had = starts
    starts[runs] = RunStart { from: member.offset, to: u16(words), rank: u16(done) }
    proof runs_grow(had, starts, runs, goal, base, was.address, done, gap != last_gap)
    runs += Int(gap != last_gap)
    last_gap = gap

    words += footprint(member.link_count, member.size) / word_size
    done += 1
    left = masks.clear_first_set_bit(left)
  }

  spec unended = starts
  starts[runs] = RunStart { to: u16(words), rank: u16(done) }
  proof runs_end(unended, starts, runs, goal, base, was.address, done)
  for run in 0..runs {
    invariant @has_advanced(old self, pages, starts[run].rank)
      and @members_kept == old @members_kept

    (start, next) = (starts[run], starts[run + 1])
    prove start.begins_run(goal, base, was.address, next.rank)
      and next.is_planned(goal, base)
      and next.rank <= done
    proof planner.run_is_packed(goal, pages.top, base + start.rank, base + next.rank)
    from = was.address + Int(start.from) * word_size
    @slide_run(edit pages, from, Int(next.to - start.to) * word_size, next.rank - start.rank)
  }
}

// Asks the plan about each survivor. It's for a group with gaps, which can't be moved as one run,
// and for when pages are so small that these may be remapped.
fn Sweep.slide_singly(
  edit self,
  edit pages: Memory,
  edit all: [Member],
  was: MemberRange,
  live: u64,
  kept: u64,
  first: Size,
) -> MemberRange {
  spec count = count_below(kept, group_size)
  proved require @is_on_course(pages) and first <= was.first
  proved require come_from(@goal.survivors, @done(), all, was, live, kept)
  claim @has_advanced(old self, pages, count) and @members_kept == old @members_kept
  claim result.first == first and is_same_outside(old all, all, first, count)
  claim describes(result, all, @goal, (old self).done(), count)

  var address = 0, unpadded = 0, left = kept
  spec (goal, base) = (@goal, @done())
  proof group_comes_next(goal.survivors, base, all, was, live, kept)
  proof bit_sets.all_is_left(kept)
  for done in 0..count_of(kept) {
    invariant @has_advanced(old self, pages, done) and @members_kept == old @members_kept
    invariant are_placed(all, first, address, goal, base, done)
    invariant 0 <= unpadded <= done * catalog.max_member_footprint
    invariant if done > 0 {
      0 <= address
        and address % word_size == 0
        and address == goal.placed()[base].address
        and unpadded <= @plan.top - address <= 2 * unpadded
        and (unpadded < @plan.top - address
          or catalog.are_adjacent(goal.placed(), base, base + done))
    }

    proof next_member(goal.survivors, base, old all, was, live, kept, left, done)
    proof planner.survivor_is_placed(goal, pages.top, base + done)
    proof if done > 0 { planner.survivor_is_placed(goal, pages.top, base + done - 1) }
    member = all[was.first + rank(live, masks.first_set_bit(left))]
    prove member.entry(was.address) == goal.survivors[base + done]
    size = footprint(member.link_count, member.size)
    to = @slide(edit pages, was.address + Int(member.offset) * word_size, size)
    if done == 0 { address = to }
    all[first + done] = Member { ..member, offset: u16((to - address) / word_size) }
    unpadded += size
    left = masks.clear_first_set_bit(left)
  }

  extent = @plan.top - address
  now = MemberRange { first, address, extent, has_gaps: extent > unpadded }
  proof group_is_described(now, all, goal, pages.top, base, count)
  now
}
